// Plays one of built_site.py's scenes from inside the page, and posts back what the page showed.
const scene = location.hash.slice(1);
const text = selector => document.querySelector(selector)?.textContent;
const charts = () => [...document.querySelectorAll(".decade")].map(chart => chart.ariaLabel).join();

async function until(condition) {
  while (!condition()) await new Promise(resolve => setTimeout(resolve, 20));
}

function press(label) {
  [...document.querySelectorAll("button")].find(button => button.textContent == label).click();
}

async function trim() {
  press("Trim");
  await until(() => /dropped|nothing/.test(text(".news")));
}

// Every other cell of these runs can be grazed. Each is a row, a first column and a count.
const runs = [
  [2, 28, 16], [4, 28, 15], [20, 38, 16], [22, 38, 17], [24, 26, 26], [28, 58, 17], [32, 18, 11],
  [38, 4, 30], [40, 0, 33], [52, 0, 26], [54, 0, 21], [56, 0, 24], [58, 6, 21], [60, 0, 25],
  [62, 10, 22],
];

async function openWithFullYears(years) {
  const work = runs.flatMap(([row, column, count]) =>
    Array.from({ length: count }, (_, i) => [96 * row + column + 2 * i, "graze"]));
  const seasons = Array.from({ length: 10 }, (_, year) => ({ work: year < years ? work : [] }));
  localStorage["fuel-break-plan"] = JSON.stringify({ seasons });
  await until(() => text(".total"));
}

async function longestPlan() {
  await openWithFullYears(10);
  const before = text(".total"), counts = new Set();
  await until(() => counts.add(text(".progress")).has(""));
  const chartsBefore = charts();
  await trim();
  await until(() => text(".progress") == "");
  return {
    before,
    counted_down: counts.size > 2,
    trimmed: text(".total") != before && !document.querySelector(".buys-nothing"),
    same_charts: charts() == chartsBefore,
  };
}

async function moveDuringTrim() {
  await openWithFullYears(9);
  document.querySelector(".total").scrollIntoView();
  await until(() => text(".open") == "1");
  press("Trim");
  document.querySelector(".open").click();
  await until(() => text(".move"));
  const select = document.querySelector(".move select");
  select.selectedIndex = select.length - 1;
  for (const name of ["input", "change"]) select.dispatchEvent(new Event(name, { bubbles: true }));
  await until(() => !document.querySelector(".move button").disabled);
  press("Move job");
  await until(() => text(".news").includes("dropped"));

  // By the time that the figures are in, the trim would have been too.
  await until(() => text(".progress") == "");
  return { news: text(".news"), total: text(".total"), focus: document.activeElement.ariaLabel };
}

// Drags from 32,26 to 38,26. The main button goes last, to show that these events can paint.
async function otherButtons() {
  await openWithFullYears(0);
  const map = document.querySelector(".surface"), box = map.getBoundingClientRect(), report = {};
  for (const [name, button, buttons] of [["right", 2, 2], ["middle", 1, 4], ["main", 0, 1]]) {
    const send = (type, column, state) => map.dispatchEvent(new PointerEvent(type, {
      bubbles: true, pointerId: 1, pointerType: "mouse", isPrimary: true, ...state,
      clientX: box.x + box.width * (column + 0.5) / 96, clientY: box.y + box.height * 26.5 / 64,
    }));
    send("pointerdown", 32, { button, buttons });
    send("pointermove", 38, { button: -1, buttons });
    send("pointerup", 38, { button, buttons: 0 });
    await new Promise(requestAnimationFrame);
    report[name] = { total: text(".total"), can_undo: !document.querySelector("[aria-label=Undo]").disabled };
  }
  return report;
}

async function withoutWorkers() {
  if (scene == "broken_worker") Worker.prototype.postMessage = () => { throw Error("broken"); };
  await until(() => text(".progress")?.includes("couldn't"));
  await trim();
  return {
    progress: text(".progress"),
    news: text(".news"),
    total: text(".total"),
    minutes: text(".work-table tr:not(.table-group) [data-label='Minutes bought']"),
  };
}

const scenes = {
  no_worker: withoutWorkers,
  broken_worker: withoutWorkers,
  longest_plan: longestPlan,
  move_during_trim: moveDuringTrim,
  other_buttons: otherButtons,
};

scenes[scene]()
  .catch(error => `${error}`)
  .then(report => fetch("/report", { method: "POST", body: JSON.stringify(report) }));
