// The map's legend, and an account of the model.
import ../model/land { Cover }
import ../model/treatment { Treatment, suits, years_lasting }

const wild_covers = [Cover.grass, :brush, :timber]

fn lifetimes(treatment: Treatment) -> Text {
  suited = wild_covers.filter(cover => suits(treatment, cover))
  suited.map(cover => "{years_lasting(cover, treatment)} years in {cover.name}").join(", ")
}

pub view Guide() {
  <aside class="panel guide" aria-label="How it works">
    <h2>"How it works"</h2>
    <ol>
      <li>
        "Choose a place to see the fire that reaches it soonest, and the route that it takes."
      </li>
      <li>"Paint across that route. Tie a break to the lake, or fire will run round its ends."</li>
      <li>"Move through the years, and spend each budget as the plants grow back."</li>
    </ol>
    <h3>"The ground"</h3>
    <dl>
      for cover in wild_covers {
        <div>
          <dt><span class="swatch {cover.name}"></span>{cover.label}</dt>
          <dd>
            "Burns 50 m in {(F64(cover.pace) / 60.0).to_fixed(1)} min, on the level in still air"
          </dd>
        </div>
      }
      <div>
        <dt><span class="swatch roadless"></span>"Roadless"</dt>
        <dd>"Too remote for crews to treat"</dd>
      </div>
    </dl>
    <h3>"How long work lasts"</h3>
    <dl>
      for treatment in Treatment.all {
        <div>
          <dt><span class="swatch {treatment.name}"></span>{treatment.label}</dt>
          <dd>{lifetimes(treatment)}</dd>
        </div>
      }
    </dl>
    <h3>"Reading the figures"</h3>
    <p>
      "A place's gain compares its worst case under the plan with its worst case untreated. Those "
      "can be different fires: once you slow one, the next fastest sets the limit. A road is cut "
      "as soon as fire touches any part of it. Each fire is followed for 24 hours."
    </p>
    <p>
      <strong>"The valley and its numbers are made up. "</strong>
      "Fire here runs faster uphill and downwind, but throws no embers, and nobody fights it. A "
      "real one can jump a strip. Use this to start a discussion, and never to plan an evacuation."
    </p>
  </aside>
}
