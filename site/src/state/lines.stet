// The two lines that tell of a change: the notice above the map, and the news above the work list.
// This file decides when a remark goes, and words.stet has the sentences.

// What a remark is about. `editing` is a stroke, a repeated year or a replaced plan.
pub table Topic  | is_above_map: Bool {
  editing        | true
  drop           | false
  failed_drop    | false
  move           | false
  trim           | false
  overtaken_trim | false
}

// The planner moves on by dropping a stroke, or by turning to a tool, a year or anything else. The
// plan changes at each edit, Undo and Redo, in any tab, even to a plan that it has been before.
pub type Event = moved_on | stroke_begun | plan_changed

table ends(event: Event, topic: Topic) -> Bool {
  // Whoever overtook the trim may make several more strokes before they look at the list.
  _             | :overtaken_trim => false
  :plan_changed | _               => true
  _             | :editing        => true

  // It promises that Undo brings the job back, but Undo would now drop the stroke.
  :stroke_begun | :drop           => true
  _             | _               => false
}

table replaces(newer: Topic, older: Topic) -> Bool {
  // When it's a move that overtakes a trim, the line tells of both.
  :overtaken_trim | :move => false
  _               | _     => newer.is_above_map == older.is_above_map
}

data Remark { topic: Topic, text: Text }

var remarks: List<Remark> = []

pub live notice = @remarks.first_where(it => it.topic.is_above_map)?.text
pub live news = @remarks.filter(it => not it.topic.is_above_map).map(it => it.text).join(" ")

// Speak of a change after it's saved, since saving ends what was said before.
pub fn say(topic: Topic, text: Str) {
  @remarks.retain(older => not replaces(topic, older.topic))
  @remarks.push(Remark { topic, text })
}

pub fn hear(event: Event) { @remarks.retain(remark => not ends(event, remark.topic)) }
