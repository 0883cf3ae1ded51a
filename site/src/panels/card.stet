// A row about a place or a break, with when fire gets there. `untreated` introduces the time that
// the gain is measured from.
import ../model/forecast { Delay }
import ../state/viewing
import ../words

pub view Card(
  title: Str,
  detail: Str,
  delay: Delay?,
  untreated: Str,
  is_chosen: Bool,
  on.choose,
  children: view() = view() {},
  ...li,
) {
  // On a phone, the map that a card changes is out of sight above it.
  fn choose() {
    on.choose()
    Window.scroll_into_view(viewing.map_id)
  }

  <li ...>
    <button class="plain" aria-pressed={is_chosen} on.click={choose()}>
      <span class="name">{title}</span>
      if delay is some(known) {
        <strong class="time">{words.arrival(known.planned)}</strong>
        <span class="gain" class.some={known.minutes_gained() > 0}>{words.gain(known)}</span>
      }
      <span class="detail">{detail}</span>
      if delay is some(known) {
        <span class="wild">"{untreated} {words.arrival(known.wild)}"</span>
      }
    </button>
    children()
  </li>
}
