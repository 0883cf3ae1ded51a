// The tabs beside the map.
import widgets/tabs
import ../state/results
import ./break_list { BreakList }
import ./headlines { Headlines }

type Topic = places | breaks

pub view Findings() {
  var topic = Topic.places

  <section class="panel findings" aria-label="Findings">
    <tabs.Tabs
      id="findings"
      aria-label="Findings"
      items={Topic.all}
      selected={@topic}
      on.select={@topic = value}
    >
      view label(item) {
        match item {
          :places => "Time before fire arrives"
          :breaks => "Breaks ({results.breaks.size})"
        }
      }
    </tabs.Tabs>
    <tabs.Panel id="findings">
      match @topic {
        :places => <Headlines/>
        :breaks => <BreakList/>
      }
    </tabs.Panel>
  </section>
}
