// The tabs below the map.
import widgets/tabs
import ../model/forecast { scenario_count }
import ./fire_table { FireTable }
import ./work_report { WorkReport }

type Report = work | fires

pub view Reports() {
  var report = Report.work

  <section class="panel reports" aria-label="Reports">
    <tabs.Tabs
      id="reports"
      aria-label="Reports"
      items={Report.all}
      selected={@report}
      on.select={@report = value}
    >
      view label(item) {
        match item {
          :work => "Work list"
          :fires => "All {scenario_count} fires"
        }
      }
    </tabs.Tabs>
    <tabs.Panel id="reports">
      match @report {
        :work => <WorkReport/>
        :fires => <FireTable/>
      }
    </tabs.Panel>
  </section>
}
