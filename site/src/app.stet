// A planner for fuel breaks. The rules are in model/, and the map's layers are in map/.
import site
import ./map/map { ValleyMap }

const config = site.Config { base: "./", render: :in_browser }

view Page() {
  <main>
    <h1>"Fuel Break Planner"</h1>
    <ValleyMap/>
  </main>
}
