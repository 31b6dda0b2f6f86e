// The first screen, which lists the runs that are coming up.
import ../../src/runs
import ./layout { Shell }

view RunsScreen() at "/" in Shell {
  live upcoming = await Server.runs.upcoming()

  <header>
    <h1>"Truck runs"</h1>
  </header>
  <ul class="list">
    for run in @upcoming key run.id { <li><h2>{run.details.name}</h2></li> }
  </ul>
}
