// The first screen.
import ./layout { Shell }

view WorkloadScreen() at "/" in Shell {
  <title>"Workload"</title>
  <h1>"Workload"</h1>
}
