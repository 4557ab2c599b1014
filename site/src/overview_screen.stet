// The first screen.
import ../../src/workspace
import ./layout { Shell }

view OverviewScreen() at "/" in Shell {
  live context = await Server.workspace.context()

  <title>"Overview"</title>
  <h1>{@context.company.name}</h1>
}
