// All of the server's routes, and the limits that they run under.
import server/http
import ./accounts
import ./connections
import ./notes
import ./progress
import ./recut_routes
import ./render_routes
import ./sequences
import ./shot_routes
import ./work_routes

pub fn add_all(edit router: http.Router<Text>) {
  sequences.add_routes(edit router)
  accounts.add_routes(edit router)
  progress.add_routes(edit router)
  work_routes.add_routes(edit router)
  notes.add_routes(edit router)
  render_routes.add_routes(edit router)
  router.health("/healthz", () => true)

  // These schedule a shot, which may have a render for every frame of every layer.
  router.with(http.Options { cpu: connections.cpu_limit, memory: 1 << 30 }, group => {
    shot_routes.add_routes(edit group)
    recut_routes.add_routes(edit group)
    render_routes.add_supervisor_routes(edit group)
    group.with(connections.farm_route_options, farm => render_routes.add_farm_routes(edit farm))
  })
}
