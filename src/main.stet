// A service that learns when background jobs run, from the pings that they send. Nobody signs in,
// so anyone who can reach it can read and change its data. NOTES.md lists what must always hold.

import cores
import settings
import system
import tzdata
import zone { Zone }
import server/auth
import server/config
import server/http
import server/saved_state
import ./acks
import ./alerts
import ./deletion
import ./pings
import ./pins
import ./report
import ./state { database }
import ./strays

// No route makes its change until it has checked for parameters that it doesn't take.
claim before saved_state.Database.write inside http.run_route {
  strays.refuse_stray_params returned _
}

fn add_routes(edit router: http.Router<()>) {
  pings.add_routes(edit router)

  // These go through whole histories, which can have millions of runs.
  router.with(http.Options { memory: 2 << 30, cpu: 30s, time_limit: 5m }, group => {
    pins.add_routes(edit group)
    report.add_routes(edit group)
    alerts.add_routes(edit group)
    acks.add_routes(edit group)
    deletion.add_routes(edit group)
  })

  router.health("/healthz", () => true)
}

// HOSTS lists the names that the server answers to, and DATA is the folder for its data. TIME_ZONE
// is where times of day, weekends and month ends are read.
fn main() {
  system.private_file_modes()  // so that this machine's other users can't read what it saves
  host = settings.host("HOST") else "127.0.0.1"
  port = settings.port("PORT") else 8080
  zone = settings.parsed("TIME_ZONE", tzdata.load, "a time zone, such as Europe/Berlin")
    else Zone.new_utc()
  http_config = http.Config { max_body: 65_536 }

  // Check the settings first, since opening the data may upgrade it, and that can't be undone.
  http_config.validate(host)
  with saved_state.Store = database.open(), settings.Given = settings.give(zone) {
    deletion.resume() catch e { Log.line("couldn't finish deleting a job: {e}") }
    cores.each(config.core_count(port), _ => {
      http.serve(
        host,
        port,
        http_config,
        auth.no_sign_in,
        http.coded_errors,
        add_routes,
        store: database.upkeep(),
      )
    })
  }
}
