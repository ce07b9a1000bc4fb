// A service that books a traveling combine crew against ripening dates that move with the weather.
// NOTES.md lists the rules that must always hold.

import cores
import settings
import system
import server/auth
import server/config
import server/http
import server/members
import server/private_rows
import server/saved_state
import ./access
import ./accounts
import ./cut_routes
import ./day_routes
import ./farm_routes
import ./field_routes
import ./loss_routes
import ./machine_routes
import ./privacy
import ./revision
import ./run_routes
import ./schedule_routes
import ./state { boss_role, database }
import ./station_routes

// A farm's rows can be opened only for its farmer or the boss, or to revise the schedule and check
// the rules.
claim never uses private_rows.read_as except [
  access.Viewer.open,
  revision.revise,
  state.State.rules,
]

// A boss who's shut out stays so, and no other account becomes a boss.
claim never uses members.enable
claim never uses members.set_role

fn add_routes(edit router: http.Router<Text>) {
  accounts.add_routes(edit router)

  // These revise the schedule, which takes about half a second for the largest crew.
  router.with(http.Options { cpu: 5s }, group => {
    day_routes.add_routes(edit group)
    station_routes.add_routes(edit group)
    machine_routes.add_routes(edit group)
    run_routes.add_routes(edit group)
    farm_routes.add_routes(edit group)
    field_routes.add_routes(edit group)
    cut_routes.add_routes(edit group)
  })

  schedule_routes.add_routes(edit router)
  loss_routes.add_routes(edit router)
  revision.revise_daily(edit router)
  router.health("/healthz", () => true)
}

fn sign_in(request: http.SignInRequest) -> auth.SignIn<Text> {
  members.identify_caller(request, database.members())
}

fn main() {
  system.private_file_modes()  // so that this machine's other users can't read what it saves
  host = settings.host("HOST") else "127.0.0.1"
  port = settings.port("PORT") else 8080
  http_config = http.Config {
    max_body: 131_072,
    calls_per_tenant: 16,
    staff_role: boss_role,
    logged_params: ["id"],
  }

  // Check the settings first, since opening the data may upgrade it, and that can't be undone.
  http_config.validate(host)
  with saved_state.Store = database.open() {
    accounts.appoint_boss()
    accounts.approve_earlier_farmers()
    revision.begin_first_day()
    cores.each(config.core_count(port), _ => {
      http.serve(
        host,
        port,
        http_config,
        sign_in,
        http.coded_errors,
        add_routes,
        store: database.upkeep(),
      )
    })
  }
}
