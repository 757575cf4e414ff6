// A service that offers a plant's overtime to the qualified workers with the lowest tallies.
// NOTES.md lists the rules that must always hold, and README.md says what checks each of them.
import cores
import settings
import system
import server/auth
import server/config
import server/http
import server/jobs
import server/members
import server/rules
import server/saved_state
import ./accounts
import ./answers
import ./offer_routes
import ./posting_routes
import ./retries
import ./rotation
import ./signup_routes
import ./skip_routes
import ./state { database, office_role }
import ./timetable
import ./timetable_changes
import ./worker_routes

fn add_routes(edit router: http.Router<Text>) {
  accounts.add_routes(edit router)
  signup_routes.add_routes(edit router)
  skip_routes.add_routes(edit router)
  router.health("/healthz", () => true)

  // One of these may have to go through every worker in the plant, and charge them all.
  router.with(http.Options { cpu: 5s }, group => {
    worker_routes.add_routes(edit group)
    posting_routes.add_routes(edit group)
    offer_routes.add_routes(edit group)
  })

  router.background(
    () => jobs.when_due(database, s => s.offers.times(it => it.lapses), answers.lapse)
  )
  router.background(
    () => jobs.when_due(
      database,
      s => s.retries.times(it => it.due),
      (state, tx, id) => rotation.fill(edit state, edit tx, id),
    )
  )
  router.background(retries.watch_for_overlooked)
}

fn sign_in(request: http.SignInRequest) -> auth.SignIn<Text> {
  members.identify_caller(request, database.members())
}

fn main() {
  system.private_file_modes()  // so that this machine's other users can't read what it saves
  host = settings.host("HOST") else "127.0.0.1"
  port = settings.port("PORT") else 8080
  shifts = timetable.from_settings()
  http_config = http.Config { max_body: 65_536, staff_role: office_role, logged_params: ["id"] }

  // Check the settings first, since opening the data may upgrade it, and that can't be undone.
  http_config.validate(host)
  with saved_state.Store = database.open() {
    members.add_admin_from_env("OFFICE_NAME", "OFFICE_PASSWORD", database, role: office_role)
    database.change(rules.no_caller(), (state, tx) => {
      tx.allow_when_full()
      timetable_changes.apply(edit state, edit tx, shifts)
    })

    cores.each(config.core_count(port), _ => {
      http.serve(
        host,
        port,
        http_config,
        sign_in,
        http.coded_errors,
        add_routes,
        store: database.upkeep(),
      )
    })
  }
}
