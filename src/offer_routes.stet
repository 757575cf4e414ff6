// The routes for a worker's offers.
import error
import json { Json }
import server/http { Request, Response, SignedIn }
import server/verbs { Verbs }
import ./access
import ./answers
import ./offers { Offer, Timesheet }
import ./pages { Page }
import ./spans { Hours }
import ./state { State, database }
import ./timesheets

pub fn add_routes(edit router: http.Router<Text>) {
  router.read("GET /workers/:id/offers", list)
  router.write("POST /postings/:id/accept", accept)
  router.write("POST /postings/:id/decline", decline)
  router.write("PUT /postings/:id/timesheets/:worker", record)
}

pub data OfferView is Json {
  posting: Text,
  worker: Text,
  name: Text,
  station: Text,
  hours: Hours,
  status: Text,
  by_signup: Bool,
  worked: Hours?,
  charged_minutes: Int,
  offered_at: Moment,
  answer_by: Moment,
}

pub fn view(state: State, key: (Text, Text), offer: Offer) -> OfferView {
  (posting, worker) = key
  OfferView {
    posting,
    worker,
    name: state.name_of(worker),
    station: offer.station,
    hours: offer.hours.hours(),
    status: offer.status.word(),
    by_signup: offer.by_signup,
    worked: if offer.status is :recorded(timesheet) { timesheet.worked?.hours() } else { none },
    charged_minutes: offer.charge(),
    offered_at: offer.offered_at,
    answer_by: offer.answer_by,
  }
}

// The latest hours come first.
fn list(
  caller: SignedIn<Text>,
  request: Request,
  id: Str,
  wanted: pages.Wanted,
) -> Page<OfferView> {
  database.read(request, state => {
    access.require_self_or_overseer(state, caller, id)
    if not state.workers.has(id) { fail error.not_found() }

    rows = state.offers.all_by(it => it.worker).under(id).reversed()
    pages.of(rows.page(wanted.from, wanted.limit, (key, offer) => some(view(state, key, offer))))
  })
}

fn accept(caller: SignedIn<Text>, request: Request, id: Str) -> Response {
  database.write(request, caller, (state, tx) => {
    answers.accept(edit state, edit tx, id)
    respond_with(state, (id, tx.user_id))
  })
}

fn decline(caller: SignedIn<Text>, request: Request, id: Str) -> Response {
  database.write(request, caller, (state, tx) => {
    answers.decline(edit state, edit tx, id)
    respond_with(state, (id, tx.user_id))
  })
}

// `worked` has to be sent, and is null for an absence.
data TimesheetForm is Json { worked: Hours??, is_excused: Bool = false }

fn record(
  caller: SignedIn<Text>,
  request: Request,
  id: Str,
  worker: Str,
  form: TimesheetForm,
) -> Response {
  worked = error.check_field("worked", form.worked, "is needed")
  timesheet = Timesheet { worked: worked?.span(), is_excused: form.is_excused }
  database.write(request, caller, (state, tx) => {
    access.require_approver(state, tx.user_id, :supervisor, worker)
    timesheets.record(edit state, edit tx, id, worker, timesheet)
    respond_with(state, (id, worker))
  })
}

fn respond_with(state: State, key: (Text, Text)) -> Response {
  http.json_of(200, view(state, key, state.offer(key)))
}
