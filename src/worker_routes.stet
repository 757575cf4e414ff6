// The routes for workers and their tallies.
import error
import json { Json }
import server/http { Request, Response, SignedIn, Staff }
import server/verbs { Verbs }
import ./access
import ./crews
import ./pages { Page }
import ./spans { Hours }
import ./state { State, database }
import ./timetable { Crew }
import ./workers { CapMinutes, RestMinutes, Station, Terms }
import ./tallies { Charge, Tally }

pub fn add_routes(edit router: http.Router<Text>) {
  router.write("POST /workers", enroll)
  router.read("GET /workers/:id", show)
  router.read("GET /workers/:id/charges", list_charges)
  router.write("PATCH /workers/:id/terms", change_terms)
  router.write("POST /workers/:id/transfer", transfer)
  router.read("GET /crews/:crew", show_crew)
}

type Stations = List<Station> where it.size <= 100
type Leave = List<Hours> where it.size <= 100
type StartingMinutes = Int where 0 <= it <= 100_000_000

data TermsForm is Json {
  stations: Stations,
  cap_minutes: CapMinutes,
  rest_minutes: RestMinutes,
  leave: Leave = [],
}

fn TermsForm.terms(self) -> Terms {
  Terms {
    stations: Set.of(@stations).keys(),
    cap_minutes: @cap_minutes,
    rest_minutes: @rest_minutes,
    leave: @leave.map(hours => hours.span()),
  }
}

fn form_of(terms: Terms) -> TermsForm {
  TermsForm {
    stations: terms.stations,
    cap_minutes: terms.cap_minutes,
    rest_minutes: terms.rest_minutes,
    leave: terms.leave.map(span => span.hours()),
  }
}

data StintView { stint: Int, crew: Crew, since: Moment, starting_minutes: Int, tally: Int }

data WorkerView is Json {
  id: Text,
  name: Text,
  crew: Crew,
  tally: Int,
  terms: TermsForm,
  has_left: Bool,
  stints: List<StintView>,
}

fn view(state: State, id: Str) -> WorkerView {
  worker = error.found(state.workers.get(id))
  stints = state.tallies.all().under(id).map(row => {
    Tally { crew, since, starting_minutes, minutes, .. } = row.value()
    StintView { stint: row.key().1, crew, since, starting_minutes, tally: minutes }
  })

  WorkerView {
    id,
    name: state.name_of(id),
    crew: worker.crew,
    tally: state.tally(id, worker.stint()).minutes,
    terms: form_of(worker.terms),
    has_left: worker.has_left,
    stints,
  }
}

data NewWorker is Json {
  person: Text,
  crew: Crew,
  terms: TermsForm,
  starting_minutes: StartingMinutes?,
}

fn enroll(office: Staff<Text>, request: Request, new: NewWorker) -> Response {
  database.write(request, office, (state, tx) => {
    crews.enroll(edit state, tx, new.person, new.crew, new.terms.terms(), new.starting_minutes)
    http.json_of(201, view(state, new.person))
  })
}

fn change_terms(
  office: Staff<Text>,
  request: Request,
  id: Str,
  patch: http.Patch<TermsForm>,
) -> Response {
  database.write(request, office, (state, tx) => {
    current = form_of(error.found(state.workers.get(id)).terms)
    terms = patch.applied_to(current).terms()
    crews.set_terms(edit state, edit tx, id, terms, is_leave_sent: sends_leave(patch, current))
    http.json_of(200, view(state, id))
  })
}

// A patch doesn't say which fields it has, and leave that's sent unchanged looks like leave that
// was left out. So this applies it to terms with no leave: any that they then have came from the
// patch. Sending an empty list counts as sending none, which is harmless, since it could refund
// nothing.
fn sends_leave(patch: http.Patch<TermsForm>, current: TermsForm) -> Bool {
  not patch.applied_to(TermsForm { ..current, leave: [] }).leave.is_empty()
}

data Transfer is Json { crew: Crew }

fn transfer(office: Staff<Text>, request: Request, id: Str, to: Transfer) -> Response {
  database.write(request, office, (state, tx) => {
    crews.transfer(edit state, edit tx, id, to.crew)
    http.json_of(200, view(state, id))
  })
}

fn show(caller: SignedIn<Text>, request: Request, id: Str) -> WorkerView {
  database.read(request, state => {
    access.require_self_or_overseer(state, caller, id)
    view(state, id)
  })
}

data ChargeView is Json {
  stint: Int,
  posting: Text,
  minutes: Int,
  reason: Text,
  at: Moment,
  by: Text,
}

// The oldest comes first.
fn list_charges(
  caller: SignedIn<Text>,
  request: Request,
  id: Str,
  wanted: pages.Wanted,
) -> Page<ChargeView> {
  database.read(request, state => {
    access.require_self_or_overseer(state, caller, id)
    if not state.workers.has(id) { fail error.not_found() }

    pages.of(state.charges.all().under(id).page(wanted.from, wanted.limit, (_, charge) => {
      Charge { stint, posting, minutes, status, at, by, .. } = charge
      some(ChargeView { stint, posting, minutes, reason: status.word(), at, by })
    }))
  })
}

data Standing is Json { id: Text, name: Text, tally: Int, seniority: Int }
data CrewView is Json { average: Int?, workers: List<Standing> }

// Like the list on the notice board, this is for everyone to see. The lowest tally comes first.
fn show_crew(_: SignedIn<Text>, request: Request, crew: Crew) -> CrewView {
  database.read(request, state => {
    var standings = state.workers.all_with_key(it => it.crew, crew.name).map(row => {
      (id, worker) = (row.key(), row.value())
      tally = state.tally(id, worker.stint()).minutes
      Standing { id, name: state.name_of(id), tally, seniority: worker.seniority }
    })

    standings.sort_by(it => (it.tally, it.seniority))
    CrewView { average: tallies.average(standings.map(it => it.tally)), workers: standings }
  })
}
