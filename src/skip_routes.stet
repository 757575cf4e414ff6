// The stewards' list of who was skipped, and the hours that they're owed.
import json { Json }
import server/http { Request, Response, SignedIn }
import server/verbs { Verbs }
import ./access
import ./debts
import ./pages { Page, PageSize }
import ./skips { Settlement, Skip }
import ./spans { Hours }
import ./state { State, database }

pub fn add_routes(edit router: http.Router<Text>) {
  router.read("GET /skips", list)
  router.write("POST /postings/:id/skips/:worker/settle", settle)
}

data SkipView is Json {
  posting: Text,
  hours: Hours,
  station: Text,
  worker: Text,
  name: Text,
  tally: Int,
  reason: Text,
  at: Moment,
  minutes_owed: Int,
  settlement: Settlement?,
  offer: Text?,  // the status of their own offer, if they came to have one
}

fn view(state: State, key: (Text, Text), skip: Skip) -> SkipView {
  (posting, worker) = key
  SkipView {
    posting,
    hours: state.posting(posting).hours.hours(),
    station: skip.station,
    worker,
    name: state.name_of(worker),
    tally: skip.tally,
    reason: skip.reason.word(),
    at: skip.at,
    minutes_owed: debts.minutes_owed(state, key, skip),
    settlement: skip.settlement,
    offer: state.offers.get(key).map(offer => Text(offer.status.word())),
  }
}

data Wanted is http.Query { owed: Bool = false, from: Text = "", limit: PageSize = 100 }

// The newest posting comes first.
fn list(caller: SignedIn<Text>, request: Request, wanted: Wanted) -> Page<SkipView> {
  database.read(request, state => {
    access.require_role(state, caller.id, :steward)
    if wanted.owed {
      page = debts.page(state, wanted.from, wanted.limit)
      return Page {
        items: page.items.map(key => view(state, key, state.skip(key))),
        next: page.next,
      }
    }

    rows = state.skips.all().reversed()
    pages.of(rows.page(wanted.from, wanted.limit, (key, skip) => some(view(state, key, skip))))
  })
}

type Note = Text where not it.is_blank() and it.char_count() <= 500
data SettlementForm is Json { note: Note }

fn settle(
  caller: SignedIn<Text>,
  request: Request,
  id: Str,
  worker: Str,
  form: SettlementForm,
) -> Response {
  database.write(request, caller, (state, tx) => {
    access.require_approver(state, tx.user_id, :steward, worker)
    skip = debts.settle(edit state, tx, (id, worker), form.note)
    http.json_of(200, view(state, (id, worker), skip))
  })
}
