// The stewards' list of who was skipped.
import json { Json }
import server/http { Request, SignedIn }
import server/verbs { Verbs }
import ./access
import ./pages { Page, PageSize }
import ./skips { Skip }
import ./spans { Hours }
import ./state { State, database }

pub fn add_routes(edit router: http.Router<Text>) { router.read("GET /skips", list) }

data SkipView is Json {
  posting: Text,
  hours: Hours,
  station: Text,
  worker: Text,
  name: Text,
  tally: Int,
  reason: Text,
  at: Moment,
  offer: Text?,  // the status of their own offer, if they came to have one
}

fn view(state: State, key: (Text, Text), skip: Skip) -> SkipView {
  (posting, worker) = key
  SkipView {
    posting,
    hours: state.posting(posting).hours.hours(),
    station: skip.station,
    worker,
    name: state.name_of(worker),
    tally: skip.tally,
    reason: skip.reason.word(),
    at: skip.at,
    offer: state.offers.get(key).map(offer => Text(offer.status.word())),
  }
}

data Wanted is http.Query { from: Text = "", limit: PageSize = 100 }

// The newest posting comes first.
fn list(caller: SignedIn<Text>, request: Request, wanted: Wanted) -> Page<SkipView> {
  database.read(request, state => {
    access.require_role(state, caller.id, :steward)
    rows = state.skips.all().reversed()
    pages.of(rows.page(wanted.from, wanted.limit, (key, skip) => some(view(state, key, skip))))
  })
}
