// The routes for a worker's offers.
import error
import json { Json }
import server/http { Request, SignedIn }
import server/verbs { Verbs }
import ./access
import ./offers { Offer }
import ./pages { Page }
import ./spans { Hours }
import ./state { State, database }

pub fn add_routes(edit router: http.Router<Text>) { router.read("GET /workers/:id/offers", list) }

pub data OfferView is Json {
  posting: Text,
  worker: Text,
  name: Text,
  station: Text,
  hours: Hours,
  status: Text,
  offered_at: Moment,
  answer_by: Moment,
}

pub fn view(state: State, key: (Text, Text), offer: Offer) -> OfferView {
  (posting, worker) = key
  OfferView {
    posting,
    worker,
    name: state.name_of(worker),
    station: offer.station,
    hours: offer.hours.hours(),
    status: offer.status.name,
    offered_at: offer.offered_at,
    answer_by: offer.answer_by,
  }
}

// The latest hours come first.
fn list(
  caller: SignedIn<Text>,
  request: Request,
  id: Str,
  wanted: pages.Wanted,
) -> Page<OfferView> {
  database.read(request, state => {
    access.require_self_or_overseer(state, caller, id)
    if not state.workers.has(id) { fail error.not_found() }

    rows = state.offers.all_by(it => it.worker).under(id).reversed()
    pages.of(rows.page(wanted.from, wanted.limit, (key, offer) => some(view(state, key, offer))))
  })
}
