// The routes by which supervisors post overtime and follow it.
import error
import format
import json { Json }
import server/http { Request, Response, SignedIn }
import server/verbs { Verbs }
import ./access
import ./offer_routes { OfferView }
import ./pages { Page }
import ./postings { AnswerMinutes, Need, Places, Posting, max_places }
import ./rest
import ./rotation
import ./spans { Hours }
import ./state { State, database }
import ./timetable { Crew }
import ./withdrawals
import ./workers { Station }

pub fn add_routes(edit router: http.Router<Text>) {
  router.write("POST /postings", post)
  router.read("GET /postings", list)
  router.read("GET /postings/:id", show)
  router.write("POST /postings/:id/cancel", cancel)
}

const max_days_ahead = 366
const max_picks = 20

data NeedForm { station: Station, places: Places = 1, picks: List<Text> = [] }
  where picks.size <= places, "has more picks than places"

type NeedForms = List<NeedForm> where 1 <= it.size <= 50

data NewPosting is Json {
  hours: Hours,
  stations: NeedForms,
  crew: Crew?,
  answer_minutes: AnswerMinutes = 60,
}

fn NewPosting.check(self, now: Moment) {
  error.check(now < @hours.start, "the hours have already begun", code: "too_late")
  error.check(
    @hours.start <= now + 24h * max_days_ahead,
    "the hours are over {max_days_ahead} days away",
    code: "too_early",
  )
  error.check(
    @hours.span().minutes() <= rest.longest_day,
    "nobody may work over {rest.longest_day} minutes",
    code: "too_long",
  )
  error.check(
    Set.of(@stations.map(it => it.station)).size == @stations.size,
    "a station is listed twice",
    code: "repeated_station",
  )
  error.check(
    @stations.sum(it => Int(it.places)) <= max_places,
    "a posting has at most {max_places} places",
    code: "too_many_places",
  )

  picks = @stations.flat_map(it => it.picks)
  error.check(
    picks.size <= max_picks,
    "a posting has at most {max_picks} picks",
    code: "too_many_picks",
  )
  error.check(Set.of(picks).size == picks.size, "a worker is picked twice", code: "repeated_pick")
}

fn post(caller: SignedIn<Text>, request: Request, new: NewPosting) -> Response {
  database.write(request, caller, (state, tx) => {
    access.require_role(state, tx.user_id, :supervisor)
    new.check(tx.now)

    posting = Posting {
      hours: new.hours.span(),
      needs: new.stations.map(it => Need {
        station: it.station,
        places: it.places,
        picks: it.picks,
      }),
      crew: new.crew,
      answer_minutes: new.answer_minutes,
      shifts: state.shifts_near(new.hours.span()),
      posted_by: tx.user_id,
    }

    id = tx.new_id()
    rotation.post(edit state, edit tx, id, posting)
    http.json_of(201, view(state, id, posting))
  })
}

fn cancel(caller: SignedIn<Text>, request: Request, id: Str) -> Response {
  database.write(request, caller, (state, tx) => {
    access.require_role(state, tx.user_id, :supervisor)
    withdrawals.cancel(edit state, edit tx, id)
    http.json_of(200, view(state, id, state.posting(id)))
  })
}

data NeedView { station: Text, places: Int, vacant: Int, picks: List<Text> }

data PostingView is Json {
  id: Text,
  hours: Hours,
  crew: Crew?,
  posted_by: Text,
  is_canceled: Bool,
  stations: List<NeedView>,
}

data PostingWithOffers is Json { posting: format.Flat<PostingView>, offers: List<OfferView> }

fn view(state: State, id: Str, posting: Posting) -> PostingView {
  stations = posting.needs.map(need => NeedView {
    station: need.station,
    places: need.places,
    vacant: state.vacant_places(id, need),
    picks: need.picks,
  })

  PostingView {
    id,
    hours: posting.hours.hours(),
    crew: posting.crew,
    posted_by: state.name_of(posting.posted_by),
    is_canceled: posting.is_canceled,
    stations,
  }
}

// The newest comes first.
fn list(caller: SignedIn<Text>, request: Request, wanted: pages.Wanted) -> Page<PostingView> {
  database.read(request, state => {
    access.require_overseer(state, caller)
    rows = state.postings.all().reversed()
    pages.of(rows.page(wanted.from, wanted.limit, (id, posting) => some(view(state, id, posting))))
  })
}

fn show(caller: SignedIn<Text>, request: Request, id: Str) -> PostingWithOffers {
  database.read(request, state => {
    access.require_overseer(state, caller)
    posting = error.found(state.postings.get(id))
    offers =
      state.offers.all().under(id).map(row => offer_routes.view(state, row.key(), row.value()))
    PostingWithOffers { posting: format.Flat(view(state, id, posting)), offers }
  })
}
