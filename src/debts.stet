// The hours that are owed to workers who were skipped for a pick: how many, settling them, and
// finding them on the stewards' list.
import error
import server/saved_state { Tx }
import ./offers { Offer }
import ./pages { Page }
import ./skips { Settlement, Skip }
import ./state { State }

// A posting's hours are owed to someone who was skipped for a pick, once that pick has taken them.
// Nothing is owed if they came to have their own turn after all, unless it gave no time to answer.
pub fn minutes_owed(state: State, key: (Text, Text), skip: Skip) -> Int {
  claim (result != 0) == any pick: Text { is_owed_for(state, key, skip, pick) }
  claim result == 0 or any pick: Text {
    is_owed_for(state, key, skip, pick)
      and state.offers.row((key.0, pick)) is some(offer)
      and result == offer.hours.end - offer.hours.start
  }

  (posting_id, worker_id) = key
  :out_of_turn(picks) = skip.reason else return 0
  if skip.settlement is not none { return 0 }
  if state.has_had_turn(posting_id, worker_id) and not state.offer(key).lapsed_at_once() {
    return 0
  }

  taken = picks
    .map(pick => state.offer((posting_id, pick)))
    .filter(offer => offer.is_pick and offer.is_taken())
  taken.first()?.hours.minutes() else 0
}

// The remedy, such as pay or a make-up shift, is agreed elsewhere. It doesn't change a tally.
pub fn settle(edit state: State, tx: Tx, key: (Text, Text), note: Str) -> Skip {
  var skip = error.found(state.skips.get(key))
  if minutes_owed(state, key, skip) == 0 { fail error.conflict(code: "nothing_owed") }

  skip.settlement = Settlement { note, by: tx.user_id, at: tx.now }
  state.skips.put(key, skip)
  skip
}

// ## Finding them
// The stewards' list is kept for ever, and a pick can add the whole plant to it. So this doesn't
// read the entries whose picks haven't taken the hours.

// A page of the keys of the entries for which hours are owed, in the order of the full list. A
// cursor is the last key of the page before, and anything else gets the first page.
pub fn page(state: State, from: Str, limit: Int) -> Page<(Text, Text)> {
  last_sent = key_of(state, from)
  var picks = state.offers.all_by(it => it.taken_pick).reversed()
  if last_sent is some((posting, _)) { picks = picks.through(posting) }

  var postings = picks.map(row => row.key().0), items = List<(Text, Text)>()
  postings.dedup()
  for posting in postings {
    for key in reverse behind_taken_picks(state, posting) {
      if last_sent is some(last) and last <= key { continue }
      if minutes_owed(state, key, state.skip(key)) == 0 { continue }
      if items.size == limit { return Page { items, next: items.last().map(cursor_of) } }
      items.push(key)
    }
  }

  Page { items, next: none }
}

// The sorted keys of a posting's unsettled entries that name a pick who has taken the hours.
// Entries that name the same picks are together in the index, so the first of them answers for the
// rest.
fn behind_taken_picks(state: State, posting: Text) -> List<(Text, Text)> {
  taken = state.offers.all_with_key(it => it.taken_pick, posting).map(row => row.key().1)
  var keys = List<(Text, Text)>(), done: (Text, [u8; 32])? = none
  loop {
    rest = state.skips.all_by(it => it.unsettled).under(posting).after(done)
    [(group, skip)] = rest.limit(1).map(row => (row.walk_key(), row.value())) else break
    if skip.reason is :out_of_turn(picks) and picks.any(pick => taken.has(pick)) {
      keys += state.skips.all_with_key(it => it.unsettled, group).keys()
    }

    done = group
  }

  keys.sorted()
}

fn cursor_of(key: (Text, Text)) -> Text { "{key.0}.{key.1}" }

fn key_of(state: State, cursor: Str) -> (Text, Text)? {
  (posting, worker) = cursor.cut('.')
  key = (Text(posting), Text(try worker))
  if state.skips.has(key) { key } else { none }
}

// ## What the claims mean

spec fn is_owed_for(state: State, key: (Text, Text), skip: Skip, pick: Text) -> Bool {
  skip.reason is :out_of_turn(picks)
    and picks.has(pick)
    and skip.settlement is none
    and not had_a_chance(state.offers.row(key))
    and state.offers.row((key.0, pick))
      is some(Offer { is_pick: true, status: :accepted | :recorded(_), .. })
}

// Their offer stands, and they've answered it or been given some time to.
spec fn had_a_chance(own: Offer?) -> Bool {
  offer = own else return false
  match offer.status {
    :withdrawn => false
    :lapsed => offer.answer_by != offer.offered_at
    else => true
  }
}
