// Finding the entries on the stewards' list for which hours are owed. That list is kept for ever,
// and a pick can add the whole plant to it, so this leaves out those whose picks haven't taken the
// hours.
import ./pages { Page }
import ./state { State }

// A page of their keys, in the order of the full list. A cursor is the last key of the page before,
// and anything else gets the first page.
pub fn page(state: State, from: Str, limit: Int) -> Page<(Text, Text)> {
  last_sent = key_of(state, from)
  var picks = state.offers.all_by(it => it.taken_pick).reversed()
  if last_sent is some((posting, _)) { picks = picks.through(posting) }

  var postings = picks.map(row => row.key().0), items = List<(Text, Text)>()
  postings.dedup()
  for posting in postings {
    for key in reverse behind_taken_picks(state, posting) {
      if last_sent is some(last) and last <= key { continue }
      if state.minutes_owed(key, state.skip(key)) == 0 { continue }
      if items.size == limit { return Page { items, next: items.last().map(cursor_of) } }
      items.push(key)
    }
  }

  Page { items, next: none }
}

// The sorted keys of a posting's unsettled entries that name a pick who has taken the hours.
// Entries that name the same picks are together in the index, so the first of them answers for the
// rest.
fn behind_taken_picks(state: State, posting: Text) -> List<(Text, Text)> {
  taken = state.offers.all_with_key(it => it.taken_pick, posting).map(row => row.key().1)
  var keys = List<(Text, Text)>(), done: (Text, [u8; 32])? = none
  loop {
    rest = state.skips.all_by(it => it.unsettled).under(posting).after(done)
    [(group, skip)] = rest.limit(1).map(row => (row.walk_key(), row.value())) else break
    if skip.reason is :out_of_turn(picks) and picks.any(pick => taken.has(pick)) {
      keys += state.skips.all_with_key(it => it.unsettled, group).keys()
    }

    done = group
  }

  keys.sorted()
}

fn cursor_of(key: (Text, Text)) -> Text { "{key.0}.{key.1}" }

fn key_of(state: State, cursor: Str) -> (Text, Text)? {
  (posting, worker) = cursor.cut('.')
  key = (Text(posting), Text(try worker))
  if state.skips.has(key) { key } else { none }
}
