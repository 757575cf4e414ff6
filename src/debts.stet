// Finding the entries on the stewards' list for which hours are owed.
import ./pages { Page }
import ./state { State }

// A page of their keys, in the order of the full list.
pub fn page(state: State, from: Str, limit: Int) -> Page<(Text, Text)> {
  unsettled = state.skips.all_by(it => it.unsettled).reversed()
  pages.of(unsettled.page(from, limit, (key, skip) => {
    if state.minutes_owed(key, skip) > 0 { some(copy key) } else { none }
  }))
}
