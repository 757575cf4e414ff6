// Ways for a rule to go through the offers that a change has touched.
part of state

// Whether every offer that was added or edited passes `rule`.
fn State.all_saved_offers(self, before: State, rule: fn((Text, Text), Offer) -> Bool) -> Bool {
  @offers.all_changes(
    before.offers,
    (key, _, offer) => offer is not some(saved) or rule(key, saved),
  )
}

// Whether every offer that was just made, or made again after it was withdrawn, passes `rule`.
fn State.all_new_offers(self, before: State, rule: fn((Text, Text), Offer) -> Bool) -> Bool {
  @offers.all_changes(before.offers, (key, old_offer, offer) => {
    offer is not some(made) or not made.is_new(old_offer) or rule(key, made)
  })
}

// Whether every offer of a posting that was edited passes `rule`.
fn State.all_under_edited_postings(
  self,
  before: State,
  rule: fn((Text, Text), Offer) -> Bool,
) -> Bool {
  @postings.all_changes(before.postings, (id, old_posting, _) => {
    old_posting is none or @offers.all().under(id).all(row => rule(row.key(), row.value()))
  })
}
