// These let state.tests edit payouts in ways that their methods never would.
pub fn forge_advance(edit payouts: Payouts, number: Number, advance: Advance?) {
  if advance is some(row) {
    payouts.advances.put(number, row)
  } else {
    payouts.advances.remove(number)
  }
}
