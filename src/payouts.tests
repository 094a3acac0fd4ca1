// These let state.tests edit payouts in ways that their methods never would.
pub fn forge_advance(edit payouts: Payouts, number: Number, advance: Advance?) {
  if advance is some(row) {
    payouts.advances.put(number, row)
  } else {
    payouts.advances.remove(number)
  }
}

pub fn forge_run(edit payouts: Payouts, number: Number, run: Run?) {
  if run is some(row) { payouts.runs.put(number, row) } else { payouts.runs.remove(number) }
}

pub fn forge_payment(edit payouts: Payouts, key: PaymentKey, payment: Payment?) {
  if payment is some(row) { payouts.payments.put(key, row) } else { payouts.payments.remove(key) }
}

expect tax_on(75_000, 333) == 2_497
expect tax_on(9_999, 1) == 0
expect tax_on(Int.max_value(), 10_000) == Int.max_value()
