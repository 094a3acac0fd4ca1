// These let state.tests edit credits in ways that `catch_up` never would.
pub fn forge_credit(edit credits: Credits, author: Str, statement: Month, kobo: Int) {
  credits.totals.put((author, statement), (credits.totals.get((author, statement)) else 0) + kobo)
}

pub fn forge_first_uncredited(edit credits: Credits, month: Month) {
  credits.first_uncredited = month
}
