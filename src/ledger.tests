// These let state.tests edit a ledger in ways that its methods never would.
pub fn forge_entry(edit ledger: Ledger, key: EntryKey, kobo: Int) {
  ledger.entries.put(key, Entry { kobo })
}

pub fn forge_totals(edit ledger: Ledger, statement: Month, month: Month, totals: Totals) {
  ledger.totals.put((statement, month), totals)
}

pub fn forge_first_open(edit ledger: Ledger, month: Month) { ledger.first_open = month }
