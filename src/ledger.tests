// These let state.tests edit a ledger in ways that its methods never would.
pub fn forge_entry(edit ledger: Ledger, key: EntryKey, kobo: Int) {
  ledger.entries.put(key, Entry { kobo })
}

pub fn forge_totals(edit ledger: Ledger, statement: Month, month: Month, totals: Totals) {
  ledger.totals.put((statement, month), totals)
}

pub fn forge_first_open(edit ledger: Ledger, month: Month) { ledger.first_open = month }

pub fn forge_move(edit ledger: Ledger, from: EntryKey, to: EntryKey, moved: Entry) {
  for (key, sign) in [(from, -1), (to, 1)] {
    entry = ledger.entries.get(key) else Entry {}
    (words, kobo) = (entry.words + sign * moved.words, entry.kobo + sign * moved.kobo)
    ledger.entries.put(key, Entry { words, kobo })
  }
}
