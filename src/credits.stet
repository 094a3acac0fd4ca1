// What each closed statement gave each author. A closed statement never changes, so it's added up
// once, and a balance doesn't have to read every chapter's entries since the service began.
import server/store
import ./book { Books }
import ./earnings
import ./ledger { Ledger }
import ./months { Month }

pub type Credits {
  // By author and statement. A total of 0 has no row.
  pub readonly totals: store.Table<(Text, Month), Int> = store.Table(),
  pub readonly first_uncredited: Month = 0,
}

pub Credits is store.Tables

pub fn Credits.new() -> Credits { Credits {} }

// Credits the statements that have been closed since the last call.
pub fn Credits.catch_up(edit self, ledger: Ledger, books: Books) {
  // The first close covers every month since the year 0, so it skips those before any earnings.
  first = max(@first_uncredited, ledger.first_with_entries() else ledger.first_open)
  for statement in first..ledger.first_open {
    for author, earned in earnings.add_up(ledger, books, statement).by_author {
      if earned.total_kobo != 0 { @totals.insert((author, statement), earned.total_kobo) }
    }
  }

  @first_uncredited = ledger.first_open
}
