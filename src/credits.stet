// What each closed statement gave each author. A closed statement never changes, so it's added up
// once, and a balance doesn't have to read every chapter's entries since the service began.
import server/store
import ./book { BookId, Books }
import ./ledger { Ledger }
import ./months { Month }

pub type Credits {
  // By author and statement. A total of 0 has no row.
  pub readonly totals: store.Table<(Text, Month), Int> = store.Table(),
  pub readonly first_uncredited: Month = 0,
}

pub Credits is store.Tables

pub fn Credits.new() -> Credits { Credits {} }

// Credits the statements that have been closed since the last call.
pub fn Credits.catch_up(edit self, ledger: Ledger, books: Books) {
  // Going by book first is several times faster than finding each entry's author.
  var by_book = Map<(BookId, Month), Int>()
  for row in ledger.entries.all().from(@first_uncredited).before(ledger.first_open) {
    (statement, id, _, _) = row.key()
    by_book.get_or_insert((id, statement), 0) += row.value().kobo
  }

  var by_author = Map<(Text, Month), Int>()
  for (id, statement), kobo in by_book {
    by_author.get_or_insert((book.author_of(books, id, statement), statement), 0) += kobo
  }

  for statement in @first_uncredited..ledger.first_open {
    for (author, kobo) in book.moved_kobo(books, statement) {
      by_author.get_or_insert((author, statement), 0) += kobo
    }
  }

  for key, kobo in by_author {
    if kobo != 0 { @totals.insert(key, kobo) }
  }

  @first_uncredited = ledger.first_open
}
