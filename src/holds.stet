// What a run holds back of a balance, because the first open statement is already taking it back.
// No hold is stored. The money stays in the balance, so it's paid if the adjustments are reversed.
import ./book { BookId, Books }
import ./ledger { Ledger }
import ./sums

// How far below 0 an author's adjustments on the first open statement come to.
pub spec fn taken_back(author: Text, ledger: Ledger, books: Books) -> Int {
  max(-books.entries().sum(row => adjusted_by(row.0, author, ledger, books)), 0)
}

// A book's adjustments are its author's, and a correction also moves its closed earnings.
spec fn adjusted_by(id: BookId, author: Text, ledger: Ledger, books: Books) -> Int {
  book = books.row(id) else return 0
  spec moved = book.handover_on(ledger.first_open)
  if book.author_on(ledger.first_open) == author {
    return ledger.adjusted(id) + (moved?.kobo else 0)
  }

  if moved is some(handover) and handover.former == author { -handover.kobo } else { 0 }
}

// How much of this balance of the author's is held.
pub fn held(balance: Int, author: Str, ledger: Ledger, books: Books) -> Int {
  claim result == max(min(taken_back(author, ledger, books), balance), 0)

  if balance <= 0 { return 0 }
  ids = books.all_with_key(it => it.any_author, author).keys()
  var adjustments = 0
  for at, id in ids {
    invariant adjustments == ids[..at].sum(done => adjusted_by(done, author, ledger, books))

    adjustments += books.read(id, book => book.kobo_moved_to(author, ledger.first_open))
      else panic("it was listed")
    if book.author_of(books, id, ledger.first_open) == author {
      adjustments += ledger.open_adjustments(id)
    }
  }

  proof sums.of_keys(ids, books.entries(), id => adjusted_by(id, author, ledger, books))
  (-adjustments).clamp(0, balance)
}
