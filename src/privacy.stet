// Proves that what an author is shown doesn't depend on any table that names a reader. Nothing
// calls this code.
import error
import ./author_account { Account }
import ./authors { BookList, BookReach }
import ./book { BookId }
import ./months { Month }
import ./state { State }
import ./statements { AuthorStatement }

// Every route in authors.stet, with its parameters. Add a case for each new one.
pub type Get = books | reach(BookId) | earnings(Month) | account

type Outcome =
  | books(BookList)
  | reach(BookReach)
  | earnings(AuthorStatement)
  | account(Account)
  | refused(error.Error)

fn outcome_of(state: State, author: Str, get: Get) -> Outcome {
  {
    match get {
      :books => Outcome.books(authors.books_by(state, author))
      :reach(id) => Outcome.reach(authors.reach_for(state, author, id))
      :earnings(month) => Outcome.earnings(statements.for_author(state, author, month))
      :account => Outcome.account(author_account.for_author(state, author))
    }
  } catch refusal {
    :refused(refusal)
  }
}

// The two states may differ in any way in who has read what, and in whose fee went where.
pub fn no_reply_depends_on_who_read(
  one: State,
  other: State,
  author: Str,
  get: Get,
) -> ProofOnly<Bool> fails nothing {
  proved require identical(one.books, other.books)
  proved require identical(one.ledger.entries, other.ledger.entries)
  proved require identical(one.reading.reach, other.reading.reach)
  proved require one.ledger.first_open == other.ledger.first_open
  proved require identical(one.credits, other.credits)
  proved require identical(one.payouts, other.payouts)
  claim result

  (first, second) = (outcome_of(one, author, get), outcome_of(other, author, get))
  proof_only(identical(first, second))
}
