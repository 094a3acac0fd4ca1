// Adds up a statement. Finance is shown these sums, and a close credits each author with theirs.
import ./book { BookId, Books }
import ./ledger { Ledger }
import ./months { Month }

// Royalties are for the statement's own month, and adjustments are for months that were closed.
pub type LineKind = royalty | adjustment

pub fn kind_of(statement: Month, month: Month) -> LineKind {
  if month == statement { :royalty } else { :adjustment }
}

pub data Earnings { royalties_kobo: Int = 0, adjustments_kobo: Int = 0, total_kobo: Int = 0 }

pub fn Earnings.add(edit self, kind: LineKind, kobo: Int) {
  if kind is :royalty { @royalties_kobo += kobo } else { @adjustments_kobo += kobo }
  @total_kobo += kobo
}

// `by_author` has everyone who has a line on the statement, even if their total is 0. `by_month` is
// the kobo that were earned from each month's fees.
pub data Sums { by_author: Map<Text, Earnings> = Map(), by_month: Map<Month, Int> = Map() }

pub fn add_up(ledger: Ledger, books: Books, statement: Month) -> Sums {
  var sums = Sums {}
  for of_book in book_months(ledger, statement).chunks_by(it => it.book) {
    author = book.author_of(books, of_book[0].book, statement)
    edit earnings = sums.by_author.get_or_insert(author, Earnings {})
    for earned in of_book {
      earnings.add(kind_of(statement, earned.month), earned.kobo)
      sums.by_month.get_or_insert(earned.month, 0) += earned.kobo
    }
  }

  for (author, kobo) in book.moved_kobo(books, statement) {
    sums.by_author.get_or_insert(author, Earnings {}).add(:adjustment, kobo)
  }

  sums
}

data BookMonth { book: BookId, month: Month, kobo: Int }

// Entries are in order of book and month. Adding up neighbors first is several times faster than
// finding each entry's author.
fn book_months(ledger: Ledger, statement: Month) -> List<BookMonth> {
  var sums = List<BookMonth>()
  for row in ledger.entries.all().under(statement) {
    ((_, id, month, _), kobo) = (row.key(), row.value().kobo)
    if edit sums.last() is some(last) and last.book == id and last.month == month {
      last.kobo += kobo
    } else {
      sums.push(BookMonth { book: id, month, kobo })
    }
  }

  sums
}
