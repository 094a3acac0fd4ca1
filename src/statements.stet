// A month's statement, as it's sent to clients.
import json { Json }
import time { YearMonth }
import ./book { BookId, ChapterNumber }
import ./ledger { EntryKey }
import ./months { Month }
import ./state { State }

// Royalties are for the statement's own month, and adjustments are for months that were closed.
pub data Earnings { royalties_kobo: Int = 0, adjustments_kobo: Int = 0, total_kobo: Int = 0 }

fn Earnings.add(edit self, statement: Month, month: Month, kobo: Int) {
  if month == statement { @royalties_kobo += kobo } else { @adjustments_kobo += kobo }
  @total_kobo += kobo
}

pub data Balance { distributable_kobo: Int = 0, earned_kobo: Int = 0, unallocated_kobo: Int = 0 }

// How much a closed month's figures have moved.
pub data Adjustment { month: YearMonth, change: Balance }

pub data AuthorLine { id: Text, earnings: Earnings }

pub data Statement is Json {
  month: YearMonth,
  closed: Bool,
  this_month: Balance,
  adjustments: List<Adjustment>,
  authors: List<AuthorLine>,
}

pub fn for_finance(state: State, statement: Month) -> Statement {
  var balances = Map<Month, Balance>()
  for ((_, month), totals) in state.ledger.totals.all().under(statement).to_list() {
    balances[month] = Balance {
      distributable_kobo: totals.fees,
      unallocated_kobo: totals.unallocated,
    }
  }

  var authors = Map<Text, Earnings>(), author_of = Map<BookId, Text>()
  for row in state.ledger.entries.all().under(statement) {
    ((_, book_id, month, _), kobo) = (row.key(), row.value().kobo)
    author =
      author_of.get_or_insert_by(book_id, () => book.author_of(state.books, book_id, statement))
    authors.get_or_insert(author, Earnings {}).add(statement, month, kobo)
    balances[month].earned_kobo += kobo
  }

  Statement {
    month: months.name(statement),
    closed: state.ledger.is_closed(statement),
    this_month: balances.get(statement) else Balance {},
    adjustments: balances.filter_map((month, change) => {
      if month == statement { none } else { Adjustment { month: months.name(month), change } }
    }),
    authors: authors
      .map((id, earnings) => AuthorLine { id, earnings })
      .sorted_by(line => line.id[..]),
  }
}

pub type LineKind = royalty | adjustment

// What one chapter earned from one month's fees. An adjustment's numbers are changes.
pub data Line {
  book: BookId,
  chapter: ChapterNumber,
  month: YearMonth,
  kind: LineKind,
  words: Int,
  kobo: Int,
}

pub data AuthorStatement is Json {
  month: YearMonth,
  closed: Bool,
  earnings: Earnings,
  lines: List<Line>,
}

pub fn for_author(state: State, author: Str, statement: Month) -> AuthorStatement {
  claim every line in result.lines {
    state.books.row(line.book) is some(own) and own.author_on(statement) == author
  }

  // The lines are the entries of the author's books on this statement, and none is left out.
  claim every line in result.lines { line.is_posted(state, statement) }
  claim every key: EntryKey {
    if is_on(statement, key, state)
        and state.books.row(key.1) is some(own)
        and own.author_on(statement) == author {
      has_line(result.lines, key)
    }
  }

  claim result.earnings.total_kobo == result.lines.sum(line => line.kobo)

  var earnings = Earnings {}, lines = List<Line>()
  own_books = state.books
    .all_with_key(it => it.any_author, author)
    .keys()
    .filter(id => book.author_of(state.books, id, statement) == author)
  for at, book_id in own_books {
    invariant earnings.total_kobo == lines.sum(line => line.kobo)
    invariant every key: EntryKey {
      if is_on(statement, key, state) and own_books[..at].has(key.1) { has_line(lines, key) }
    }

    for row in state.ledger.entries.all().under((statement, book_id)) {
      invariant every line in lines {
        line.is_posted(state, statement) and own_books.has(line.book)
      }

      invariant every key: EntryKey {
        if is_on(statement, key, state)
            and (own_books[..at].has(key.1)
              or (key.1 == book_id and not _rest.rows_left().has(key))) {
          has_line(lines, key)
        }
      }

      ((_, _, month, chapter), entry) = (row.key(), row.value())
      earnings.add(statement, month, entry.kobo)
      lines.push(Line {
        book: book_id,
        chapter,
        month: months.name(month),
        kind: if month == statement { :royalty } else { :adjustment },
        words: entry.words,
        kobo: entry.kobo,
      })
    }
  }

  closed = state.ledger.is_closed(statement)
  AuthorStatement { month: months.name(statement), closed, earnings, lines }
}

spec fn Line.is_posted(self, state: State, statement: Month) -> Bool {
  state.ledger.entries.row((statement, @book, months.number(@month), @chapter)) is some(entry)
    and entry.words == @words
    and entry.kobo == @kobo
}

spec fn is_on(statement: Month, key: EntryKey, state: State) -> Bool {
  key.0 == statement and state.ledger.entries.row(key) is not none
}

spec fn has_line(lines: [Line], key: EntryKey) -> Bool {
  any line in lines {
    line.book == key.1 and months.number(line.month) == key.2 and line.chapter == key.3
  }
}
