// A month's statement, as it's sent to clients.
import json { Json }
import time { YearMonth }
import ./book { BookId, ChapterId, ChapterNumber }
import ./earnings { Earnings, LineKind, add_up, kind_of }
import ./ledger { Entry, EntryKey, Ledger, Sign }
import ./months { Month }
import ./split { Unit }
import ./state { State }

// Where a month's fees went.
pub data Allocation { distributable_kobo: Int = 0, earned_kobo: Int = 0, unallocated_kobo: Int = 0 }

// How much a closed month's figures have moved.
pub data Adjustment { month: YearMonth, change: Allocation }

pub data AuthorLine { id: Text, earnings: Earnings }

pub data Statement is Json {
  month: YearMonth,
  closed: Bool,
  this_month: Allocation,
  adjustments: List<Adjustment>,
  authors: List<AuthorLine>,
}

pub fn for_finance(state: State, statement: Month) -> Statement {
  var allocations = Map<Month, Allocation>()
  for ((_, month), totals) in state.ledger.totals.all().under(statement).to_list() {
    allocations[month] = Allocation {
      distributable_kobo: totals.fees,
      unallocated_kobo: totals.unallocated,
    }
  }

  sums = add_up(state.ledger, state.books, statement)
  for month, kobo in sums.by_month { allocations[month].earned_kobo = kobo }

  Statement {
    month: months.name(statement),
    closed: state.ledger.is_closed(statement),
    this_month: allocations.get(statement) else Allocation {},
    adjustments: allocations.filter_map((month, change) => {
      if month == statement { none } else { Adjustment { month: months.name(month), change } }
    }),
    authors: sums.by_author
      .map((id, earnings) => AuthorLine { id, earnings })
      .sorted_by(line => line.id[..]),
  }
}

// What one chapter earned from one month's fees. An adjustment's numbers are changes.
pub data Line {
  book: BookId,
  chapter: ChapterNumber,
  month: YearMonth,
  kind: LineKind,
  words: Int,
  kobo: Int,
}

pub data AuthorStatement is Json {
  month: YearMonth,
  closed: Bool,
  earnings: Earnings,
  lines: List<Line>,
}

pub fn for_author(state: State, author: Str, statement: Month) -> AuthorStatement {
  claim every line in result.lines { is_own(state, author, statement, line.book) }

  // The lines are just what this statement changes in what the author has had of each chapter.
  claim every line in result.lines { line.is_due(state, author, statement) }
  claim every key: EntryKey, unit: Unit {
    if key.0 == statement and due(state, author, key, unit) != 0 { has_line(result.lines, key) }
  }

  claim result.earnings.total_kobo == result.lines.sum(line => line.kobo)

  var lines = List<Line>()
  ids = state.books.all_with_key(it => it.any_author, author).keys()
  for at, id in ids {
    invariant every key: EntryKey, unit: Unit {
      if key.0 == statement and ids[..at].has(key.1) and due(state, author, key, unit) != 0 {
        has_line(lines, key)
      }
    }

    lines.append(book_lines(state, author, statement, id))
  }

  var earnings = Earnings {}
  for line in lines { earnings.add(line.kind, line.kobo) }
  closed = state.ledger.is_closed(statement)
  AuthorStatement { month: months.name(statement), closed, earnings, lines }
}

fn book_lines(state: State, author: Str, statement: Month, id: BookId) -> List<Line> {
  claim every line in result { is_own(state, author, statement, line.book) }
  claim every line in result { line.is_due(state, author, statement) }
  claim every key: EntryKey, unit: Unit {
    if key.0 == statement and key.1 == id and due(state, author, key, unit) != 0 {
      has_line(result, key)
    }
  }

  had_it = book.author_of(state.books, id, statement - 1) == author
  has_it = book.author_of(state.books, id, statement) == author
  match (had_it, has_it) {
    (true, true) => entry_lines(state.ledger, statement, id)
    (false, true) => sum_lines(statement, id, state.ledger.earned_before(id, statement + 1), 1)
    (true, false) => sum_lines(statement, id, state.ledger.earned_before(id, statement), -1)
    (false, false) => []
  }
}

fn entry_lines(ledger: Ledger, statement: Month, id: BookId) -> List<Line> {
  claim every line in result {
    line.book == id
      and line.words == ledger.entry_at(line.key(statement), :words)
      and line.kobo == ledger.entry_at(line.key(statement), :kobo)
  }

  claim every key: EntryKey {
    if key.0 == statement and key.1 == id and ledger.entries.row(key) is not none {
      has_line(result, key)
    }
  }

  ledger.entries.all()
    .under((statement, id))
    .to_list()
    .map(((key, entry)) => line_for(key, entry, 1))
}

fn sum_lines(
  statement: Month,
  id: BookId,
  sums: Map<(Month, ChapterNumber), Entry>,
  sign: Sign,
) -> List<Line> {
  claim every line in result {
    line.book == id
      and sums.get((months.number(line.month), line.chapter)) is some(sum)
      and line.words == sign * sum.words
      and line.kobo == sign * sum.kobo
  }

  claim every month: Month, chapter: ChapterNumber {
    if (sums.get((month, chapter)) else Entry {}) != Entry {} {
      has_line(result, (statement, id, month, chapter))
    }
  }

  sums.keys()
    .sorted()
    .filter(key => sums[key] != Entry {})
    .map(
      ((month, chapter)) => line_for((statement, id, month, chapter), sums[(month, chapter)], sign)
    )
}

fn line_for(key: EntryKey, entry: Entry, sign: Sign) -> Line {
  (statement, id, month, chapter) = key
  Line {
    book: id,
    chapter,
    month: months.name(month),
    kind: kind_of(statement, month),
    words: sign * entry.words,
    kobo: sign * entry.kobo,
  }
}

// What an author should have had of a chapter's earnings from one month, over all statements before
// `end`: everything if the book is theirs by then, and otherwise nothing.
spec fn due_before(
  state: State,
  author: Text,
  end: Int,
  chapter: ChapterId,
  month: Month,
  unit: Unit,
) -> Int {
  if state.books.row(chapter.book) is some(own) and own.author_on(end - 1) == author {
    state.ledger.posted_before(end, chapter, month, unit)
  } else {
    0
  }
}

spec fn due(state: State, author: Text, key: EntryKey, unit: Unit) -> Int {
  spec chapter = ChapterId { book: key.1, number: key.3 }
  due_before(state, author, key.0 + 1, chapter, key.2, unit)
    - due_before(state, author, key.0, chapter, key.2, unit)
}

spec fn Line.key(self, statement: Month) -> EntryKey {
  (statement, @book, months.number(@month), @chapter)
}

spec fn Line.is_due(self, state: State, author: Text, statement: Month) -> Bool {
  @words == due(state, author, @key(statement), :words)
    and @kobo == due(state, author, @key(statement), :kobo)
}

// The book is the author's on this statement, or was on the one before.
spec fn is_own(state: State, author: Text, statement: Month, id: BookId) -> Bool {
  state.books.row(id) is some(own)
    and (own.author_on(statement) == author or own.author_on(statement - 1) == author)
}

spec fn has_line(lines: [Line], key: EntryKey) -> Bool {
  any line in lines {
    line.book == key.1 and months.number(line.month) == key.2 and line.chapter == key.3
  }
}
