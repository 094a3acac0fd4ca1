// The checks for the rules in state_rules.stet that tie one table to another. Each adds up what a
// change did to both tables, and expects the two to cancel out, so it only reads the rows that
// changed. They don't call the code that makes those changes, or a slip there would be in the rule
// too. The one on payments also reads the other rows and open adjustments of each author who's
// paid, and the one on handovers reads a corrected book's closed entries.
import ./book { BookId, ChapterNumber, Handover }
import ./ledger { Posting }
import ./months { Month }
import ./passages { Passages }
import ./reading { History }
import ./split { Split }
import ./state { State }

type ChapterMonth = (BookId, Month, ChapterNumber)

// For each reader, month and chapter, the words that the fee is divided by have moved by as much as
// the words in the passages that were first read then.
pub fn shares_follow_passages(before: State, after: State) -> Bool {
  var unexplained = Map<Text, Map<ChapterMonth, Int>>()  // by reader
  _ = after.reading.histories.all_changes(before.reading.histories, ((reader, id), was, now) => {
    edit words = unexplained.get_or_insert(reader, Map())
    each_changed_chapter(was, now, (number, passages, sign) => {
      for passage in passages.list {
        words.get_or_insert((id, passage.month, number), 0) += sign * (passage.to - passage.from)
      }
    })

    true
  })

  _ = after.ledger.splits.all_changes(before.ledger.splits, ((reader, month), was, now) => {
    edit words = unexplained.get_or_insert(reader, Map())
    each_version(was, now, (divided, sign) => {
      for share in divided.shares {
        key = (share.chapter.book, month, share.chapter.number)
        words.get_or_insert(key, 0) -= sign * share.words
      }
    })

    true
  })

  unexplained.all((_, words) => words.all((_, count) => count == 0))
}

// For each chapter and month, the entries on all statements have moved by as many words and kobo as
// its shares of all readers' fees.
pub fn entries_follow_shares(before: State, after: State) -> Bool {
  var unexplained = Map<ChapterMonth, (Int, Int)>()  // words and kobo
  _ = after.ledger.splits.all_changes(before.ledger.splits, ((_, month), was, now) => {
    each_version(was, now, (divided, sign) => {
      for share in divided.shares {
        key = (share.chapter.book, month, share.chapter.number)
        edit sum = unexplained.get_or_insert(key, (0, 0))
        sum = (sum.0 + sign * share.words, sum.1 + sign * share.kobo)
      }
    })

    true
  })

  _ = after.ledger.entries.all_changes(
    before.ledger.entries,
    ((_, id, month, number), was, now) => {
      edit sum = unexplained.get_or_insert((id, month, number), (0, 0))
      each_version(was, now, (entry, sign) => {
        sum = (sum.0 - sign * entry.words, sum.1 - sign * entry.kobo)
      })

      true
    },
  )

  unexplained.all((_, sum) => sum == (0, 0))
}

// For each month, the fees on all statements have moved by as much as all readers' fees.
pub fn totals_follow_fees(before: State, after: State) -> Bool {
  var unexplained = Map<Month, Int>()
  _ = after.ledger.splits.all_changes(before.ledger.splits, ((_, month), was, now) => {
    unexplained.get_or_insert(month, 0) += (now?.fee else 0) - (was?.fee else 0)
    true
  })

  _ = after.ledger.totals.all_changes(before.ledger.totals, ((_, month), was, now) => {
    unexplained.get_or_insert(month, 0) -= (now?.fees else 0) - (was?.fees else 0)
    true
  })

  unexplained.all((_, kobo) => kobo == 0)
}

// For each month of each statement, the entries have moved by as much as the fees that aren't
// unallocated.
pub fn entries_follow_totals(before: State, after: State) -> Bool {
  var unexplained = Map<Posting, Int>()
  _ = after.ledger.totals.all_changes(before.ledger.totals, ((statement, month), was, now) => {
    allocated = (now?.fees else 0) - (now?.unallocated else 0)
    was_allocated = (was?.fees else 0) - (was?.unallocated else 0)
    unexplained.get_or_insert(Posting { statement, month }, 0) += allocated - was_allocated
    true
  })

  _ = after.ledger.entries.all_changes(
    before.ledger.entries,
    ((statement, _, month, _), was, now) => {
      earned = (now?.kobo else 0) - (was?.kobo else 0)
      unexplained.get_or_insert(Posting { statement, month }, 0) -= earned
      true
    },
  )

  unexplained.all((_, kobo) => kobo == 0)
}

// Nobody gains a fee before 2010, or over two years ahead. But someone who already has an earlier
// one may report reading from before 2010, which is kept under a fee of 0.
pub fn new_fees_are_in_range(before: State, after: State, time: Moment) -> Bool {
  after.ledger.splits.all_changes(before.ledger.splits, ((reader, month), was, now) => {
    if was is not none { return true }
    if months.name(month).year >= 2010 { return month - months.containing(time) <= 24 }
    now?.fee == 0 and before.ledger.first_month(reader) is some(first) and first < month
  })
}

// For each chapter, its reach has moved by as much as all readers' passages in it.
pub fn reach_follows_passages(before: State, after: State) -> Bool {
  var unexplained = Map<(BookId, ChapterNumber), (Int, Int, Int)>()  // readers, finished and words
  _ = after.reading.histories.all_changes(before.reading.histories, ((_, id), was, now) => {
    lengths = after.books.read(id, book => book.chapters.map(chapter => chapter.words)) else []
    each_changed_chapter(was, now, (number, passages, sign) => {
      words = passages.list.sum(passage => passage.to - passage.from)
      edit sum = unexplained.get_or_insert((id, number), (0, 0, 0))
      if words > 0 { sum.0 += sign }
      if lengths.get(number - 1) == words { sum.1 += sign }
      sum.2 += sign * words
    })

    true
  })

  _ = after.reading.reach.all_changes(before.reading.reach, (key, was, now) => {
    edit sum = unexplained.get_or_insert(key, (0, 0, 0))
    each_version(was, now, (reach, sign) => {
      sum.0 -= sign * reach.readers
      sum.1 -= sign * reach.finished
      sum.2 -= sign * reach.words
    })

    true
  })

  unexplained.all((_, sum) => sum == (0, 0, 0))
}

// A book's handovers on closed statements are as they were. It has one more just if its author
// isn't the one on the last closed statement, and that has all that it earned on them.
pub fn handovers_follow_authors(before: State, after: State) -> Bool {
  statement = before.ledger.first_open
  after.books.all_changes(before.books, (id, was, now) => {
    book = now else return false
    earlier = was else return book.handovers.is_empty()
    var expected = earlier.handovers.filter(it => it.statement < statement)
    former = earlier.handovers.get(expected.size)?.former else earlier.author
    if book.author != former {
      var handover = Handover { statement, former }
      for closed in 0..statement {
        for row in before.ledger.entries.all().under((closed, id)) {
          handover.words += row.value().words
          handover.kobo += row.value().kobo
        }
      }

      expected.push(handover)
    }

    book.handovers == expected
  })
}

// For each author and statement, the credit has moved by the entries and handovers of their books
// on it if it's newly credited, and otherwise not at all.
pub fn credits_follow_statements(before: State, after: State) -> Bool {
  (first, end) = (before.credits.first_uncredited, after.credits.first_uncredited)
  var posted = Map<(Month, BookId), Int>()
  for row in after.ledger.entries.all().from(first).before(end) {
    key = row.key()
    posted.get_or_insert((key.0, key.1), 0) += row.value().kobo
  }

  var unexplained = Map<(Text, Month), Int>()
  for (statement, id), kobo in posted {
    author = after.books.read(id, book => copy book.author) else return false
    unexplained.get_or_insert((author, statement), 0) += kobo
  }

  // A handover is on the statement that was the first open one, so it's the next to be credited.
  if first < end {
    for row in after.books.all_with_key(it => it.moved_on, first) {
      book = row.value()
      handover = book.handovers.last() else return false
      unexplained.get_or_insert((handover.former, handover.statement), 0) -= handover.kobo
      unexplained.get_or_insert((book.author, handover.statement), 0) += handover.kobo
    }
  }

  _ = after.credits.totals.all_changes(before.credits.totals, (key, was, now) => {
    unexplained.get_or_insert(key, 0) -= (now else 0) - (was else 0)
    true
  })

  unexplained.all((_, kobo) => kobo == 0)
}

// Each author who has a new payment is left with just what their open adjustments take back.
pub fn payments_leave_just_holds(before: State, after: State) -> Bool {
  after.payouts.payments.all_changes(before.payouts.payments, ((_, author), was, _) => {
    was is not none or owed_to(author, after) == max(-open_adjustments(author, after), 0)
  })
}

fn owed_to(author: Str, state: State) -> Int {
  advances = state.payouts.advances.all_with_key(it => it.author, author).values()
  payments = state.payouts.payments.all_with_key(it => it.author, author).values()
  state.credits.totals.all().under(author).values().sum()
    - advances.sum(advance => if advance.is_cancelled { 0 } else { Int(advance.kobo) })
    - payments.sum(payment => if payment.status is :failed { 0 } else { payment.gross })
}

fn open_adjustments(author: Str, state: State) -> Int {
  statement = state.ledger.first_open
  var kobo = 0
  for row in state.books.all_with_key(it => it.any_author, author) {
    (id, book) = (row.key(), row.value())
    if book.handovers.last() is some(handover) and handover.statement == statement {
      if handover.former == author { kobo -= handover.kobo }
      if book.author == author { kobo += handover.kobo }
    }

    if book.author != author { continue }
    entries = state.ledger.entries.all().from((statement, id)).before((statement, id, statement))
    for entry in take entries { kobo += entry.value().kobo }
  }

  kobo
}

// Calls `add` with a row as it was and -1, and with the row as it is now and 1.
fn each_version<T>(was: T?, now: T?, add: fn(T, Int)) {
  if was is some(row) { add(row, -1) }
  if now is some(row) { add(row, 1) }
}

// The same for each chapter's passages. Most chapters haven't changed, and are skipped.
fn each_changed_chapter(was: History?, now: History?, add: fn(ChapterNumber, Passages, Int)) {
  each_version(was, now, (history, sign) => {
    other = if sign < 0 { now } else { was }
    for number, passages in history.chapters {
      if other?.chapters.get(number) != passages { add(number, passages, sign) }
    }
  })
}
