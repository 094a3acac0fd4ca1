// The money: how each fee is divided now, and what each month's statement says.
//
// Whenever a fee is divided again, the old shares are taken off a statement and the new ones are
// put on it, in the same change. So a statement is always up to date and always balances.
// That's the fee's own statement while it's open, and afterward the first one that's still open.
// Closing a month therefore only moves `first_open` here, however many readers there are.
import error
import server/store
import ./book { BookId, Books, ChapterId, ChapterNumber }
import ./months { Month }
import ./split { Fee, NewWords, Share, Split, Unit }
import ./sums

// A quota on how much work one reader's report can cause.
const max_chapters_per_month = 5_000

// Where an amount is shown. `month` is the month of the fee and the reading.
pub data Posting { statement: Month, month: Month }

// What one chapter earned, over all readers.
pub data Entry { words: Int = 0, kobo: Int = 0 }
pub type EntryKey = (Month, BookId, Month, ChapterNumber)  // the statement's month comes first

pub data Totals { fees: Int = 0, unallocated: Int = 0 }

pub fn earned_in(entry: Entry) -> Int { entry.kobo }
pub fn unallocated_in(totals: Totals) -> Int { totals.unallocated }

pub type Ledger {
  pub readonly splits: store.Table<(Text, Month), Split> = store.Table(),  // by reader and month
  pub readonly entries: store.Table<EntryKey, Entry> = store.Table(),
  pub readonly totals: store.Table<(Month, Month), Totals> = store.Table(),  // by statement, month
  pub readonly first_open: Month = 0,
}

pub Ledger is store.Tables

pub fn Ledger.new() -> Ledger { Ledger {} }

pub fn Ledger.is_closed(self, month: Month) -> Bool { month < @first_open }

pub spec fn Ledger.has_closed_statements_of(self, earlier: Ledger) -> Bool {
  @first_open == earlier.first_open
    and every key: EntryKey {
      if key.0 < @first_open { @entries.row(key) == earlier.entries.row(key) }
    }
    and every key: (Month, Month) {
      if key.0 < @first_open { @totals.row(key) == earlier.totals.row(key) }
    }
}

// A reader's fee for a month, or 0 if none is recorded.
pub spec fn Ledger.fee(self, reader: Text, month: Month) -> Int {
  if @splits.row((reader, month)) is some(divided) { divided.fee } else { 0 }
}

// The words of this chapter that a reader's fee for this month is divided by.
pub spec fn Ledger.paid_words(self, reader: Text, month: Month, chapter: ChapterId) -> Int {
  if @splits.row((reader, month)) is some(divided) {
    split.share_of(divided.shares, chapter, :words)
  } else {
    0
  }
}

// What a chapter has earned from a month's fees, over all statements.
spec fn Ledger.posted(self, chapter: ChapterId, month: Month, unit: Unit) -> Int {
  @entries.entries().sum(((key, entry)) => {
    if key.1 == chapter.book and key.2 == month and key.3 == chapter.number {
      entry.amount(unit)
    } else {
      0
    }
  })
}

pub spec fn Entry.amount(self, unit: Unit) -> Int {
  if unit is :kobo { @kobo } else { @words }
}

// A chapter's shares of all readers' fees for a month.
spec fn Ledger.shared(self, chapter: ChapterId, month: Month, unit: Unit) -> Int {
  @splits.entries().sum(((key, divided)) => {
    if key.1 == month { split.share_of(divided.shares, chapter, unit) } else { 0 }
  })
}

// Each chapter's entries add up to its shares, in words and in kobo.
pub spec fn Ledger.posts_as_shared(self) -> Bool {
  every chapter: ChapterId, month: Month, unit: Unit {
    @posted(chapter, month, unit) == @shared(chapter, month, unit)
  }
}

pub spec fn Ledger.entry_at(self, key: EntryKey, unit: Unit) -> Int {
  if @entries.row(key) is some(entry) { entry.amount(unit) } else { 0 }
}

// What a chapter has earned from a month's fees, on the statements before `end`.
pub spec fn Ledger.posted_before(
  self,
  end: Int,
  chapter: ChapterId,
  month: Month,
  unit: Unit,
) -> Int {
  claim result == 0 or any key: EntryKey { key.0 < end and @entries.row(key) is not none }

  if not (0 < end <= months.month_count) { return 0 }
  @posted_before(end - 1, chapter, month, unit)
    + @entry_at((end - 1, chapter.book, month, chapter.number), unit)
}

// The same for each month and chapter of one book.
pub fn Ledger.earned_before(self, id: BookId, end: Int) -> Map<(Month, ChapterNumber), Entry> {
  require end <= months.month_count
  claim every month: Month, number: ChapterNumber, unit: Unit {
    (result.get((month, number)) else Entry {}).amount(unit)
      == @posted_before(end, ChapterId { book: id, number }, month, unit)
  }

  var earned = Map<(Month, ChapterNumber), Entry>()
  first = @first_with_entries() else return earned
  for statement in first..end {
    invariant every month: Month, number: ChapterNumber, unit: Unit {
      (earned.get((month, number)) else Entry {}).amount(unit)
        == @posted_before(statement, ChapterId { book: id, number }, month, unit)
    }

    for row in @entries.all().under((statement, id)) {
      invariant every month: Month, number: ChapterNumber, unit: Unit {
        spec key = (statement, id, month, number)
        spec added = if _rest.rows_left().has(key) { 0 } else { @entry_at(key, unit) }
        (earned.get((month, number)) else Entry {}).amount(unit)
          == @posted_before(statement, ChapterId { book: id, number }, month, unit) + added
      }

      ((_, _, month, chapter), entry) = (row.key(), row.value())
      edit sum = earned.get_or_insert((month, chapter), Entry {})
      sum.words += entry.words
      sum.kobo += entry.kobo
    }
  }

  earned
}

// The earliest statement that has an entry.
pub fn Ledger.first_with_entries(self) -> Month? {
  (statement, _, _, _) = try @entries.all().limit(1).keys().first()
  statement
}

// What the first open statement adds to a book's earnings from closed months.
pub spec fn Ledger.adjusted(self, id: BookId) -> Int {
  @entries.entries().sum(row => @adjustment_at(row.0, id))
}

spec fn Ledger.adjustment_at(self, key: EntryKey, id: BookId) -> Int {
  if key.0 == @first_open and key.1 == id and key.2 < @first_open {
    @entry_at(key, :kobo)
  } else {
    0
  }
}

pub fn Ledger.open_adjustments(self, id: BookId) -> Int {
  claim result == @adjusted(id)

  rows = @entries.all().under((@first_open, id)).to_list()
  proof sums.of_keys(rows.map(row => row.0), @entries.entries(), key => @adjustment_at(key, id))
  rows.sum(((key, entry)) => if key.2 < @first_open { entry.kobo } else { 0 })
}

// No open statement before this month's has an amount on it.
spec fn Ledger.is_blank_before(self, month: Int, books: Books) -> Bool {
  every key: EntryKey {
    if @first_open <= key.0 < month { @entries.row(key) is none }
  }
    and every id: BookId {
      books.row(id) is not some(known) or every handover in known.handovers {
        if @first_open <= handover.statement < month { handover.words == 0 and handover.kobo == 0 }
      }
    }
    and every key: (Month, Month) {
      if @first_open <= key.0 < month { (@totals.row(key) else Totals {}) == Totals {} }
    }
}

// Any earlier months that have nothing on their statements are closed along with this one.
pub fn Ledger.close(edit self, month: Month, now: Moment, books: Books) {
  // An open month can be closed once it has ended, unless that would make another's amounts final.
  claim succeeds
    == (old @first_open <= month < months.containing(now)
      and (old self).is_blank_before(month, books))
  claim identical(self, Ledger {
    ..old self,
    first_open: if succeeds { month + 1 } else { old @first_open },
  })

  if @is_closed(month) {
    fail error.conflict("that month is closed", code: "already_closed")
  }

  if month >= months.containing(now) {
    fail error.conflict("that month hasn't ended in Lagos", code: "not_ended")
  }

  if @unclosed_before(month, books) is some(earlier) {
    name = months.name(earlier)
    fail error.conflict(
      "month {name.month} of {name.year} has to be closed first",
      code: "earlier_month_open",
    )
  }

  @first_open = month + 1
}

// The first open month before this one whose statement has an amount on it.
fn Ledger.unclosed_before(self, month: Month, books: Books) -> Month? {
  claim (result is none) == @is_blank_before(month, books)

  for statement in @first_open..month {
    if @entries.count_under(statement) > 0 { return statement }
    if books.count_by(it => it.moved_on, statement) > 0 { return statement }

    // An entry is removed when it goes back to zero, but a row of totals isn't.
    for key in @totals.all().under(statement).keys() {
      if @totals.get(key) != Totals {} { return statement }
    }
  }

  none
}

// The first month for which this reader has a fee, even one of 0.
pub fn Ledger.first_month(self, reader: Str) -> Month? {
  claim if result is some(first) { @splits.row((reader, first)) is not none }
  claim every other: Month {
    if @splits.row((reader, other)) is not none { result is some(first) and first <= other }
  }

  (_, month) = try @splits.all().under(reader).limit(1).keys().first()
  month
}

// Records a fee, or corrects one.
pub fn Ledger.set_fee(edit self, reader: Str, month: Month, fee: Fee) {
  claim if (old self).posts_as_shared() { @posts_as_shared() }
  claim every who: Text, when: Month, chapter: ChapterId {
    @paid_words(who, when, chapter) == (old self).paid_words(who, when, chapter)
  }

  claim every who: Text, when: Month {
    @fee(who, when) == if who == reader and when == month { fee } else { (old self).fee(who, when) }
  }

  shares = @splits.get((reader, month))?.shares else []
  read = shares.map(share => NewWords { chapter: share.chapter, words: share.words })
  @replace_split(reader, month, split.divide(fee, read))
}

// Divides a month's fee again, now that these chapters have these counts of new words. If no fee is
// recorded yet, the words are kept under a fee of 0 until one is.
pub fn Ledger.set_new_words(
  edit self,
  reader: Str,
  month: Month,
  counts: Map<ChapterId, Int>,
  books: Books,
) {
  claim if (old self).posts_as_shared() { @posts_as_shared() }
  claim @has_closed_statements_of(old self)
  claim if succeeds {
    every who: Text, when: Month, chapter: ChapterId {
      spec count = if who == reader and when == month { counts.get(chapter) } else { none }
      @paid_words(who, when, chapter)
        == max(count else (old self).paid_words(who, when, chapter), 0)
    }
  }

  claim every who: Text, when: Month { @fee(who, when) == (old self).fee(who, when) }

  earlier = @splits.get((reader, month)) else split.divide(0, [])
  words = recounted_words(earlier.shares, counts)
  if words.size > max_chapters_per_month {
    fail error.conflict("a month's reading is in too many chapters", code: "over_quota")
  }

  @replace_split(reader, month, split.divide(earlier.fee, in_order_of_author(words, books)))
}

fn recounted_words(shares: [Share], counts: Map<ChapterId, Int>) -> Map<ChapterId, Int> {
  claim every chapter: ChapterId {
    (result.get(chapter) else 0)
      == max(counts.get(chapter) else split.share_of(shares, chapter, :words), 0)
  }

  var words = Map<ChapterId, Int>()
  for at, share in shares {
    invariant every chapter: ChapterId {
      (words.get(chapter) else 0) == split.share_of(shares[..at], chapter, :words)
    }

    words.get_or_insert(share.chapter, 0) += share.words
  }

  for chapter, count in counts {
    invariant every other: ChapterId {
      spec done = if _rest.has(other) { none } else { counts.get(other) }
      (words.get(other) else 0) == (done else split.share_of(shares, other, :words))
    }

    words[chapter] = count
  }

  words.retain((_, count) => count > 0)
  words
}

// `split.divide` is only fair to an author whose chapters are together. A fixed order also keeps
// the rounding from depending on which report came first. A corrected book keeps its place, or the
// correction would move other books' odd kobo.
fn in_order_of_author(words: Map<ChapterId, Int>, books: Books) -> List<NewWords> {
  claim every chapter: ChapterId {
    split.words_read(result, chapter) == (words.get(chapter) else 0)
  }

  claim every i in 1..result.size {
    books.row(result[i - 1].chapter.book) is some(one)
      and books.row(result[i].chapter.book) is some(next)
      and one.first_author() <= next.first_author()
  }

  var authors = Map<BookId, Text>()
  for chapter, _ in words {
    invariant every id, author in authors {
      books.row(id) is some(known) and known.first_author() == author
    }

    _ = authors.get_or_insert_by(chapter.book, () => book.first_author_of(books, chapter.book))
  }

  read = words.map((chapter, count) => NewWords { chapter, words: count })
  read.sorted_by(new => (authors[new.chapter.book][..], new.chapter.book, new.chapter.number))
}

fn Ledger.replace_split(edit self, reader: Str, month: Month, take new: Split) {
  claim if (old self).posts_as_shared() { @posts_as_shared() }
  claim @has_closed_statements_of(old self)
  claim @splits.row((reader, month)) == some(old new)
  claim every key: (Text, Month) {
    if key != (reader, month) { @splits.row(key) == (old @splits).row(key) }
  }

  posting = Posting { statement: max(month, @first_open), month }
  if @splits.get((reader, month)) is some(earlier) {
    if earlier == new { return }
    @post(posting, earlier, -1)
  }

  @post(posting, new, 1)
  @splits.put((reader, month), new)
}

pub type Sign = Int where it == 1 or it == -1

fn Ledger.post(edit self, posting: Posting, divided: Split, sign: Sign) {
  claim @entries.sum_change(old @entries, earned_in)
    == some(sign * (divided.fee - divided.unallocated()))
  claim @totals.sum_change(old @totals, unallocated_in) == some(sign * divided.unallocated())
  claim identical(@splits, old @splits) and @first_open == old @first_open
  claim every key: EntryKey {
    if key.0 != posting.statement { @entries.row(key) == (old @entries).row(key) }
  }

  claim @totals.differs_only_at(old @totals, (posting.statement, posting.month))
  claim every chapter: ChapterId, month: Month, unit: Unit {
    @posted(chapter, month, unit) - (old self).posted(chapter, month, unit)
      == if month == posting.month {
        sign * split.share_of(divided.shares, chapter, unit)
      } else {
        0
      }
  }

  for at, share in divided.shares {
    invariant every chapter: ChapterId, month: Month, unit: Unit {
      @posted(chapter, month, unit) - (old self).posted(chapter, month, unit)
        == if month == posting.month {
          sign * split.share_of(divided.shares[..at], chapter, unit)
        } else {
          0
        }
    }

    invariant @entries.sum_change(old @entries, earned_in)
      == sign * divided.shares[..at].sum(done => done.kobo)

    key = (posting.statement, share.chapter.book, posting.month, share.chapter.number)
    var entry = @entries.get(key) else Entry {}
    entry.words += sign * share.words
    entry.kobo += sign * share.kobo
    if entry == Entry {} { @entries.remove(key) } else { @entries.put(key, entry) }
  }

  var totals = @totals.get((posting.statement, posting.month)) else Totals {}
  totals.fees += sign * divided.fee
  totals.unallocated += sign * divided.unallocated()
  @totals.put((posting.statement, posting.month), totals)
}
