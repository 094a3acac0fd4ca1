// What one reader has read of one chapter, and the month in which they first read each word.
import server/store
import ./book { max_chapter_words }
import ./months { Month, month_count }

// A word's place in its chapter, counting from 0.
pub type Position = Int where 0 <= it <= max_chapter_words

// The words from `from` up to but not including `to`, as read in `month`.
pub data Passage { from: Position, to: Position, month: Month } where from < to

fn Passage.size(self) -> Int { @to - @from }

pub type Passages { pub readonly list: List<Passage> = [] }
  // They don't overlap, so no word is in two months, or twice in one.
  claim every i in 1..@list.size { @list[i - 1].to <= @list[i].from }

pub Passages is store.Row, Equal

pub fn Passages.new() -> Passages { Passages {} }

// Later than any month.
const unread = month_count

// The month in which a word was first read, or `unread`.
spec fn first_read(list: [Passage], word: Int) -> Int {
  claim 0 <= result <= unread
  claim if word >= end_of(list) { result == unread }

  last = list.last() else return unread
  if word >= last.to { return unread }
  if word >= last.from { last.month } else { first_read(list[..list.size - 1], word) }
}

// Whether a word was read in this month or an earlier one.
pub spec fn Passages.has_read(self, word: Int, month: Month) -> Bool {
  first_read(@list, word) <= month
}

spec fn end_of(list: [Passage]) -> Int { list.last()?.to else 0 }

spec fn in_order(list: [Passage]) -> Bool {
  every i in 1..list.size { list[i - 1].to <= list[i].from }
}

spec fn after_reading(earlier: Int, shown: Passage, word: Int) -> Int {
  if shown.from <= word < shown.to { min(earlier, shown.month) } else { earlier }
}

// Each word keeps the earliest month in which it was read, so the order of merges doesn't matter.
pub fn Passages.merge(edit self, shown: Passage) {
  claim every word: Int {
    first_read(@list, word) == after_reading(first_read(old @list, word), shown, word)
  }

  var merged = List<Passage>(), done: Position = 0
  for at, known in @list {
    invariant in_order(merged) and end_of(merged) <= done and done == end_of(@list[..at])
    invariant every word in 0..done {
      first_read(merged, word) == after_reading(first_read(@list[..at], word), shown, word)
    }

    // The new words before this passage, and then its parts before, inside and after `shown`.
    append(edit merged, max(done, shown.from), min(known.from, shown.to), shown.month)
    append(edit merged, known.from, min(known.to, shown.from), known.month)
    earliest = min(known.month, shown.month)
    append(edit merged, max(known.from, shown.from), min(known.to, shown.to), earliest)
    append(edit merged, max(known.from, shown.to), known.to, known.month)
    done = known.to
  }

  append(edit merged, max(done, shown.from), shown.to, shown.month)
  @list = merged
}

// Adds the words in `from..to`, if there are any, joining them to the last passage if they can be.
fn append(edit list: List<Passage>, from: Position, to: Position, month: Month) {
  proved require in_order(list) and (from >= to or end_of(list) <= from)
  claim in_order(list) and end_of(list) == if from < to { to } else { end_of(old list) }
  claim every word: Int {
    first_read(list, word) == if from <= word < to { month } else { first_read(old list, word) }
  }

  if from >= to { return }
  if list.last() is some(last) and last.to == from and last.month == month {
    list[list.size - 1] = Passage { ..last, to }
  } else {
    list.push(Passage { from, to, month })
  }
}

// The number of words that were first read in this month.
pub fn Passages.new_words(self, month: Month) -> Int {
  claim result == @first_read_in(month)

  var words = 0
  for at, passage in @list {
    invariant words == count_first_read(@list[..at], month, 0, end_of(@list[..at]))

    proof count_last_passage(@list[..at + 1], month)
    if passage.month == month { words += passage.size() }
  }

  words
}

pub spec fn Passages.first_read_in(self, month: Month) -> Int {
  count_first_read(@list, month, 0, end_of(@list))
}

spec fn count_first_read(list: [Passage], month: Month, from: Int, to: Int) -> Int {
  range_list(from, to).count(word => first_read(list, word) == month)
}

proof fn count_last_passage(list: [Passage], month: Month) {
  require list.size > 0 and in_order(list)

  spec rest = list[..list.size - 1]
  spec last = list[list.size - 1]
  claim count_first_read(list, month, 0, last.to)
    == count_first_read(rest, month, 0, end_of(rest))
      + if last.month == month { last.to - last.from } else { 0 }

  prove count_first_read(list, month, 0, end_of(rest))
    == count_first_read(rest, month, 0, end_of(rest))
  prove count_first_read(list, month, end_of(rest), last.from) == 0
  prove count_first_read(list, month, last.from, last.to)
    == if last.month == month { last.to - last.from } else { 0 }
}

pub fn Passages.words(self) -> Int { @list.sum(passage => passage.size()) }

pub fn Passages.months(self) -> Set<Month> {
  claim every month: Month { result.has(month) or @first_read_in(month) == 0 }

  Set.of(@list.map(passage => passage.month))
}
