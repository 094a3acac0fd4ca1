// What a phone reports, and whether it counts as reading.
import json { Json }
import ./book { Book, BookId, ChapterId }
import ./months { Month }
import ./passages { Passage }

// The words from `from` up to but not including `to` were on screen. They're numbered from 0,
// through the whole book. The numbers have no ranges here, so that one bad view is dropped and
// doesn't hold up the rest of a phone's queue.
pub data View is Json { book: Int, from: Int, to: Int, shown_at: Moment, shown_ms: Int }

// `bad_range` and `too_quick` are final. With any other, the view may count if it's sent again.
pub type Dropped = unknown_book | bad_range | too_quick | in_future | before_subscription

const min_ms_per_word = 100
const min_ms = 1_000

// How far a phone's clock may be ahead of ours.
const clock_skew = 10m

// The part of a view that's in one chapter. Only `judge` makes one, and reading is only recorded
// from these.
pub type Piece { pub readonly chapter: ChapterId, pub readonly passage: Passage }

pub type Verdict = counted(List<Piece>) | dropped(Dropped)

// `subscribed` is the first month for which the reader has a fee. Without that limit, a phone whose
// clock was reset would use words up in a month that pays nobody.
pub fn judge(view: View, book: Book, subscribed: Month, now: Moment) -> Verdict {
  require BookId.of(view.book) is not none

  // Nothing counts that was shown for under a second, or faster than 600 words a minute.
  claim if result is :counted(pieces) {
    view.shown_ms >= 1_000 and words_in(pieces) * 60_000 <= view.shown_ms * 600
  }

  // Otherwise it counts, if the range and the time are possible.
  claim (result is :counted(_)) == counts(view, book, subscribed, now)
  claim if result is :dropped(reason) { is_reason(reason, view, book, subscribed, now) }

  // What counts is the very words that were shown, each once, in the month when the view began.
  claim if result is :counted(pieces) {
    words_in(pieces) == view.to - view.from
      and are_words_shown(pieces, view, book, months.containing(view.shown_at))
  }

  if not (0 <= view.from < view.to <= book.words()) { return :dropped(:bad_range) }
  if view.shown_ms < max(min_ms, min_ms_per_word * (view.to - view.from)) {
    return :dropped(:too_quick)
  }

  if ends_in_future(view, now) { return :dropped(:in_future) }
  month = months.containing(view.shown_at)
  if month < subscribed { return :dropped(:before_subscription) }
  :counted(cut_at_chapters(view, book, month))
}

fn ends_in_future(view: View, now: Moment) -> Bool {
  view.shown_at + Duration.from_ms(view.shown_ms) > now + clock_skew
}

fn cut_at_chapters(view: View, book: Book, month: Month) -> List<Piece> {
  require 0 <= view.from < view.to <= book.words()
  claim words_in(result) == view.to - view.from and are_words_shown(result, view, book, month)

  var pieces = List<Piece>(), start = 0
  for index, chapter in book.chapters {
    invariant start == book.chapters[..index].sum(earlier => earlier.words)
    invariant words_in(pieces) == max(min(view.to, start) - view.from, 0)
    invariant every piece in pieces {
      piece.chapter.number <= index
        and piece.passage.month == month
        and piece.is_in(view.book, book)
    }

    invariant every number in 1..=index {
      every word in 0..book.chapters[number - 1].words {
        pieces.count(piece => piece.has(number, word))
          == if shows(view, book, number, word) { 1 } else { 0 }
      }
    }

    (from, to) = (max(view.from - start, 0), min(view.to - start, chapter.words))
    if from < to {
      id = ChapterId { book: view.book, number: index + 1 }
      pieces.push(Piece { chapter: id, passage: Passage { from, to, month } })
    }

    start += chapter.words
  }

  pieces
}

spec fn words_in(pieces: [Piece]) -> Int {
  pieces.sum(piece => piece.passage.to - piece.passage.from)
}

// The rest is what the claims mean. It shares no limit or helper with the code above.
pub spec fn counts(view: View, book: Book, subscribed: Month, now: Moment) -> Bool {
  0 <= view.from < view.to <= book.chapters.sum(chapter => chapter.words)
    and view.shown_ms >= max(1_000, 100 * (view.to - view.from))
    and view.shown_at + Duration.from_ms(view.shown_ms) <= now + 10m
    and months.containing(view.shown_at) >= subscribed
}

// Whether this is true of a view of a known book. A phone forgets a view whose reason is final, so
// those don't depend on `subscribed` or `now`.
pub spec fn is_reason(
  reason: Dropped,
  view: View,
  book: Book,
  subscribed: Month,
  now: Moment,
) -> Bool {
  match reason {
    :unknown_book => false
    :bad_range => not (0 <= view.from < view.to <= book.chapters.sum(chapter => chapter.words))
    :too_quick => view.shown_ms < max(1_000, 100 * (view.to - view.from))
    :in_future => view.shown_at + Duration.from_ms(view.shown_ms) > now + 10m
    :before_subscription => months.containing(view.shown_at) < subscribed
  }
}

// Whether the view showed this word of this chapter.
pub spec fn shows(view: View, book: Book, number: Int, word: Int) -> Bool {
  1 <= number <= book.chapters.size
    and 0 <= word < book.chapters[number - 1].words
    and view.from <= book.chapters[..number - 1].sum(earlier => earlier.words) + word < view.to
}

spec fn Piece.has(self, number: Int, word: Int) -> Bool {
  @chapter.number == number and @passage.from <= word < @passage.to
}

// Whether one of the pieces has this word, as read in this month or an earlier one.
pub spec fn any_reads(pieces: [Piece], chapter: ChapterId, word: Int, month: Month) -> Bool {
  any piece in pieces {
    piece.chapter.book == chapter.book
      and piece.has(chapter.number, word)
      and piece.passage.month <= month
  }
}

spec fn Piece.is_in(self, id: Int, book: Book) -> Bool {
  @chapter.book == id
    and @chapter.number <= book.chapters.size
    and @passage.to <= book.chapters[@chapter.number - 1].words
}

spec fn are_words_shown(pieces: [Piece], view: View, book: Book, month: Month) -> Bool {
  every piece in pieces {
    piece.is_in(view.book, book) and piece.passage.month == month
  }
    and every number in 1..=book.chapters.size {
      every word in 0..book.chapters[number - 1].words {
        pieces.count(piece => piece.has(number, word))
          == if shows(view, book, number, word) { 1 } else { 0 }
      }
    }
}
