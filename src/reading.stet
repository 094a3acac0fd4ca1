// What every reader has read.
import error
import server/store
import ./book { BookId, Books, ChapterId, ChapterNumber }
import ./months { Month }
import ./passages { Passages }
import ./views { Piece }

// A quota on what one reader can make the server store.
const max_passages_per_book = 10_000

// One reader's passages in one book.
pub data History { chapters: Map<ChapterNumber, Passages> = Map() }

// How far a chapter has reached, over all time. `finished` counts those who read its every word,
// and `words` counts a word once for each reader.
pub data Reach { readers: Size = 0, finished: Size = 0, words: Size = 0 }

pub type Reading {
  pub readonly histories: store.Table<(Text, BookId), History> = store.Table(),  // by reader, book
  pub readonly reach: store.Table<(BookId, ChapterNumber), Reach> = store.Table(),
}

pub Reading is store.Tables

pub fn Reading.new() -> Reading { Reading {} }

// For each month, the chapters whose count of new words has changed, and what it is now. That can
// be lower than it was, or 0, if the words turn out to have been read earlier.
pub type Recounts = Map<Month, Map<ChapterId, Int>>

pub spec fn recounted(recounts: Recounts, month: Month, chapter: ChapterId) -> Int? {
  recounts.get(month)?.get(chapter)
}

// The number of this chapter's words that a reader first read in this month.
pub spec fn Reading.new_words(self, reader: Text, month: Month, chapter: ChapterId) -> Int {
  claim result >= 0

  if @histories.row((reader, chapter.book)) is some(history) {
    history.new_words(month, chapter.number)
  } else {
    0
  }
}

spec fn History.new_words(self, month: Month, number: ChapterNumber) -> Int {
  if @chapters.get(number) is some(passages) { passages.first_read_in(month) } else { 0 }
}

// Whether a reader had read this word by the end of this month.
pub spec fn Reading.has_read(
  self,
  reader: Text,
  chapter: ChapterId,
  word: Int,
  month: Month,
) -> Bool {
  @histories.row((reader, chapter.book)) is some(history)
    and history.has_read(chapter.number, word, month)
}

spec fn History.has_read(self, number: ChapterNumber, word: Int, month: Month) -> Bool {
  @chapters.get(number) is some(passages) and passages.has_read(word, month)
}

pub fn Reading.record(edit self, reader: Str, pieces: [Piece], books: Books) -> Recounts {
  claim if succeeds {
    every chapter: ChapterId, word: Int, month: Month {
      @has_read(reader, chapter, word, month)
        == ((old self).has_read(reader, chapter, word, month)
          or views.any_reads(pieces, chapter, word, month))
    }
  }

  claim if succeeds {
    every month: Month, chapter: ChapterId {
      @new_words(reader, month, chapter)
        == (recounted(result, month, chapter) else (old self).new_words(reader, month, chapter))
    }
  }

  claim every key: (Text, BookId) {
    if key.0 != reader { identical(@histories.row(key), (old @histories).row(key)) }
  }

  var recounts = Recounts()
  by_book = pieces.group_by(piece => piece.chapter.book)
  for book_id, in_book in by_book {
    invariant every chapter: ChapterId, word: Int, month: Month {
      @has_read(reader, chapter, word, month)
        == ((old self).has_read(reader, chapter, word, month)
          or (not _rest.has(chapter.book) and views.any_reads(pieces, chapter, word, month)))
    }

    invariant every month: Month, chapter: ChapterId {
      @new_words(reader, month, chapter)
        == (recounted(recounts, month, chapter) else (old self).new_words(reader, month, chapter))
    }

    earlier = @histories.get((reader, book_id)) else History {}
    merged = earlier.merged_with(in_book)
    if merged == earlier { continue }
    chapters = books.get(book_id)?.chapters else panic("books are never removed")
    for number, now in merged.chapters {
      invariant every month: Month, chapter: ChapterId {
        (recounted(recounts, month, chapter) else (old self).new_words(reader, month, chapter))
          == if chapter.book == book_id and not _rest.has(chapter.number) {
            merged.new_words(month, chapter.number)
          } else {
            @new_words(reader, month, chapter)
          }
      }

      was = earlier.chapters.get(number) else Passages()
      if now == was { continue }
      recount(edit recounts, ChapterId { book: book_id, number }, was, now)
      var reach = @reach.get((book_id, number)) else Reach {}
      reach.grow(was.words(), now.words(), chapters[number - 1].words)
      @reach.put((book_id, number), reach)
    }

    @histories.put((reader, book_id), merged)
  }

  recounts
}

fn Reach.grow(edit self, words_before: Int, words_now: Int, chapter_length: Int) {
  if words_before == 0 { @readers += 1 }
  if words_before < chapter_length and words_now == chapter_length { @finished += 1 }
  @words += words_now - words_before
}

fn recount(edit recounts: Recounts, chapter: ChapterId, was: Passages, now: Passages) {
  claim every month: Month, other: ChapterId {
    recounted(recounts, month, other)
      == if other == chapter and now.first_read_in(month) != was.first_read_in(month) {
        some(now.first_read_in(month))
      } else {
        recounted(old recounts, month, other)
      }
  }

  either = was.months().union(now.months())
  for month in either {
    invariant every when: Month, other: ChapterId {
      recounted(recounts, when, other)
        == if other == chapter
            and not _rest.has(when)
            and now.first_read_in(when) != was.first_read_in(when) {
              some(now.first_read_in(when))
            } else {
              recounted(old recounts, when, other)
            }
    }

    words = now.new_words(month)
    if words != was.new_words(month) { recounts.get_or_insert(month, Map()).put(chapter, words) }
  }
}

fn History.merged_with(self, pieces: [Piece]) -> History {
  claim if succeeds {
    every chapter: ChapterId, word: Int, month: Month {
      if every piece in pieces { piece.chapter.book == chapter.book } {
        result.has_read(chapter.number, word, month)
          == (@has_read(chapter.number, word, month)
            or views.any_reads(pieces, chapter, word, month))
      }
    }
  }

  claim if succeeds {
    every number, _ in @chapters { result.chapters.has(number) }
  }

  var chapters = copy @chapters
  for at, piece in pieces {
    invariant every chapter: ChapterId, word: Int, month: Month {
      if every each in pieces { each.chapter.book == chapter.book } {
        (chapters.get(chapter.number) is some(passages) and passages.has_read(word, month))
          == (@has_read(chapter.number, word, month)
            or views.any_reads(pieces[..at], chapter, word, month))
      }
    }

    chapters.get_or_insert(piece.chapter.number, Passages()).merge(piece.passage)
  }

  if chapters.map((_, passages) => passages.list.size).sum() > max_passages_per_book {
    fail error.conflict("a book's reading is in too many separate passages", code: "over_quota")
  }

  History { chapters }
}
