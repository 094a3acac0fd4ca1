// What every reader has read.
import error
import server/store
import ./book { BookId, Books, ChapterId, ChapterNumber }
import ./months { Month }
import ./passages { Passages }
import ./views { Piece }

// A quota on what one reader can make the server store.
const max_passages_per_book = 10_000

// One reader's passages in one book.
pub data History { chapters: Map<ChapterNumber, Passages> = Map() }

// How far a chapter has reached, over all time. `finished` counts those who read its every word,
// and `words` counts a word once for each reader.
pub data Reach { readers: Size = 0, finished: Size = 0, words: Size = 0 }

pub type Reading {
  pub readonly histories: store.Table<(Text, BookId), History> = store.Table(),  // by reader, book
  pub readonly reach: store.Table<(BookId, ChapterNumber), Reach> = store.Table(),
}

pub Reading is store.Tables

pub fn Reading.new() -> Reading { Reading {} }

// For each month, the chapters whose count of new words has changed, and what it is now. That can
// be lower than it was, or 0, if the words turn out to have been read earlier.
pub type Recounts = Map<Month, Map<ChapterId, Int>>

pub fn Reading.record(edit self, reader: Str, pieces: [Piece], books: Books) -> Recounts {
  claim every key: (Text, BookId) {
    if key.0 != reader { identical(@histories.row(key), (old @histories).row(key)) }
  }

  var recounts = Recounts()
  for book_id, in_book in pieces.group_by(piece => piece.chapter.book) {
    earlier = @histories.get((reader, book_id)) else History {}
    merged = earlier.merged_with(in_book)
    if merged == earlier { continue }
    chapters = books.get(book_id)?.chapters else panic("books are never removed")
    for number, now in merged.chapters {
      was = earlier.chapters.get(number) else Passages()
      if now == was { continue }
      recount(edit recounts, ChapterId { book: book_id, number }, was, now)
      var reach = @reach.get((book_id, number)) else Reach {}
      reach.grow(was.words(), now.words(), chapters[number - 1].words)
      @reach.put((book_id, number), reach)
    }

    @histories.put((reader, book_id), merged)
  }

  recounts
}

fn Reach.grow(edit self, words_before: Int, words_now: Int, chapter_length: Int) {
  if words_before == 0 { @readers += 1 }
  if words_before < chapter_length and words_now == chapter_length { @finished += 1 }
  @words += words_now - words_before
}

fn recount(edit recounts: Recounts, chapter: ChapterId, was: Passages, now: Passages) {
  for month in was.months().union(now.months()) {
    words = now.new_words(month)
    if words != was.new_words(month) { recounts.get_or_insert(month, Map()).put(chapter, words) }
  }
}

fn History.merged_with(self, pieces: [Piece]) -> History {
  var chapters = copy @chapters
  for piece in pieces {
    chapters.get_or_insert(piece.chapter.number, Passages()).merge(piece.passage)
  }

  if chapters.map((_, passages) => passages.list.size).sum() > max_passages_per_book {
    fail error.conflict("a book's reading is in too many separate passages", code: "over_quota")
  }

  History { chapters }
}
