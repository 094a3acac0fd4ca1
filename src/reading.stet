// What every reader has read.
import error
import server/store
import ./book { BookId, ChapterNumber }
import ./passages { Passages }
import ./views { Piece }

// A quota on what one reader can make the server store.
const max_passages_per_book = 10_000

// One reader's passages in one book.
pub data History { chapters: Map<ChapterNumber, Passages> = Map() }

pub type Reading {
  pub readonly histories: store.Table<(Text, BookId), History> = store.Table(),  // by reader, book
}

pub Reading is store.Tables

pub fn Reading.new() -> Reading { Reading {} }

pub fn Reading.record(edit self, reader: Str, pieces: [Piece]) {
  for book_id, in_book in pieces.group_by(piece => piece.chapter.book) {
    earlier = @histories.get((reader, book_id)) else History {}
    merged = earlier.merged_with(in_book)
    if merged != earlier { @histories.put((reader, book_id), merged) }
  }
}

fn History.merged_with(self, pieces: [Piece]) -> History {
  var chapters = copy @chapters
  for piece in pieces {
    chapters.get_or_insert(piece.chapter.number, Passages()).merge(piece.passage)
  }

  if chapters.map((_, passages) => passages.list.size).sum() > max_passages_per_book {
    fail error.conflict("a book's reading is in too many separate passages", code: "over_quota")
  }

  History { chapters }
}
