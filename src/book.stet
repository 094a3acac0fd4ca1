// A book, as far as royalties need to know it: who wrote it, and how long its chapters are.
import json { Json }
import server/store

pub const max_chapters = 2_000
pub const max_chapter_words = 1_000_000

// The catalog's own number for a book, such as its ISBN-13. Any JSON reader holds 15 digits
// exactly.
pub type BookId = Int where 1 <= it <= 999_999_999_999_999

pub type Title = Text
  where not it.is_blank() and it.size <= 300, "must have 1 to 300 bytes, and not be blank"

pub type ChapterLength = Int where 1 <= it <= max_chapter_words
pub data Chapter is Json { title: Title, words: ChapterLength }

pub type Chapters = List<Chapter>
  where 1 <= it.size <= max_chapters, "must have 1 to 2,000 chapters"

// `author` is a member's id.
pub data Book { author: Text, title: Title, chapters: Chapters }

pub fn Book.words(self) -> Int { @chapters.sum(chapter => chapter.words) }

pub data BookIndexes { author: store.Index<Text> }

pub BookIndexes is store.Indexes<BookId, Book> {
  fn add_keys(edit self, _id: BookId, book: Book) { @author.add(book.author) }
}

pub type Books = store.Table<BookId, Book, store.InMemory, BookIndexes>

// The id has to be one that was in the catalog when it was stored.
pub fn author_of(books: Books, id: BookId) -> Text {
  books.read(id, book => copy book.author) else panic("books are never removed")
}

// A book's first chapter is number 1.
pub type ChapterNumber = Int where 1 <= it <= max_chapters
pub data ChapterId { book: BookId, number: ChapterNumber }
