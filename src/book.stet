// A book, as far as royalties need to know it: who wrote it, and how long its chapters are.
import json { Json }
import server/store
import ./months { Month }

pub const max_chapters = 2_000
pub const max_chapter_words = 1_000_000

// The catalog's own number for a book, such as its ISBN-13. Any JSON reader holds 15 digits
// exactly.
pub type BookId = Int where 1 <= it <= 999_999_999_999_999

pub type Title = Text
  where not it.is_blank() and it.size <= 300, "must have 1 to 300 bytes, and not be blank"

pub type ChapterLength = Int where 1 <= it <= max_chapter_words
pub data Chapter is Json { title: Title, words: ChapterLength }

pub type Chapters = List<Chapter>
  where 1 <= it.size <= max_chapters, "must have 1 to 2,000 chapters"

// A correction of a book's author, made while `statement` was the first open one. The statements
// before that are closed, so they stay with `former`. `words` and `kobo` are the book's total on
// them, which this statement takes from `former` and gives to the new author.
pub data Handover { statement: Month, former: Text, words: Int = 0, kobo: Int = 0 }

// The book was on no closed statement, so there's nothing to move.
pub fn Handover.is_blank(self) -> Bool { @words == 0 and @kobo == 0 }

// `author` is a member's id. `handovers` is oldest first, with at most one for each statement.
pub data Book { author: Text, title: Title, chapters: Chapters, handovers: List<Handover> = [] }

pub fn Book.words(self) -> Int { @chapters.sum(chapter => chapter.words) }

// Whose book it is on this statement.
pub fn Book.author_on(self, statement: Int) -> Text {
  @handovers.first_where(handover => handover.statement > statement)?.former else @author
}

pub fn Book.handover_on(self, statement: Month) -> Handover? {
  @handovers.first_where(handover => handover.statement == statement)
}

// What its handover on this statement gives to this member, or takes from them.
pub fn Book.kobo_moved_to(self, member: Str, statement: Month) -> Int {
  handover = @handover_on(statement) else return 0
  if member == @author_on(statement) { return handover.kobo }
  if member == handover.former { -handover.kobo } else { 0 }
}

// The author that it was added under.
pub fn Book.first_author(self) -> Text { @handovers.first()?.former else @author }

// No handover comes after this statement, so it and all later ones are the present author's.
pub spec fn Book.is_settled_from(self, statement: Int) -> Bool {
  every handover in @handovers { handover.statement <= statement }
}

// Makes it another author's, from `handover.statement` on.
pub fn Book.hand_over(edit self, author: Str, take handover: Handover) {
  require handover.former == @author
  claim @author == author and @title == old @title and @chapters == old @chapters
  claim @first_author() == (old self).first_author()
  claim every statement: Int {
    if statement < (old handover).statement {
      @author_on(statement) == (old self).author_on(statement)
    }
  }

  claim if (old self).is_settled_from((old handover).statement) {
    @is_settled_from((old handover).statement)
  }

  if @handovers.last() is some(last) and last.statement == handover.statement {
    // Whoever has it now is on no closed statement, so they leave no trace.
    if last.former == author { _ = @handovers.pop() }
  } else {
    @handovers.push(handover)
  }

  @author = author
}

pub data BookIndexes {
  author: store.Index<Text>,
  any_author: store.Index<Text>,  // present or former
  moved_on: store.Index<Month>,   // the statements that move its earnings
}

pub BookIndexes is store.Indexes<BookId, Book> {
  fn add_keys(edit self, _id: BookId, book: Book) {
    claim every who: Text {
      @author.has(who) == ((old @author).has(who) or who == book.author)
    }

    claim every who: Text {
      @any_author.has(who)
        == ((old @any_author).has(who)
          or who == book.author
          or any it in book.handovers { it.former == who })
    }

    claim every statement: Month {
      @moved_on.has(statement)
        == ((old @moved_on).has(statement)
          or any it in book.handovers { it.statement == statement and not it.is_blank() })
    }

    @author.add(book.author)
    @any_author.add(book.author)
    for handover in book.handovers {
      @any_author.add(handover.former)
      if not handover.is_blank() { @moved_on.add(handover.statement) }
    }
  }
}

pub type Books = store.Table<BookId, Book, store.InMemory, BookIndexes>

// For these two, the id has to be one that was in the catalog when it was stored.
pub fn author_of(books: Books, id: BookId, statement: Int) -> Text {
  books.read(id, book => book.author_on(statement)) else panic("books are never removed")
}

pub fn first_author_of(books: Books, id: BookId) -> Text {
  books.read(id, book => book.first_author()) else panic("books are never removed")
}

// What the handovers on this statement give to each author, or take away. An author may come twice.
pub fn moved_kobo(books: Books, statement: Month) -> List<(Text, Int)> {
  var moved = List<(Text, Int)>()
  for row in books.all_with_key(it => it.moved_on, statement) {
    book = row.value()
    handover = book.handover_on(statement) else panic("it was listed")
    for author in [handover.former, book.author_on(statement)] {
      moved.push((author, book.kobo_moved_to(author, statement)))
    }
  }

  moved
}

// A book's first chapter is number 1.
pub type ChapterNumber = Int where 1 <= it <= max_chapters
pub data ChapterId { book: BookId, number: ChapterNumber }
