// The routes for authors. Each shows only the caller's own books and money, and never who read.
// privacy.stet proves that of the functions that the handlers call, so put any new logic there.
import error
import json { Json }
import time { YearMonth }
import server/http { Request, SignedIn }
import server/verbs { Verbs }
import ./author_account { Account }
import ./book { BookId }
import ./months
import ./reading { Reach }
import ./state { State, database }
import ./statements { AuthorStatement }

pub fn add_routes(edit router: http.Router<Text>) {
  router.read("GET /author/books", list_books)
  router.read("GET /author/books/:id/reach", show_reach)
  router.read("GET /author/months/:month", show_earnings)
  router.read("GET /author/account", show_account)
}

pub data ListedBook { id: BookId, title: Text }
pub data BookList is Json { books: List<ListedBook> }

fn list_books(caller: SignedIn<Text>, request: Request) -> BookList {
  database.read(request, state => books_by(state, caller.id))
}

pub fn books_by(state: State, author: Str) -> BookList {
  own = state.books.all_with_key(it => it.author, author)
  BookList { books: own.map(row => ListedBook { id: row.key(), title: row.value().title }) }
}

fn show_earnings(caller: SignedIn<Text>, request: Request, month: YearMonth) -> AuthorStatement {
  database.read(request, state => statements.for_author(state, caller.id, months.number(month)))
}

fn show_account(caller: SignedIn<Text>, request: Request) -> Account {
  database.read(request, state => author_account.for_author(state, caller.id))
}

pub data ChapterReach {
  chapter: Int,
  title: Text,
  words: Int,
  readers: Int,
  finished: Int,
  words_read: Int,
}

pub data BookReach is Json { chapters: List<ChapterReach> }

fn show_reach(caller: SignedIn<Text>, request: Request, id: BookId) -> BookReach {
  database.read(request, state => reach_for(state, caller.id, id))
}

pub fn reach_for(state: State, author: Str, id: BookId) -> BookReach {
  claim succeeds == (state.books.row(id) is some(own) and own.author == author)

  book = error.found(state.books.get(id))
  if book.author != author { fail error.not_found() }
  var chapters = List<ChapterReach>()
  for index, chapter in book.chapters {
    reach = state.reading.reach.get((id, index + 1)) else Reach {}
    chapters.push(ChapterReach {
      chapter: index + 1,
      title: chapter.title,
      words: chapter.words,
      readers: reach.readers,
      finished: reach.finished,
      words_read: reach.words,
    })
  }

  BookReach { chapters }
}
