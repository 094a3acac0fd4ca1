// The routes for authors. Each shows only the caller's own books, and never who read them.
import json { Json }
import time { YearMonth }
import server/http { Request, SignedIn }
import server/verbs { Verbs }
import ./book { BookId }
import ./months
import ./state { database }
import ./statements { AuthorStatement }

pub fn add_routes(edit router: http.Router<Text>) {
  router.read("GET /author/books", list_books)
  router.read("GET /author/months/:month", show_earnings)
}

data ListedBook { id: BookId, title: Text }
data BookList is Json { books: List<ListedBook> }

fn list_books(caller: SignedIn<Text>, request: Request) -> BookList {
  database.read(request, state => {
    own = state.books.all_with_key(it => it.author, caller.id)
    BookList { books: own.map(row => ListedBook { id: row.key(), title: row.value().title }) }
  })
}

fn show_earnings(caller: SignedIn<Text>, request: Request, month: YearMonth) -> AuthorStatement {
  database.read(request, state => statements.for_author(state, caller.id, months.number(month)))
}
