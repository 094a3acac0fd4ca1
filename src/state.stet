// The stored data, and the rules that it follows. Rows are kept in memory, and each change is
// synced to a log on disk before its response is sent.
import server/saved_state { Tx }
import server/store
import ./book { Book, BookId }

// Everyone who signs up has role 0, and is a reader, an author or both.
pub const finance_role = 1
pub const admin_role = 2

pub type State { pub books: store.Table<BookId, Book> = store.Table() }
pub State is store.Tables

pub const database = saved_state.Database<State>.new()

pub State is saved_state.Stored {
  keeps_members = true

  // This runs after every change, whichever route made it. If a rule is broken, nothing is saved.
  fn rules(before: State, after: State, edit tx: Tx) {
    // A new table won't compile until it's listed here.
    State { books } = after
    is_finance = tx.role >= finance_role

    finance_adds_books = books.all_changes(before.books, (_, _, _) => is_finance)
    tx.guard_rule("only finance staff add books", finance_adds_books)

    // What has been read is stored as positions in a book's chapters.
    books_are_fixed = books.all_old_rows(before.books, _ => false)
    tx.guard_rule("a book never changes", books_are_fixed)
  }
}
