// The routes for the catalog of books.
import error
import json { Json }
import server/http { MaybeStaff, Request, Response, Staff }
import server/verbs { Verbs }
import ./book { Book, BookId, Chapters, Title }
import ./member_routes
import ./state { database }
import ./used_keys

pub fn add_routes(edit router: http.Router<Text>) {
  router.with(http.Options { max_body: 2_000_000 }, group => group.write("PUT /books/:id", add))
  router.read("GET /books/:id", show)
  router.write("PUT /books/:id/author", correct_author)
}

data NewBook is Json { author: Text, title: Title, chapters: Chapters }

// Only staff who ask for a book are told its author.
data BookReply is Json {
  id: BookId,
  title: Title,
  chapters: Chapters,
  author: Text? = none,
  author_name: Text? = none,
}

// Word counts decide what authors are paid, so staff enter them and authors don't.
fn add(caller: Staff<Text>, request: Request, id: BookId, new: NewBook) -> Response {
  database.write(request, caller, (state, tx) => {
    _ = error.check_field("author", tx.members.get(new.author), "must be a member's id")
    reply = BookReply { id, title: new.title, chapters: new.chapters }
    if state.books.get(id) is some(existing) {
      if (existing.author, existing.title, existing.chapters)
          != (new.author, new.title, new.chapters) {
        fail error.conflict("a book can't be changed", code: "book_exists")
      }

      return http.json_of(200, reply)
    }

    state.books.insert(id, Book { author: new.author, title: new.title, chapters: new.chapters })
    http.json_of(201, reply)
  })
}

fn show(caller: MaybeStaff<Text>, request: Request, id: BookId) -> BookReply {
  claim if succeeds and caller.staff is none {
    result.author is none and result.author_name is none
  }

  book = database.read(request, state => error.found(state.books.get(id)))
  reply = BookReply { id, title: book.title, chapters: book.chapters }
  if caller.staff is none { return reply }
  BookReply {
    ..reply,
    author: book.author,
    author_name: member_routes.name_of(database.members(), book.author),
  }
}

data NewAuthor is Json { author: Text }

fn correct_author(caller: Staff<Text>, request: Request, id: BookId, new: NewAuthor) -> Response {
  key = used_keys.sent_with(request)
  database.write(request, caller, (state, tx) => {
    if not state.books.has(id) { fail error.not_found() }
    _ = error.check_field("author", tx.members.get(new.author), "must be a member's id")
    state.correct_author(key, tx.user_id, id, new.author)
    http.empty(204)
  }) catch refusal {
    used_keys.answer_for(refusal, key, :correction(id, new.author))
  }
}
