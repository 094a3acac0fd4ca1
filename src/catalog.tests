import server/scenarios { TestClient, kill, start }
import ./scenes {
  add_book, admin, close, put_author, put_role, report, set_fee, sign_up, sign_up_as_finance,
  viewed, with_server,
}

test "a book is added once, and can't be changed even after a crash" with scenarios {
  with_server(() => {
    (staff, ann) = (admin(), sign_up("ann"))
    expect add_book(staff, 1, ann, [100, 200]).status() == 201
    kill()
    start([])
    expect add_book(staff, 1, ann, [100, 200]).status() == 200
    expect add_book(staff, 1, ann, [100, 201]).status() == 409
    expect add_book(staff, 1, sign_up("bo"), [100, 200]).status() == 409
    expect ann.client.get("/books/1").int_at("chapters.1.words") == 200
    expect ann.client.get("/books/2").status() == 404
  })
}

test "an author can't add their own book" with scenarios {
  with_server(() => {
    ann = sign_up("ann")
    expect add_book(ann.client, 1, ann, [100]).status() == 403
  })
}

test "a book needs an author who is a member, and chapters with words" with scenarios {
  with_server(() => {
    (staff, ann) = (admin(), sign_up("ann"))
    for (author, chapters) in [
      ("nobody", `[{"title":"One","words":1}]`),
      (ann.id[..], `[]`),
      (ann.id[..], `[{"title":"One","words":0}]`),
      (ann.id[..], `[{"title":" ","words":1}]`),
    ] {
      body = "\{\"author\":\"{author}\",\"title\":\"T\",\"chapters\":{chapters}}"
      expect staff.put("/books/1", body).status() == 400
    }
  })
}

const plain_book = `{"id":1,"title":"Book 1","chapters":[{"title":"A chapter","words":1000}]}`

fn author_shown(staff: TestClient) -> (Text, Text) {
  book = staff.get("/books/1")
  expect book.body.starts_with(plain_book.trim_suffix("}"))
  (book.text_at("author"), book.text_at("author_name"))
}

test "finance and admins see a book's present author, and nobody else does" with scenarios {
  with_server(() => {
    (boss, fin) = (admin(), sign_up_as_finance("fin"))
    (ann, cy, ada) = (sign_up("ann"), sign_up("cy"), sign_up("ada"))
    expect add_book(boss, 1, ann, [1_000]).body == plain_book
    for author in [(ann.id, "ann"), (cy.id, "cy")] {
      expect put_author(boss, 1, author.0).status() == 204
      for staff in [fin.client, boss] { expect author_shown(staff) == author }
      for member in [ann, cy, ada] { expect member.client.get("/books/1").body == plain_book }
    }

    expect put_role(boss, fin.id, "member").status() == 204
    expect fin.client.get("/books/1").body == plain_book
  })
}

type Name = ann | bo | cy

test "finance are shown whoever a book now pays, after any corrections and closes" (
  corrections: List<(Name, Bool)>,
) with scenarios {
  set_time_limit(120s)
  with_server(() => {
    (boss, fin, ada) = (admin(), sign_up_as_finance("fin"), sign_up("ada"))
    people = Name.all.map(who => sign_up(who.name))
    _ = add_book(boss, 1, people[0], [1_000])
    for (month, word) in [("2026-01", 0), ("2027-03", 1)] {
      set_fee(boss, ada, month, 100)
      _ = report(ada, [viewed(1, word, word + 1, month)])
    }

    var closed = 0
    for (who, closes_first) in [(Name.ann, true)] + corrections.first_items(10) {
      if closes_first {
        closed += 1
        expect close(boss, "2026-{closed.zero_pad(2)}").status() == 204
      }

      expect put_author(boss, 1, people[Int(who)].id).status() == 204
      paid = boss.get("/months/2027-03").text_at("authors.0.id")
      expect author_shown(fin.client) == (paid, who.name)
      for member in people { expect member.client.get("/books/1").body == plain_book }
    }
  })
}
