import server/scenarios { kill, start }
import ./scenes { add_book, admin, sign_up, with_server }

test "a book is added once, and can't be changed even after a crash" with scenarios {
  with_server(() => {
    (staff, ann) = (admin(), sign_up("ann"))
    expect add_book(staff, 1, ann, [100, 200]).status() == 201
    kill()
    start([])
    expect add_book(staff, 1, ann, [100, 200]).status() == 200
    expect add_book(staff, 1, ann, [100, 201]).status() == 409
    expect add_book(staff, 1, sign_up("bo"), [100, 200]).status() == 409
    expect ann.client.get("/books/1").int_at("chapters.1.words") == 200
    expect ann.client.get("/books/2").status() == 404
  })
}

test "an author can't add their own book" with scenarios {
  with_server(() => {
    ann = sign_up("ann")
    expect add_book(ann.client, 1, ann, [100]).status() == 403
  })
}

test "a book needs an author who is a member, and chapters with words" with scenarios {
  with_server(() => {
    (staff, ann) = (admin(), sign_up("ann"))
    for (author, chapters) in [
      ("nobody", `[{"title":"One","words":1}]`),
      (ann.id[..], `[]`),
      (ann.id[..], `[{"title":"One","words":0}]`),
      (ann.id[..], `[{"title":" ","words":1}]`),
    ] {
      body = "\{\"author\":\"{author}\",\"title\":\"T\",\"chapters\":{chapters}}"
      expect staff.put("/books/1", body).status() == 400
    }
  })
}
