// Helpers for tests that run the real server on a simulated network, disk and clock. Each scene
// begins on 1 March 2027, just after 09:00 UTC.
import json
import time
import server/scenarios { Reply, TestClient, anonymous, as_user }
import ./book { Chapter }
import ./main
import ./views { View }

pub fn with_server(scene: fn()) {
  scenarios.run(main.main, settings: ["ADMIN_NAME=boss", "ADMIN_PASSWORD=boss password"], scene)
}

// Earlier versions saved these. In both, Ann wrote book 1 and Bo book 2, and Ada's 100,000 kobo for
// October 2026 went to them as 75,000 and 25,000. In the first, that month is closed. In the second
// it's open, and Cy is a member too.
pub const before_payouts = embed "../test/before_payouts/"
pub const before_corrections = embed "../test/before_corrections/"

// The same, with October closed. Boss recorded that fee under the key "k", corrected it to 40,000,
// and reset Ann's password under "r". Ada has a fee of 5,000 for 9999-12, and Cy of 0 for 1926-11.
pub const before_holds = embed "../test/before_holds/"

// Real password hashes don't work in a scene, so this adds a new admin, "clerk", above boss.
pub fn with_old_data(saved: [(Str, [u8])], scene: fn()) {
  paths = saved.map(((name, _)) => "data/{name}")
  scenarios.run(
    main.main,
    settings: ["ADMIN_NAME=clerk", "ADMIN_PASSWORD=clerk password", "ADMIN_ROLE=3"],
    files: List.filled_by(saved.size, i => (paths[i][..], saved[i].1)),
    scene,
  )
}

pub data Person { id: Text, client: TestClient }

fn enter(path: Str, name: Str) -> Person {
  reply = anonymous().post(path, "name={name}&password={name}+password", :form)
  Person { id: reply.text_at("id"), client: as_user(name).with_login(reply) }
}

pub fn sign_up(name: Str) -> Person { enter("/join", name) }
pub fn log_in(name: Str) -> Person { enter("/login", name) }
pub fn admin() -> TestClient { log_in("boss").client }

pub fn sign_up_as_finance(name: Str) -> Person {
  person = sign_up(name)
  expect put_role(admin(), person.id, "finance").status() == 204
  person
}

pub fn with_key(client: TestClient, key: Str) -> TestClient {
  client.with_header("idempotency-key", key)
}

// Returns a reply's status, with its code if it's a refusal, as in "204" or "409 key_reused".
pub fn outcome(reply: Reply) -> Text {
  if reply.status() < 400 {
    "{reply.status()}"
  } else {
    "{reply.status()} {reply.text_at("error")}"
  }
}

pub fn put_role(staff: TestClient, id: Str, role: Str) -> Reply {
  staff.put("/members/{id}/role", json.object().put("role", role).finish())
}

pub fn post_password(client: TestClient, current: Str, new: Str) -> Reply {
  body = json.object().put("old_password", current).put("new_password", new)
  client.post("/password", body.finish())
}

pub fn put_password(staff: TestClient, id: Str, password: Str) -> Reply {
  staff.put("/members/{id}/password", json.object().put("password", password).finish())
}

// Signs in as a member of the old data, whose ids are fixed.
fn old_member(name: Str, id: Str) -> Person {
  expect put_password(log_in("clerk").client, id, "{name} password").status() == 204
  log_in(name)
}

pub fn member_before_corrections(name: Str) -> Person {
  old_member(name, match name {
    "ann" => "m06648fec5d6eb2970c2c32036273b34a"
    "bo" => "m06648fec5dba5180bcea671bd6cbd0ac"
    "cy" => "m06648fec5df62815d4752e9ade7d342d"
    "ada" => "m06648fec5e31fb9ab8e9c6116cf9bfe1"
    else => panic("no test needs them")
  })
}

pub fn member_before_holds(name: Str) -> Person {
  old_member(name, match name {
    "boss" => "m066492aee2e888d0a14f4a051e5f4cd1"
    "ann" => "m066492aee341e87af37a595ef17570ba"
    "cy" => "m066492aee394ae5b663f22e69e76bdbf"
    "ada" => "m066492aee3c03f6e2843804cf91f9293"
    else => panic("no test needs them")
  })
}

// Signs up, and changes the password to itself. That shows `POST /password` to the tests that find
// routes by themselves, which can't guess an old password.
pub fn sign_up_and_renew(name: Str) -> Person {
  (person, password) = (sign_up(name), "{name} password")
  renewed = post_password(person.client, password, password)
  Person { id: person.id, client: as_user(name).with_login(renewed) }
}

pub fn add_book(staff: TestClient, id: Int, author: Person, chapter_words: [Int]) -> Reply {
  chapters = chapter_words.map(words => Chapter { title: "A chapter", words })
  body = json.object().put("author", author.id).put("title", "Book {id}").put("chapters", chapters)
  staff.put("/books/{id}", body.finish())
}

pub fn put_author(staff: TestClient, id: Int, author: Str) -> Reply {
  staff.put("/books/{id}/author", json.object().put("author", author).finish())
}

pub fn put_fee(staff: TestClient, reader: Str, month: Str, kobo: Int) -> Reply {
  body = json.object().put("distributable_kobo", kobo)
  staff.put("/readers/{reader}/fees/{month}", body.finish())
}

pub fn set_fee(staff: TestClient, reader: Person, month: Str, kobo: Int) {
  expect put_fee(staff, reader.id, month, kobo).status() == 204
}

// A view at the start of a month such as "2027-01", which was just slow enough to count.
pub fn viewed(book: Int, from: Int, to: Int, month: Str) -> View {
  shown_at = time.parse("{month}-01T00:00:00+01:00") else panic("that's a month")
  View { book, from, to, shown_at, shown_ms: max(1_000, 100 * (to - from)) }
}

pub fn report(reader: Person, views: [View]) -> Reply {
  reader.client.post("/reports", json.object().put("views", views).finish())
}

pub fn close(staff: TestClient, month: Str) -> Reply { staff.post("/months/{month}/close", "") }

pub fn put_advance(staff: TestClient, number: Int, author: Str, kobo: Int) -> Reply {
  staff.put("/advances/{number}", json.object().put("author", author).put("kobo", kobo).finish())
}

pub fn put_run(staff: TestClient, number: Int, minimum: Int, tax_rate: Int) -> Reply {
  body = json.object().put("minimum_kobo", minimum).put("tax_basis_points", tax_rate)
  staff.put("/payouts/{number}", body.finish())
}

pub fn put_status(staff: TestClient, number: Int, author: Person, status: Str) -> Reply {
  staff.put("/payouts/{number}/authors/{author.id}", json.object().put("status", status).finish())
}
