// The scene that tests of payouts and corrections start from, and helpers that read its answers.
import json
import server/scenarios { Reply, TestClient }
import ./scenes {
  Person, add_book, admin, close, put_author, put_run, report, set_fee, sign_up, viewed,
}

pub data Shop { boss: TestClient, ann: Person, bo: Person, cy: Person, ada: Person }

// Book 1 is Ann's and book 2 is Bo's, and Ada reads this many words of each in October 2026. By
// default her fee gives Ann 75,000 kobo and Bo 25,000. Cy has no book, and no month is closed.
pub fn open_shop(fee: Int = 100_000, words: (Int, Int) = (750, 250)) -> Shop {
  (boss, ann, bo, cy, ada) = (admin(), sign_up("ann"), sign_up("bo"), sign_up("cy"), sign_up("ada"))
  expect ann.id < bo.id < cy.id  // Odd kobo go in this order.
  _ = (add_book(boss, 1, ann, [1_000]), add_book(boss, 2, bo, [1_000]))
  set_fee(boss, ada, "2026-10", fee)
  _ = report(ada, [viewed(1, 0, words.0, "2026-10"), viewed(2, 0, words.1, "2026-10")])
  Shop { boss, ann, bo, cy, ada }
}

pub fn Shop.close(self, month: Str) { expect close(@boss, month).status() == 204 }

pub fn Shop.correct(self, id: Int, author: Person) {
  expect put_author(@boss, id, author.id).status() == 204
}

pub fn lines_of(author: Person, month: Str) -> Text {
  author.client.get("/author/months/{month}").json_at("lines")
}

// Returns an author's balance and what's held of it. Their account and finance's list agree.
pub fn Shop.held(self, author: Person) -> (Int, Int) {
  (own, list) = (author.client.get("/author/account"), @boss.get("/balances"))
  expect @boss.get("/authors/{author.id}/account").body == own.body
  listed = Map.of_pairs(List.filled_by(list.int_at("authors.size"), i => {
    amounts = (list.int_at("authors.{i}.balance_kobo"), list.int_at("authors.{i}.held_kobo"))
    (list.text_at("authors.{i}.author"), amounts)
  }))

  shown = (own.int_at("balance_kobo"), own.int_at("held_kobo"))
  expect shown == (listed.get(author.id) else (0, 0))
  shown
}

pub type Amounts = (Int, Int, Int)  // gross, tax and net

// `at` is empty, or a path that ends in a dot.
pub fn amounts(reply: Reply, at: Str) -> Amounts {
  (reply.int_at("{at}gross_kobo"), reply.int_at("{at}tax_kobo"), reply.int_at("{at}net_kobo"))
}

// Returns a run's payments, by name.
pub fn payments(run: Reply) -> List<(Text, Amounts)> {
  lines = List.filled_by(run.int_at("payments.size"), i => "payments.{i}.")
  expect lines.map(at => run.text_at("{at}author")).is_sorted()
  lines.map(at => (run.text_at("{at}name"), amounts(run, at))).sorted()
}

// Makes a new run, and returns its payments.
pub fn pay(staff: TestClient, number: Int, minimum: Int, tax_rate: Int) -> List<(Text, Amounts)> {
  run = put_run(staff, number, minimum, tax_rate)
  expect run.status() == 201 and staff.get("/payouts/{number}").body == run.body
  payments(run)
}

// Makes a new run with no tax, and returns each payment's name and gross.
pub fn Shop.pay(self, number: Int, minimum: Int = 1) -> List<(Text, Int)> {
  pay(@boss, number, minimum, 0).map(((name, (gross, _, _))) => (name, gross))
}

// An adjustment to October, as `lines_of` shows it.
pub fn october_adjustment(book: Int, words: Int, kobo: Int) -> Text {
  json.object()
    .put("book", book)
    .put("chapter", 1)
    .put("month", "2026-10")
    .put("kind", "adjustment")
    .put("words", words)
    .put("kobo", kobo)
    .finish()
}
