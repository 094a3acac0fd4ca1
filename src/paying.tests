import json
import server/scenarios { Reply, TestClient }
import ./scenes {
  Person, add_book, admin, close, log_in, put_advance, report, set_fee, sign_up, viewed,
  with_server,
}

data Shop { boss: TestClient, ann: Person, bo: Person, ada: Person }

// Ada's fee for October gives Ann 75,000 kobo and Bo 25,000. No month is closed.
fn open_shop() -> Shop {
  (boss, ann, bo, ada) = (admin(), sign_up("ann"), sign_up("bo"), sign_up("ada"))
  _ = (add_book(boss, 1, ann, [1_000]), add_book(boss, 2, bo, [1_000]))
  set_fee(boss, ada, "2026-10", 100_000)
  _ = report(ada, [viewed(1, 0, 750, "2026-10"), viewed(2, 0, 250, "2026-10")])
  Shop { boss, ann, bo, ada }
}

fn Shop.close(self, month: Str) { expect close(@boss, month).status() == 204 }

fn Shop.appoint(self, person: Person) {
  expect @boss.put("/members/{person.id}/role", `{"role":"finance"}`).status() == 204
}

fn refusal(reply: Reply) -> (Int, Text) { (reply.status(), reply.text_at("error")) }

// Returns the balances that finance is shown, by name.
fn balances(staff: TestClient) -> List<(Text, Int)> {
  list = staff.get("/balances")
  lines = List.filled_by(list.int_at("authors.size"), i => "authors.{i}")
  expect lines.map(at => list.text_at("{at}.author")).is_sorted()
  lines.map(at => (list.text_at("{at}.name"), list.int_at("{at}.balance_kobo"))).sorted()
}

fn owed_and_recoverable(staff: TestClient) -> (Int, Int) {
  list = staff.get("/balances")
  (list.int_at("owed_kobo"), list.int_at("recoverable_kobo"))
}

test "a balance is closed earnings less the advances that aren't cancelled" with scenarios {
  with_server(() => {
    shop = open_shop()
    Shop { boss, ann, bo, ada } = shop
    expect boss.get("/balances").body == `{"owed_kobo":0,"recoverable_kobo":0,"authors":[]}`
    shop.close("2026-10")
    expect balances(boss) == [("ann", 75_000), ("bo", 25_000)]

    // Ada has written nothing.
    for (number, person, kobo) in [(1, ann, 5_000), (2, bo, 25_000), (3, ada, 9)] {
      expect put_advance(boss, number, person.id, kobo).status() == 201
    }

    expect balances(boss) == [("ada", -9), ("ann", 70_000)]
    expect owed_and_recoverable(boss) == (70_000, 9)
    for _ in 0..2 {
      expect boss.post("/advances/2/cancel", "").status() == 204
      expect balances(boss) == [("ada", -9), ("ann", 70_000), ("bo", 25_000)]
    }
  })
}

test "an advance needs a free number, a member and an amount in range" with scenarios {
  with_server(() => {
    Shop { boss, ann, bo, .. } = open_shop()
    for kobo in [0, -1, 100_000_000_001] {
      expect put_advance(boss, 1, ann.id, kobo).status() == 400
    }

    expect put_advance(boss, 1, "nobody", 1).status() == 400
    for number in [0, 1_000_000_000] { expect put_advance(boss, number, ann.id, 1).status() == 404 }
    expect balances(boss).is_empty()

    (number, kobo) = (999_999_999, 100_000_000_000)
    saved = json.object()
      .put("number", number)
      .put("author", ann.id)
      .put("kobo", kobo)
      .put("cancelled", false)
      .finish()
    for status in [201, 200] {
      reply = put_advance(boss, number, ann.id, kobo)
      expect reply.status() == status and reply.body == saved
    }

    expect refusal(put_advance(boss, number, bo.id, kobo)) == (409, "advance_exists")
    expect balances(boss) == [("ann", -kobo)]
  })
}

test "nobody records or cancels their own advance, not even an admin" with scenarios {
  (name, colleague) = each(("ann", "boss"), ("boss", "ann"))
  with_server(() => {
    shop = open_shop()
    shop.appoint(shop.ann)
    (own, other) = (log_in(name), log_in(colleague))
    expect refusal(put_advance(own.client, 1, own.id, 5)) == (403, "own_payment")
    expect put_advance(other.client, 1, own.id, 5).status() == 201
    expect refusal(put_advance(own.client, 1, own.id, 5)) == (403, "own_payment")
    expect refusal(own.client.post("/advances/1/cancel", "")) == (403, "own_payment")
    expect owed_and_recoverable(shop.boss) == (0, 5)
  })
}
