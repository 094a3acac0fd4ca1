import json
import tasks
import server/scenarios { Reply, TestClient, kill, start }
import ./scenes {
  Person, add_book, before_payouts, close, log_in, outcome, put_advance, put_author, put_role,
  put_run, put_status, report, set_fee, viewed, with_key, with_old_data, with_server,
}
import ./shop { Shop, amounts, open_shop, pay, payments }

// Returns the balances that finance is shown, by name.
fn balances(staff: TestClient) -> List<(Text, Int)> {
  list = staff.get("/balances")
  lines = List.filled_by(list.int_at("authors.size"), i => "authors.{i}")
  expect lines.map(at => list.text_at("{at}.author")).is_sorted()
  lines.map(at => (list.text_at("{at}.name"), list.int_at("{at}.balance_kobo"))).sorted()
}

fn owed_and_recoverable(staff: TestClient) -> (Int, Int) {
  list = staff.get("/balances")
  (list.int_at("owed_kobo"), list.int_at("recoverable_kobo"))
}

// Returns what's earned, advanced, paid and pending, and the balance. Finance sees the same.
fn Shop.account(self, author: Person) -> List<Int> {
  own = author.client.get("/author/account")
  expect @boss.get("/authors/{author.id}/account").body == own.body
  ["earned", "advanced", "paid", "pending", "balance"].map(name => own.int_at("{name}_kobo"))
}

test "a balance is closed earnings less the advances that aren't cancelled" with scenarios {
  with_server(() => {
    shop = open_shop()
    Shop { boss, ann, bo, ada, .. } = shop
    expect boss.get("/balances").body == `{"owed_kobo":0,"recoverable_kobo":0,"authors":[]}`
    shop.close("2026-10")
    expect balances(boss) == [("ann", 75_000), ("bo", 25_000)]

    // Ada has written nothing.
    for (number, person, kobo) in [(1, ann, 5_000), (2, bo, 25_000), (3, ada, 9)] {
      expect put_advance(boss, number, person.id, kobo).status() == 201
    }

    expect balances(boss) == [("ada", -9), ("ann", 70_000)]
    expect owed_and_recoverable(boss) == (70_000, 9)
    for _ in 0..2 {
      expect boss.post("/advances/2/cancel", "").status() == 204
      expect balances(boss) == [("ada", -9), ("ann", 70_000), ("bo", 25_000)]
    }
  })
}

test "an advance needs a free number, a member and an amount in range" with scenarios {
  with_server(() => {
    Shop { boss, ann, bo, .. } = open_shop()
    for kobo in [0, -1, 100_000_000_001] {
      expect put_advance(boss, 1, ann.id, kobo).status() == 400
    }

    expect put_advance(boss, 1, "nobody", 1).status() == 400
    for number in [0, 1_000_000_000] { expect put_advance(boss, number, ann.id, 1).status() == 404 }
    expect balances(boss).is_empty()

    (number, kobo) = (999_999_999, 100_000_000_000)
    saved = json.object()
      .put("number", number)
      .put("author", ann.id)
      .put("kobo", kobo)
      .put("cancelled", false)
      .finish()
    for status in [201, 200] {
      reply = put_advance(boss, number, ann.id, kobo)
      expect reply.status() == status and reply.body == saved
    }

    expect outcome(put_advance(boss, number, bo.id, kobo)) == "409 advance_exists"
    expect balances(boss) == [("ann", -kobo)]
  })
}

test "nobody records or cancels their own advance, not even an admin" with scenarios {
  (name, colleague) = each(("ann", "boss"), ("boss", "ann"))
  with_server(() => {
    shop = open_shop()
    expect put_role(shop.boss, shop.ann.id, "finance").status() == 204
    (own, other) = (log_in(name), log_in(colleague))
    expect outcome(put_advance(own.client, 1, own.id, 5)) == "403 own_payment"
    expect put_advance(other.client, 1, own.id, 5).status() == 201
    expect outcome(put_advance(own.client, 1, own.id, 5)) == "403 own_payment"
    expect outcome(own.client.post("/advances/1/cancel", "")) == "403 own_payment"
    expect owed_and_recoverable(shop.boss) == (0, 5)
  })
}

test "a run pays those who have the minimum, once, and carries the rest forward" with scenarios {
  with_server(() => {
    shop = open_shop()
    Shop { boss, ann, ada, .. } = shop
    expect shop.account(ann) == [0, 0, 0, 0, 0]
    expect outcome(put_run(boss, 1, 1, 0)) == "409 nothing_closed"
    shop.close("2026-10")
    expect pay(boss, 1, 30_000, 333) == [("ann", (75_000, 2_497, 72_503))]
    expect boss.get("/payouts/1").body
      == `{"number":1,"minimum_kobo":30000,"tax_basis_points":333,"through":"2026-10",`
        + `"gross_kobo":75000,"tax_kobo":2497,"net_kobo":72503,"payments":[{"author":"`
        + ann.id
        + `","name":"ann","gross_kobo":75000,"tax_kobo":2497,"net_kobo":72503,"status":"pending"}]}`
    expect shop.account(ann) == [75_000, 0, 0, 75_000, 0]
    expect balances(boss) == [("bo", 25_000)]

    set_fee(boss, ada, "2026-11", 5_000)
    _ = report(ada, [viewed(2, 250, 500, "2026-11")])
    expect pay(boss, 2, 30_000, 500).is_empty()
    shop.close("2026-11")
    again = put_run(boss, 2, 30_000, 500)
    expect again.status() == 200 and payments(again).is_empty()
    expect again.text_at("through") == "2026-10"
    expect pay(boss, 3, 30_000, 500) == [("bo", (30_000, 1_500, 28_500))]
    expect outcome(put_run(boss, 3, 1, 500)) == "409 payout_exists"
    expect outcome(put_run(boss, 3, 30_000, 501)) == "409 payout_exists"
  })
}

test "a run's number and settings have to be in range" with scenarios {
  with_server(() => {
    shop = open_shop()
    shop.close("2026-10")
    for (minimum, tax_rate) in [(0, 0), (1_000_000_001, 0), (1, -1), (1, 10_001)] {
      expect put_run(shop.boss, 1, minimum, tax_rate).status() == 400
    }

    expect shop.boss.put("/payouts/1", `{"minimum_kobo":1}`).status() == 400
    for number in [0, 1_000_000_000] { expect put_run(shop.boss, number, 1, 0).status() == 404 }
    expect shop.boss.get("/payouts/1").status() == 404
    expect pay(shop.boss, 999_999_999, 1_000_000_000, 0).is_empty()
    expect pay(shop.boss, 1, 25_001, 10_000) == [("ann", (75_000, 75_000, 0))]
  })
}

test "of two runs at the same moment, one pays everything and the other nothing" with scenarios {
  with_server(() => {
    shop = open_shop()
    shop.close("2026-10")
    expect put_role(shop.boss, shop.ada.id, "finance").status() == 204
    staff = [shop.boss, shop.ada.client]
    runs = simulate(only: [], () => tasks.map_index(2, i => put_run(staff[i], i + 1, 1, 0)))
    expect runs.all(run => run.status() == 201)
    expect runs.map(run => payments(run)).sorted()
      == [[], [("ann", (75_000, 0, 75_000)), ("bo", (25_000, 0, 25_000))]]
  })
}

test "months that were closed before payouts existed count, less what was paid by hand"
    with scenarios {
  with_old_data(before_payouts, () => {
    clerk = log_in("clerk").client
    expect balances(clerk) == [("ann", 75_000), ("bo", 25_000)]
    list = clerk.get("/balances")
    ann = if list.text_at("authors.0.name") == "ann" { 0 } else { 1 }
    expect put_advance(clerk, 1, list.text_at("authors.{ann}.author"), 75_000).status() == 201
    expect pay(clerk, 1, 1, 0) == [("bo", (25_000, 0, 25_000))]
  })
}

test "a payment that fails, even after it was paid, goes back to the balance once" with scenarios {
  with_server(() => {
    shop = open_shop()
    Shop { boss, ann, .. } = shop
    shop.close("2026-10")
    expect amounts(put_run(boss, 1, 1, 500), "") == (100_000, 5_000, 95_000)
    for status in ["paid", "paid", "failed"] {
      expect balances(boss).is_empty()
      expect put_status(boss, 1, ann, status).status() == 204
    }

    expect balances(boss) == [("ann", 75_000)]
    expect outcome(put_status(boss, 1, ann, "paid")) == "409 already_failed"

    // Repeating the run shows the failure, and doesn't pay it again.
    again = put_run(boss, 1, 1, 500)
    expect again.status() == 200 and again.contains(`"net_kobo":71250,"status":"failed"`)
    expect pay(boss, 2, 1, 1_000) == [("ann", (75_000, 7_500, 67_500))]
    expect put_status(boss, 1, ann, "failed").status() == 204
    expect balances(boss).is_empty()

    kill()
    start([])
    expect shop.account(ann) == [75_000, 0, 0, 75_000, 0]
    expect ann.client.get("/author/account").json_at("payments")
      == `[{"number":1,"through":"2026-10","gross_kobo":75000,"tax_kobo":3750,"net_kobo":71250,`
        + `"status":"failed"},`
        + `{"number":2,"through":"2026-10","gross_kobo":75000,"tax_kobo":7500,"net_kobo":67500,`
        + `"status":"pending"}]`
    expect amounts(boss.get("/payouts/1"), "") == (100_000, 5_000, 95_000)
  })
}

test "staff may make a run that pays themselves, but not set their own status" with scenarios {
  with_server(() => {
    shop = open_shop()
    Shop { boss, ann, bo, ada, .. } = shop
    shop.close("2026-10")
    expect put_role(shop.boss, ann.id, "finance").status() == 204
    expect pay(ann.client, 1, 1, 0).size == 2
    expect put_status(ann.client, 1, bo, "paid").status() == 204
    run = boss.get("/payouts/1")
    for status in ["failed", "paid"] {
      expect outcome(put_status(ann.client, 1, ann, status)) == "403 own_payment"
    }

    expect outcome(put_advance(ann.client, 1, ann.id, 1)) == "403 own_payment"
    expect bo.client.get("/payouts/1").status() == 403
    expect put_run(bo.client, 1, 1, 0).status() == 403
    expect bo.client.get("/balances").status() == 403
    expect bo.client.get("/authors/{ann.id}/account").status() == 403
    expect bo.client.get("/author/account").body
      == `{"earned_kobo":25000,"advanced_kobo":0,"paid_kobo":25000,"pending_kobo":0,`
        + `"balance_kobo":0,"held_kobo":0,"months":[{"month":"2026-10","total_kobo":25000}],`
        + `"advances":[],"payments":[{"number":1,"through":"2026-10","gross_kobo":25000,`
        + `"tax_kobo":0,"net_kobo":25000,"status":"paid"}]}`
    expect ada.client.get("/author/account").body
      == `{"earned_kobo":0,"advanced_kobo":0,"paid_kobo":0,"pending_kobo":0,"balance_kobo":0,`
        + `"held_kobo":0,"months":[],"advances":[],"payments":[]}`

    expect boss.get("/payouts/9").status() == 404
    expect put_status(boss, 9, ann, "paid").status() == 404
    expect put_status(boss, 1, ada, "paid").status() == 404
    expect put_status(boss, 1, log_in("boss"), "paid").status() == 404
    expect boss.post("/advances/9/cancel", "").status() == 404
    expect boss.get("/authors/nobody/account").status() == 404
    expect put_status(boss, 1, bo, "pending").status() == 400
    expect boss.get("/payouts/1").body == run.body and balances(boss).is_empty()
  })
}

test "an admin who is an author can't set their own status either" with scenarios {
  with_server(() => {
    shop = open_shop()
    boss = log_in("boss")
    _ = add_book(shop.boss, 3, boss, [1_000])
    _ = report(shop.ada, [viewed(3, 0, 1_000, "2026-10")])
    shop.close("2026-10")
    expect pay(shop.boss, 1, 50_000, 0) == [("boss", (50_000, 0, 50_000))]
    expect outcome(put_status(shop.boss, 1, boss, "failed")) == "403 own_payment"
  })
}

test "an adjustment counts once it's closed, and is recovered from later earnings" with scenarios {
  with_server(() => {
    shop = open_shop()
    Shop { boss, ann, bo, ada, .. } = shop
    shop.close("2026-10")
    expect pay(boss, 1, 1, 0) == [("ann", (75_000, 0, 75_000)), ("bo", (25_000, 0, 25_000))]
    for author in [ann, bo] { expect put_status(boss, 1, author, "paid").status() == 204 }
    finished = [
      (boss, "/payouts/1"),
      (boss, "/months/2026-10"),
      (ann.client, "/author/months/2026-10"),
      (bo.client, "/author/months/2026-10"),
    ]
    as_they_were = finished.map(((client, path)) => client.get(path).body)

    _ = report(ada, [viewed(2, 250, 750, "2026-10")])
    expect balances(boss).is_empty()
    shop.close("2026-11")
    expect balances(boss) == [("ann", -25_000), ("bo", 25_000)]
    expect owed_and_recoverable(boss) == (25_000, 25_000)
    expect pay(boss, 2, 1, 0) == [("bo", (25_000, 0, 25_000))]

    set_fee(boss, ada, "2026-12", 40_000)
    _ = report(ada, [viewed(1, 750, 1_000, "2026-12")])
    shop.close("2026-12")
    expect pay(boss, 3, 1, 0) == [("ann", (15_000, 0, 15_000))]
    expect ann.client.get("/author/account").json_at("months")
      == `[{"month":"2026-10","total_kobo":75000},{"month":"2026-11","total_kobo":-25000},`
        + `{"month":"2026-12","total_kobo":40000}]`
    expect shop.account(ann) == [90_000, 0, 75_000, 15_000, 0]
    expect finished.map(((client, path)) => client.get(path).body) == as_they_were
  })
}

test "advances come off a run, and a cancelled one stays cancelled and listed" with scenarios {
  with_server(() => {
    shop = open_shop()
    Shop { boss, ann, bo, .. } = shop
    for status in [201, 200] {
      expect put_advance(boss, 1, ann.id, 60_000).status() == status
    }

    expect outcome(put_advance(boss, 1, ann.id, 61_000)) == "409 advance_exists"
    expect put_advance(boss, 2, bo.id, 40_000).status() == 201
    expect owed_and_recoverable(boss) == (0, 100_000)
    shop.close("2026-10")
    expect pay(boss, 1, 1, 500) == [("ann", (15_000, 750, 14_250))]
    expect shop.account(bo) == [25_000, 40_000, 0, 0, -15_000]

    expect boss.post("/advances/2/cancel", "").status() == 204
    again = put_advance(boss, 2, bo.id, 40_000)
    expect again.status() == 200 and again.json_at("cancelled") == "true"
    expect shop.account(bo) == [25_000, 0, 0, 0, 25_000]
    expect bo.client.get("/author/account").json_at("advances") == "[{again.body}]"
  })
}

test "a month in which an author's total is 0 isn't on their account" with scenarios {
  with_server(() => {
    shop = open_shop()
    shop.close("2026-10")

    // In November, Ann earns just what a late report takes back from her October.
    set_fee(shop.boss, shop.ada, "2026-11", 25_000)
    _ = report(shop.ada, [viewed(2, 250, 750, "2026-10"), viewed(1, 750, 800, "2026-11")])
    shop.close("2026-11")
    expect shop.ann.client.get("/author/months/2026-11").int_at("lines.size") == 2
    expect shop.ann.client.get("/author/account").int_at("months.size") == 1
  })
}

test "runs overlap with a failure, an advance, a close and a repeat" with scenarios {
  set_time_limit(120s)
  with_server(() => {
    shop = open_shop()
    Shop { boss, ann, bo, ada, .. } = shop
    shop.close("2026-10")
    _ = pay(boss, 1, 30_000, 0)
    set_fee(boss, ada, "2026-11", 8_000)
    _ = report(ada, [viewed(1, 750, 800, "2026-11")])
    statuses = simulate(only: [], () => tasks.map_index(6, i => match i {
      0 | 1 => put_run(boss, 2, 1, 0).status()
      2 => put_run(boss, 3, 1, 0).status()
      3 => put_status(boss, 1, ann, "failed").status()
      4 => put_advance(boss, 1, ann.id, 3_000).status()
      else => close(boss, "2026-11").status()
    }))

    expect statuses.sorted() == [200, 201, 201, 201, 204, 204]
    _ = pay(boss, 4, 1, 0)
    expect shop.account(bo) == [25_000, 0, 0, 25_000, 0]

    // Ann is only overpaid if the advance was recorded after a run had paid her all she earned.
    account = shop.account(ann)
    expect account == [83_000, 3_000, 0, 80_000, 0] or account == [83_000, 3_000, 0, 83_000, -3_000]
  })
}

// Each run has a different fault: a crash, a power loss, a full disk or a failed sync.
test "whatever fails, an acknowledged payout is kept and a retry doesn't pay twice" with scenarios {
  set_time_limit(120s)
  with_server(() => {
    shop = open_shop()
    Shop { boss, ann, bo, .. } = shop
    expect put_advance(boss, 1, bo.id, 5_000).status() == 201
    replies = simulate(() => [
      close(boss, "2026-10"),
      put_run(boss, 1, 1, 0),
      put_status(boss, 1, ann, "failed"),
    ])

    // Only what wasn't acknowledged is sent again.
    if replies[0].end is not :status(204) { _ = close(boss, "2026-10") }
    if replies[1].end is not :status(201) { _ = put_run(boss, 1, 1, 0) }
    if replies[2].end is not :status(204) { _ = put_status(boss, 1, ann, "failed") }
    expect payments(boss.get("/payouts/1"))
      == [("ann", (75_000, 0, 75_000)), ("bo", (20_000, 0, 20_000))]
    expect pay(boss, 2, 1, 0) == [("ann", (75_000, 0, 75_000))]
    expect shop.account(ann) == [75_000, 0, 0, 75_000, 0]
    expect shop.account(bo) == [25_000, 5_000, 0, 20_000, 0]
  })
}

test "a run that's repeated under its key gets its first answer, and pays nothing" with scenarios {
  with_server(() => {
    shop = open_shop()
    shop.close("2026-10")
    keyed = with_key(shop.boss, "run-1")
    first = put_run(keyed, 1, 1, 0)
    expect put_status(shop.boss, 1, shop.ann, "failed").status() == 204
    again = put_run(keyed, 1, 1, 0)
    expect again.status() == 201 and again.body == first.body
    expect put_run(keyed, 2, 1, 0).status() == 409
    expect balances(shop.boss) == [("ann", 75_000)]
  })
}

test "a run holds what a corrected book is taking back, until it's settled" with scenarios {
  with_server(() => {
    shop = open_shop()
    Shop { boss, ann, bo, cy, .. } = shop
    shop.close("2026-10")
    shop.correct(1, cy)
    expect pay(boss, 1, 1, 0) == [("bo", (25_000, 0, 25_000))]
    expect shop.held(ann) == (75_000, 75_000) and shop.held(bo) == (0, 0)

    if each(true, false) {
      shop.close("2026-11")
      expect shop.held(ann) == (0, 0)
      expect pay(boss, 2, 1, 0) == [("cy", (75_000, 0, 75_000))]
    } else {
      shop.correct(1, ann)
      expect pay(boss, 2, 1, 0) == [("ann", (75_000, 0, 75_000))]
    }
  })
}

test "what's held still counts as owed" with scenarios {
  with_server(() => {
    shop = open_shop()
    shop.close("2026-10")
    shop.correct(1, shop.cy)
    expect shop.held(shop.ann) == (75_000, 75_000) and shop.held(shop.bo) == (25_000, 0)
    expect owed_and_recoverable(shop.boss) == (100_000, 0)
  })
}

test "a run holds what a refund is taking back, and its minimum is for the rest" with scenarios {
  with_server(() => {
    shop = open_shop()
    Shop { boss, ann, bo, ada, .. } = shop
    shop.close("2026-10")
    set_fee(boss, ada, "2026-10", 0)
    expect pay(boss, 1, 1, 0).is_empty()

    set_fee(boss, ada, "2026-10", 40_000)
    for _ in 0..2 {
      expect shop.held(ann) == (75_000, 45_000) and shop.held(bo) == (25_000, 15_000)
      kill()
      start([])
    }

    expect pay(boss, 2, 20_000, 500) == [("ann", (30_000, 1_500, 28_500))]
    expect shop.held(ann) == (45_000, 45_000)
    expect pay(boss, 3, 1, 0) == [("bo", (10_000, 0, 10_000))]
    shop.close("2026-11")
    expect balances(boss).is_empty()
  })
}

test "a run holds what late reading is taking back, despite open royalties" with scenarios {
  with_server(() => {
    shop = open_shop()
    Shop { boss, ann, bo, ada, .. } = shop
    shop.close("2026-10")
    set_fee(boss, ada, "2026-11", 40_000)
    _ = report(ada, [viewed(2, 250, 750, "2026-10"), viewed(1, 750, 1_000, "2026-11")])
    expect shop.held(ann) == (75_000, 25_000) and shop.held(bo) == (25_000, 0)
    expect pay(boss, 1, 1, 0) == [("ann", (50_000, 0, 50_000)), ("bo", (25_000, 0, 25_000))]
    shop.close("2026-11")
    expect pay(boss, 2, 1, 0) == [("ann", (40_000, 0, 40_000)), ("bo", (25_000, 0, 25_000))]
  })
}

test "no more is held than the balance, and nothing of one that's 0 or less" with scenarios {
  with_server(() => {
    shop = open_shop()
    Shop { boss, ann, .. } = shop
    shop.close("2026-10")
    expect pay(boss, 1, 1, 0) == [("ann", (75_000, 0, 75_000)), ("bo", (25_000, 0, 25_000))]
    shop.correct(1, shop.cy)
    expect shop.held(ann) == (0, 0)

    expect put_status(boss, 1, ann, "failed").status() == 204
    expect shop.held(ann) == (75_000, 75_000)
    expect pay(boss, 2, 1, 0).is_empty()
    for (number, kobo, left) in [(1, 60_000, (15_000, 15_000)), (2, 20_000, (-5_000, 0))] {
      expect put_advance(boss, number, ann.id, kobo).status() == 201
      expect shop.held(ann) == left
    }
  })
}

test "a run overlaps with a refund and a corrected author, and nothing is lost" with scenarios {
  set_time_limit(120s)
  with_server(() => {
    shop = open_shop()
    Shop { boss, ann, bo, cy, ada } = shop
    shop.close("2026-10")
    simulate(only: [], () => _ = tasks.map_index(3, i => match i {
      0 => expect put_run(boss, 1, 1, 0).status() == 201
      1 => expect put_author(boss, 1, cy.id).status() == 204
      else => set_fee(boss, ada, "2026-10", 40_000)
    }))

    // The run came before both, after one of them, or after both.
    paid = payments(boss.get("/payouts/1")).map(((_, amounts)) => amounts.0)
    expect paid is [75_000, 25_000] | [30_000, 10_000] | [25_000] | [10_000]
    expect pay(boss, 2, 1, 0).is_empty()

    shop.correct(1, ann)
    set_fee(boss, ada, "2026-10", 100_000)
    _ = pay(boss, 3, 1, 0)
    expect shop.account(ann) == [75_000, 0, 0, 75_000, 0]
    expect shop.account(bo) == [25_000, 0, 0, 25_000, 0]
  })
}

test "cancelling an advance frees only what a refund isn't taking back" with scenarios {
  with_server(() => {
    shop = open_shop()
    Shop { boss, ann, ada, .. } = shop
    shop.close("2026-10")
    expect put_advance(boss, 1, ann.id, 60_000).status() == 201
    set_fee(boss, ada, "2026-10", 40_000)
    expect shop.held(ann) == (15_000, 15_000)
    expect shop.pay(1, minimum: 15_000).is_empty()

    expect boss.post("/advances/1/cancel", "").status() == 204
    expect shop.held(ann) == (75_000, 45_000)
    expect shop.pay(2, minimum: 30_001).is_empty()
    expect shop.pay(3, minimum: 30_000) == [("ann", 30_000)]
  })
}

test "an author earns from their own fee, and a blank month closes with a later one"
    with scenarios {
  with_server(() => {
    shop = open_shop()
    Shop { boss, ann, .. } = shop
    shop.close("2026-10")
    set_fee(boss, ann, "2026-12", 9_000)
    _ = report(ann, [viewed(1, 0, 200, "2026-12"), viewed(2, 0, 100, "2026-12")])
    shop.close("2026-12")
    expect boss.get("/months/2026-11").body
      == `{"month":"2026-11","closed":true,`
        + `"this_month":{"distributable_kobo":0,"earned_kobo":0,"unallocated_kobo":0},`
        + `"adjustments":[],"authors":[]}`

    expect shop.pay(1) == [("ann", 81_000), ("bo", 28_000)]
    expect boss.get("/payouts/1").text_at("through") == "2026-12"
    expect ann.client.get("/author/account").json_at("months")
      == `[{"month":"2026-10","total_kobo":75000},{"month":"2026-12","total_kobo":6000}]`
    reach = ann.client.get("/author/books/1/reach")
    expect ["readers", "finished", "words_read"].map(it => reach.int_at("chapters.0.{it}"))
      == [2, 0, 950]
  })
}
