// Scenes in which finance corrects a book's author.
import tasks
import server/scenarios { Reply, TestClient, kill, start }
import ./scenes {
  Person, add_book, before_corrections, before_payouts, close, log_in, member_before_corrections,
  outcome, put_advance, put_author, put_role, report, set_fee, sign_up, sign_up_as_finance, viewed,
  with_key, with_old_data, with_server,
}
import ./shop { Shop, lines_of, october_adjustment, open_shop }

// Returns Ann's, Bo's and Cy's totals for the month. Finance sees the same.
fn Shop.totals(self, month: Str) -> List<Int> {
  all = @boss.get("/months/{month}")
  listed = Map.of_pairs(List.filled_by(all.int_at("authors.size"), i => {
    (all.text_at("authors.{i}.id"), all.json_at("authors.{i}.earnings"))
  }))

  [@ann, @bo, @cy].map(author => {
    own = author.client.get("/author/months/{month}")
    expect listed.get(author.id)
      == if own.int_at("lines.size") > 0 { some(own.json_at("earnings")) } else { none }
    own.int_at("earnings.total_kobo")
  })
}

// Returns Ann's, Bo's and Cy's balances.
fn Shop.balances(self) -> List<Int> {
  [@ann, @bo, @cy].map(author => author.client.get("/author/account").int_at("balance_kobo"))
}

// Returns all that finance and the authors are shown of a month.
fn Shop.statements(self, month: Str) -> List<Text> {
  [@ann, @bo, @cy].map(author => author.client.get("/author/months/{month}").body)
    + [@boss.get("/months/{month}").body]
}

fn books_of(author: Person) -> List<Int> {
  list = author.client.get("/author/books")
  List.filled_by(list.int_at("books.size"), i => list.int_at("books.{i}.id"))
}

fn Shop.expect_cy_has_book_1(self) {
  expect books_of(@cy) == [1] and books_of(@ann).is_empty()
  reach = @cy.client.get("/author/books/1/reach")
  expect (reach.int_at("chapters.0.readers"), reach.int_at("chapters.0.words_read")) == (1, 750)
  expect @ann.client.get("/author/books/1/reach").status() == 404
  expect lines_of(@cy, "2026-10")
    == `[{"book":1,"chapter":1,"month":"2026-10","kind":"royalty","words":750,"kobo":75000}]`
  expect lines_of(@ann, "2026-10") == "[]"
  expect @boss.get("/months/2026-10").int_at("authors.size") == 2
  expect @totals("2026-10") == [0, 25_000, 75_000]
}

test "a corrected book, its reach and its earnings are the new author's" with scenarios {
  with_server(() => {
    shop = open_shop()
    Shop { ann, cy, ada, .. } = shop
    unchanged = ["/books/1", "/reading/1"]
    as_they_were = unchanged.map(path => ada.client.get(path).body)
    shop.correct(1, cy)
    shop.expect_cy_has_book_1()
    kill()
    start([])
    shop.expect_cy_has_book_1()
    expect unchanged.map(path => ada.client.get(path).body) == as_they_were

    _ = report(ada, [viewed(1, 0, 750, "2026-10"), viewed(2, 0, 250, "2026-10")])
    shop.expect_cy_has_book_1()
    shop.close("2026-10")
    expect ann.client.get("/author/account").body
      == `{"earned_kobo":0,"advanced_kobo":0,"paid_kobo":0,"pending_kobo":0,"balance_kobo":0,`
        + `"held_kobo":0,"months":[],"advances":[],"payments":[]}`
    expect shop.pay(1) == [("bo", 25_000), ("cy", 75_000)]
  })
}

test "a book can be corrected twice to the same author, and back again" with scenarios {
  with_server(() => {
    shop = open_shop()
    for _ in 0..2 { shop.correct(1, shop.bo) }
    expect books_of(shop.bo) == [1, 2] and shop.totals("2026-10") == [0, 100_000, 0]
    shop.correct(1, shop.ann)
    expect shop.totals("2026-10") == [75_000, 25_000, 0]
  })
}

test "a corrected book keeps its place in the order of odd kobo" with scenarios {
  with_server(() => {
    shop = open_shop(fee: 100, words: (10, 20))
    expect shop.totals("2026-10") == [33, 67, 0]
    shop.correct(1, shop.cy)
    expect shop.totals("2026-10") == [0, 67, 33]
    set_fee(shop.boss, shop.ada, "2026-10", 1_000)
    expect shop.totals("2026-10") == [0, 667, 333]
    _ = report(shop.ada, [viewed(2, 20, 60, "2026-10")])
    expect shop.totals("2026-10") == [0, 858, 142]
  })
}

test "a corrected book is only added again under its new author" with scenarios {
  with_server(() => {
    shop = open_shop()
    shop.correct(1, shop.cy)
    expect outcome(add_book(shop.boss, 1, shop.ann, [1_000])) == "409 book_exists"
    expect add_book(shop.boss, 1, shop.cy, [1_000]).status() == 200
    shop.expect_cy_has_book_1()
  })
}

test "only finance correct a known book, and to another member" with scenarios {
  with_server(() => {
    shop = open_shop()
    Shop { boss, ann, cy, .. } = shop
    own_id = log_in("boss").id
    for member in [ann, cy] { expect put_author(member.client, 1, cy.id).status() == 403 }
    for id in [cy.id[..], own_id, "nobody"] { expect put_author(boss, 9, id).status() == 404 }
    expect put_author(boss, 1, "nobody").status() == 400
    expect boss.put("/books/1/author", `{}`).status() == 400
    expect outcome(put_author(boss, 1, own_id)) == "403 own_payment"
    for member in [cy, ann] {
      expect put_role(boss, member.id, "finance").status() == 204
      expect outcome(put_author(member.client, 1, member.id)) == "403 own_payment"
    }

    expect books_of(ann) == [1] and shop.totals("2026-10") == [75_000, 25_000, 0]

    // Staff may give their own book away.
    expect put_author(ann.client, 1, cy.id).status() == 204
    shop.expect_cy_has_book_1()
  })
}

test "a correction that's repeated under its key doesn't undo a later one" with scenarios {
  with_server(() => {
    shop = open_shop()
    keyed = with_key(shop.boss, "correction-1")
    expect put_author(keyed, 1, shop.bo.id).status() == 204
    shop.correct(1, shop.cy)
    expect put_author(keyed, 1, shop.bo.id).status() == 204
    shop.expect_cy_has_book_1()
  })
}

test "a colleague's repeat of a correction is refused if it names them" with scenarios {
  with_server(() => {
    shop = open_shop()
    Shop { boss, cy, .. } = shop
    expect put_role(boss, cy.id, "finance").status() == 204
    expect put_author(with_key(boss, "k"), 1, cy.id).status() == 204
    expect outcome(put_author(with_key(cy.client, "k"), 1, cy.id)) == "403 own_payment"
  })
}

test "a closed month stays as it was, and its earnings move in the next" with scenarios {
  with_server(() => {
    shop = open_shop()
    Shop { boss, ann, cy, .. } = shop
    shop.close("2026-10")
    october = shop.statements("2026-10")
    shop.correct(1, cy)
    expect lines_of(ann, "2026-11") == "[{october_adjustment(1, -750, -75_000)}]"
    expect lines_of(cy, "2026-11") == "[{october_adjustment(1, 750, 75_000)}]"
    expect shop.totals("2026-11") == [-75_000, 0, 75_000] and shop.totals("2026-12") == [0, 0, 0]
    expect shop.balances() == [75_000, 25_000, 0]

    expect outcome(close(boss, "2026-12")) == "409 earlier_month_open"
    november = shop.totals("2026-11")
    shop.close("2026-11")
    kill()
    start([])
    expect shop.statements("2026-10") == october and shop.totals("2026-11") == november
    expect shop.balances() == [0, 25_000, 75_000]
    expect shop.pay(1) == [("bo", 25_000), ("cy", 75_000)]
  })
}

test "late reading goes to the new author alone, before a correction or after it" with scenarios {
  is_reported_first = each(true, false)
  with_server(() => {
    shop = open_shop()
    shop.close("2026-10")
    if not is_reported_first { shop.correct(1, shop.cy) }
    _ = report(shop.ada, [viewed(1, 750, 1_000, "2026-10")])
    shop.correct(1, shop.cy)
    expect lines_of(shop.ann, "2026-11") == "[{october_adjustment(1, -750, -75_000)}]"
    expect lines_of(shop.cy, "2026-11") == "[{october_adjustment(1, 1_000, 80_000)}]"
    shop.close("2026-11")
    expect shop.balances() == [0, 20_000, 80_000]
  })
}

test "corrections on one statement count as one, and may leave it blank" with scenarios {
  with_server(() => {
    shop = open_shop()
    shop.close("2026-10")
    blank = shop.statements("2026-11")
    for author in [shop.bo, shop.cy] { shop.correct(1, author) }
    expect shop.totals("2026-11") == [-75_000, 0, 75_000] and lines_of(shop.bo, "2026-11") == "[]"
    shop.correct(1, shop.ann)

    // Nobody has read this one.
    _ = add_book(shop.boss, 3, shop.ann, [1_000])
    shop.correct(3, shop.cy)
    expect shop.statements("2026-11") == blank
    shop.close("2026-12")
    expect shop.balances() == [75_000, 25_000, 0]
  })
}

test "what the wrong author was paid is owed back, however often the book moves" with scenarios {
  with_server(() => {
    shop = open_shop()
    shop.close("2026-10")
    expect shop.pay(1) == [("ann", 75_000), ("bo", 25_000)]
    for (author, month, balances) in [
      (shop.cy, "2026-11", [-75_000, 0, 75_000]),
      (shop.ann, "2026-12", [0, 0, 0]),
      (shop.cy, "2027-01", [-75_000, 0, 75_000]),
    ] {
      shop.correct(1, author)
      shop.close(month)
      expect shop.balances() == balances
    }

    kill()
    start([])
    expect shop.totals("2026-12") == [75_000, 0, -75_000]
    expect shop.pay(2) == [("cy", 75_000)]
    expect shop.boss.get("/balances").int_at("recoverable_kobo") == 75_000
  })
}

// Finance may have recorded such an advance before runs held money back by themselves.
test "an advance that only held money back is cancelled, and the former author owes nothing"
    with scenarios {
  with_server(() => {
    shop = open_shop()
    shop.close("2026-10")
    shop.correct(1, shop.cy)
    expect put_advance(shop.boss, 1, shop.ann.id, 75_000).status() == 201
    expect shop.pay(1) == [("bo", 25_000)]
    shop.close("2026-11")
    expect shop.boss.post("/advances/1/cancel", "").status() == 204
    expect shop.balances() == [0, 0, 75_000]
  })
}

test "two corrections overlap with a report and a close" with scenarios {
  set_time_limit(120s)
  with_server(() => {
    shop = open_shop()
    Shop { boss, bo, cy, ada, .. } = shop
    statuses = simulate(only: [], () => tasks.map_index(4, i => match i {
      0 => put_author(boss, 1, bo.id).status()
      1 => put_author(boss, 1, cy.id).status()
      2 => report(ada, [viewed(1, 750, 1_000, "2026-10")]).status()
      else => close(boss, "2026-10").status()
    }))

    expect statuses == [204, 204, 200, 204]
    shop.close("2026-11")
    expect shop.balances()
      == if books_of(cy) == [1] { [0, 20_000, 80_000] } else { [0, 100_000, 0] }
  })
}

// Each run has a different fault: a crash, a power loss, a full disk or a failed sync.
test "whatever fails, a correction that's retried moves the money once" with scenarios {
  set_time_limit(120s)
  with_server(() => {
    shop = open_shop()
    shop.close("2026-10")
    reply = simulate(() => put_author(shop.boss, 1, shop.cy.id))
    if reply.end is not :status(204) { shop.correct(1, shop.cy) }
    shop.close("2026-11")
    expect shop.balances() == [0, 25_000, 75_000]
  })
}

test "a book that was saved before corrections existed can be corrected" with scenarios {
  with_old_data(before_corrections, () => {
    shop = Shop {
      boss: log_in("clerk").client,
      ann: member_before_corrections("ann"),
      bo: member_before_corrections("bo"),
      cy: member_before_corrections("cy"),
      ada: member_before_corrections("ada"),
    }

    expect shop.totals("2026-10") == [75_000, 25_000, 0]
    shop.correct(1, shop.cy)
    shop.expect_cy_has_book_1()
    kill()
    start([])
    shop.expect_cy_has_book_1()
  })
}

test "what a book earned before payouts existed moves too" with scenarios {
  with_old_data(before_payouts, () => {
    (clerk, cy) = (log_in("clerk").client, sign_up("cy"))
    expect put_author(clerk, 1, cy.id).status() == 204
    expect close(clerk, "2026-11").status() == 204
    expect cy.client.get("/author/account").int_at("balance_kobo") == 75_000
    expect clerk.get("/balances").int_at("owed_kobo") == 100_000
  })
}

test "a corrected author and a refund on one statement hold from the former author alone"
    with scenarios {
  with_server(() => {
    shop = open_shop()
    Shop { boss, ann, bo, ada, .. } = shop
    shop.close("2026-10")
    shop.correct(1, bo)
    set_fee(boss, ada, "2026-10", 40_000)
    expect lines_of(ann, "2026-11") == "[{october_adjustment(1, -750, -75_000)}]"
    expect lines_of(bo, "2026-11")
      == "[{october_adjustment(1, 750, 30_000)},{october_adjustment(2, 0, -15_000)}]"
    expect shop.held(ann) == (75_000, 75_000) and shop.held(bo) == (25_000, 0)

    expect shop.pay(1) == [("bo", 25_000)]
    shop.close("2026-11")
    expect shop.pay(2) == [("bo", 15_000)]
  })
}

test "a repeated correction is refused if its sender has used the key for another" with scenarios {
  with_server(() => {
    (shop, fin) = (open_shop(), sign_up_as_finance("fin").client)
    Shop { boss, ann, bo, cy, .. } = shop
    shop.close("2026-10")
    expect outcome(put_author(with_key(boss, "c"), 1, cy.id)) == "204"
    expect outcome(put_author(with_key(fin, "c"), 2, ann.id)) == "204"
    shop.correct(1, bo)
    kill()
    start([])

    expect outcome(put_author(with_key(boss, "c"), 1, cy.id)) == "204"
    expect outcome(put_author(with_key(fin, "c"), 1, cy.id)) == "409 key_reused"
    expect books_of(bo) == [1] and books_of(ann) == [2]
    expect shop.held(ann) == (75_000, 50_000) and shop.held(bo) == (25_000, 0)
  })
}
