import server/scenarios { TestClient }
import ./scenes {
  Person, add_book, admin, log_in, report, set_fee, sign_up, viewed, with_key, with_server,
}
import ./shop { Shop, lines_of, october_adjustment, open_shop }

test "overlapping views from two devices are merged, and the others are dropped" with scenarios {
  with_server(() => {
    (staff, phone, tablet) = (admin(), sign_up("ada"), log_in("ada"))
    _ = add_book(staff, 1, sign_up("ann"), [100, 200])
    set_fee(staff, phone, "2027-01", 1_000)

    expect report(phone, [viewed(1, 50, 150, "2027-02")]).int_at("counted") == 1
    receipt = report(tablet, [
      View { ..viewed(1, 200, 300, "2027-02"), shown_ms: 900 },
      viewed(1, 120, 180, "2027-02"),
      viewed(2, 0, 10, "2027-02"),
      viewed(0, 0, 10, "2027-02"),
      viewed(1, 0, 60, "2027-01"),
      viewed(1, 0, 60, "2026-12"),
    ])

    expect receipt.int_at("counted") == 2
    expect receipt.json_at("dropped")
      == `[{"view":0,"reason":"too_quick"},`
        + `{"view":2,"reason":"unknown_book"},{"view":3,"reason":"unknown_book"},`
        + `{"view":5,"reason":"before_subscription"}]`
    expect phone.client.get("/reading/1").json_at("passages")
      == `[{"chapter":1,"from":0,"to":60,"first_read":"2027-01"},`
        + `{"chapter":1,"from":60,"to":100,"first_read":"2027-02"},`
        + `{"chapter":2,"from":100,"to":180,"first_read":"2027-02"}]`
    expect sign_up("bo").client.get("/reading/1").int_at("passages.size") == 0
  })
}

test "a report is refused until its reader has a fee" with scenarios {
  with_server(() => {
    (staff, ada) = (admin(), sign_up("ada"))
    _ = add_book(staff, 1, sign_up("ann"), [100])
    expect report(ada, [viewed(1, 0, 10, "2027-01")]).status() == 403
    set_fee(staff, ada, "2027-01", 0)
    expect report(ada, [viewed(1, 0, 10, "2027-01")]).int_at("counted") == 1
  })
}

test "a report that goes over the quota of passages is refused whole" with scenarios {
  with_server(() => {
    (staff, ada) = (admin(), sign_up("ada"))
    _ = add_book(staff, 1, sign_up("ann"), List.filled(1_000, 30))
    set_fee(staff, ada, "2027-01", 1_000)
    for round in 0..10 {
      words = List.filled_by(1_000, chapter => chapter * 30 + round * 2)
      expect report(ada, words.map(word => viewed(1, word, word + 1, "2027-01"))).status() == 200
    }

    expect report(ada, [viewed(1, 25, 26, "2027-01")]).status() == 409
    expect ada.client.get("/reading/1").int_at("passages.size") == 10_000
    expect report(ada, [viewed(1, 0, 30, "2027-01")]).status() == 200
  })
}

// Shows each share of a fee as BOOK.CHAPTER=KOBO.
fn shares(staff: TestClient, reader: Person, month: Str) -> Text {
  fee = staff.get("/readers/{reader.id}/fees/{month}")
  List
    .filled_by(fee.int_at("shares.size"), i => {
      share = "shares.{i}"
      "{fee.int_at("{share}.book")}.{fee.int_at("{share}.chapter")}={fee.int_at("{share}.kobo")}"
    })
    .sorted()
    .join(" ")
}

test "a fee is divided by newly read words, and rereading earns nothing" with scenarios {
  with_server(() => {
    (staff, ada) = (admin(), sign_up("ada"))
    _ = add_book(staff, 1, sign_up("ann"), [100, 200])
    _ = add_book(staff, 2, sign_up("bo"), [500])
    set_fee(staff, ada, "2027-01", 100_000)

    january = [viewed(1, 0, 300, "2027-01"), viewed(2, 0, 100, "2027-01")]
    for _ in 0..2 {
      _ = report(ada, january + [View { ..viewed(2, 100, 500, "2027-01"), shown_ms: 39_999 }])
      expect shares(staff, ada, "2027-01") == "1.1=25000 1.2=50000 2.1=25000"
    }

    // February's reading arrives before its fee does.
    _ = report(ada, [viewed(1, 0, 300, "2027-02"), viewed(2, 0, 101, "2027-02")])
    expect shares(staff, ada, "2027-02") == "2.1=0"
    set_fee(staff, ada, "2027-02", 80_000)
    expect shares(staff, ada, "2027-02") == "2.1=80000"

    // Another phone had shown that one word in January.
    _ = report(ada, [viewed(2, 0, 200, "2027-01")])
    expect shares(staff, ada, "2027-01") == "1.1=20000 1.2=40000 2.1=40000"
    expect staff.get("/readers/{ada.id}/fees/2027-02").int_at("unallocated_kobo") == 80_000
  })
}

test "a report that goes over the quota of chapters is refused whole" with scenarios {
  with_server(() => {
    (staff, ada, ann) = (admin(), sign_up("ada"), sign_up("ann"))
    for id in 1..=3 { _ = add_book(staff, id, ann, List.filled(2_000, 1)) }
    set_fee(staff, ada, "2027-01", 1_000)
    for id in 1..=2 {
      expect report(ada, [viewed(id, 0, 2_000, "2027-01")]).status() == 200
    }

    expect report(ada, [viewed(3, 0, 1_001, "2027-01")]).status() == 409
    expect ada.client.get("/reading/3").int_at("passages.size") == 0
    expect report(ada, [viewed(3, 0, 1_000, "2027-01")]).status() == 200
  })
}

test "an author of several books isn't a kobo short, wherever they are in the catalog"
    with scenarios {
  with_server(() => {
    (staff, ada, writers) = (admin(), sign_up("ada"), [sign_up("ann"), sign_up("bo")])
    for id in 1..=6 { _ = add_book(staff, id, writers[id % 2], [10]) }
    set_fee(staff, ada, "2027-01", 3)
    _ = report(ada, List.filled_by(6, i => viewed(i + 1, 0, 10, "2027-01")))
    earned =
      writers.map(it => it.client.get("/author/months/2027-01").int_at("earnings.total_kobo"))
    expect earned.sorted() == [1, 2]
  })
}

test "a report whose views cross too many chapters is refused whole" with scenarios {
  with_server(() => {
    (staff, ada) = (admin(), sign_up("ada"))
    _ = add_book(staff, 1, sign_up("ann"), List.filled(100, 1))
    set_fee(staff, ada, "2027-01", 1_000)
    most = List.filled(100, viewed(1, 0, 100, "2027-01"))
    expect report(ada, most + [viewed(1, 0, 1, "2027-01")]).status() == 413
    expect ada.client.get("/reading/1").int_at("passages.size") == 0
    expect report(ada, most).status() == 200
  })
}

test "a report that's sent again is judged afresh, even under the same idempotency key"
    with scenarios {
  with_server(() => {
    (staff, ada) = (admin(), sign_up("ada"))
    phone = Person { ..ada, client: with_key(ada.client, "report-1") }
    set_fee(staff, ada, "2027-01", 1_000)
    early = [viewed(1, 0, 100, "2027-01")]
    expect report(phone, early).text_at("dropped.0.reason") == "unknown_book"

    _ = add_book(staff, 1, sign_up("ann"), [100, 100])
    expect report(phone, early).int_at("counted") == 1
    expect shares(staff, ada, "2027-01") == "1.1=1000"

    // The phone's queue has grown since its last try.
    expect report(phone, early + [viewed(1, 100, 200, "2027-01")]).int_at("counted") == 2
    expect shares(staff, ada, "2027-01") == "1.1=500 1.2=500"
  })
}

test "a report has from 0 to 1,000 views, and copies of one earn once" with scenarios {
  with_server(() => {
    shop = open_shop()
    Shop { ann, bo, ada, .. } = shop
    shop.close("2026-10")
    late = viewed(1, 750, 1_000, "2026-10")
    expect report(ada, List.filled(1_001, late)).status() == 400
    expect ada.client.get("/reading/1").json_at("passages")
      == `[{"chapter":1,"from":0,"to":750,"first_read":"2026-10"}]`

    expect report(ada, List.filled(1_000, late)).int_at("counted") == 1_000
    expect lines_of(ann, "2026-11") == "[{october_adjustment(1, 250, 5_000)}]"
    expect lines_of(bo, "2026-11") == "[{october_adjustment(2, 0, -5_000)}]"

    empty = report(ada, [])
    expect empty.status() == 200 and empty.body == `{"counted":0,"dropped":[]}`
  })
}
