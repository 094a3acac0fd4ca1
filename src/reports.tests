import server/scenarios
import ./scenes { add_book, admin, report, set_fee, sign_up, viewed, with_server, log_in }

test "overlapping views from two devices are merged, and the others are dropped" with scenarios {
  with_server(() => {
    (staff, phone, tablet) = (admin(), sign_up("ada"), log_in("ada"))
    _ = add_book(staff, 1, sign_up("ann"), [100, 200])
    set_fee(staff, phone, "2027-01", 1_000)

    expect report(phone, [viewed(1, 50, 150, "2027-02")]).int_at("counted") == 1
    receipt = report(tablet, [
      View { ..viewed(1, 200, 300, "2027-02"), shown_ms: 900 },
      viewed(1, 120, 180, "2027-02"),
      viewed(2, 0, 10, "2027-02"),
      viewed(0, 0, 10, "2027-02"),
      viewed(1, 0, 60, "2027-01"),
      viewed(1, 0, 60, "2026-12"),
    ])

    expect receipt.int_at("counted") == 2
    expect receipt.json_at("dropped")
      == `[{"view":0,"reason":"too_quick"},`
        + `{"view":2,"reason":"unknown_book"},{"view":3,"reason":"unknown_book"},`
        + `{"view":5,"reason":"before_subscription"}]`
    expect phone.client.get("/reading/1").json_at("passages")
      == `[{"chapter":1,"from":0,"to":60,"first_read":"2027-01"},`
        + `{"chapter":1,"from":60,"to":100,"first_read":"2027-02"},`
        + `{"chapter":2,"from":100,"to":180,"first_read":"2027-02"}]`
    expect sign_up("bo").client.get("/reading/1").int_at("passages.size") == 0
  })
}

test "a report is refused until its reader has a fee" with scenarios {
  with_server(() => {
    (staff, ada) = (admin(), sign_up("ada"))
    _ = add_book(staff, 1, sign_up("ann"), [100])
    expect report(ada, [viewed(1, 0, 10, "2027-01")]).status() == 403
    set_fee(staff, ada, "2027-01", 0)
    expect report(ada, [viewed(1, 0, 10, "2027-01")]).int_at("counted") == 1
  })
}

test "a report that goes over the quota of passages is refused whole" with scenarios {
  with_server(() => {
    (staff, ada) = (admin(), sign_up("ada"))
    _ = add_book(staff, 1, sign_up("ann"), List.filled(1_000, 30))
    set_fee(staff, ada, "2027-01", 1_000)
    for round in 0..10 {
      words = List.filled_by(1_000, chapter => chapter * 30 + round * 2)
      expect report(ada, words.map(word => viewed(1, word, word + 1, "2027-01"))).status() == 200
    }

    expect report(ada, [viewed(1, 25, 26, "2027-01")]).status() == 409
    expect ada.client.get("/reading/1").int_at("passages.size") == 10_000
    expect report(ada, [viewed(1, 0, 30, "2027-01")]).status() == 200
  })
}
