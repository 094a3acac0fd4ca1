import server/scenarios
import ./scenes { add_book, admin, close, report, set_fee, sign_up, viewed, with_server }

test "an author sees their own earnings by chapter, with adjustments apart" with scenarios {
  with_server(() => {
    (staff, ann, bo) = (admin(), sign_up("ann"), sign_up("bo"))
    (ada, obi) = (sign_up("ada"), sign_up("obi"))
    _ = (add_book(staff, 1, ann, [100, 200]), add_book(staff, 2, bo, [100]))
    expect ann.client.get("/author/books").json_at("books") == `[{"id":1,"title":"Book 1"}]`

    for reader in [ada, obi] { set_fee(staff, reader, "2027-01", 1_200) }
    set_fee(staff, ada, "2027-02", 700)
    _ = report(ada, [viewed(1, 0, 200, "2027-01"), viewed(2, 0, 100, "2027-01")])
    _ = report(obi, [viewed(1, 0, 50, "2027-01")])
    _ = close(staff, "2027-01")
    _ = report(ada, [viewed(1, 0, 300, "2027-02")])
    _ = report(obi, [viewed(2, 0, 100, "2027-01")])

    expect ann.client.get("/author/months/2027-01").body
      == `{"month":"2027-01","closed":true,`
        + `"earnings":{"royalties_kobo":2000,"adjustments_kobo":0,"total_kobo":2000},"lines":[`
        + `{"book":1,"chapter":1,"month":"2027-01","kind":"royalty","words":150,"kobo":1600},`
        + `{"book":1,"chapter":2,"month":"2027-01","kind":"royalty","words":100,"kobo":400}]}`
    expect ann.client.get("/author/months/2027-02").body
      == `{"month":"2027-02","closed":false,`
        + `"earnings":{"royalties_kobo":700,"adjustments_kobo":-800,"total_kobo":-100},"lines":[`
        + `{"book":1,"chapter":1,"month":"2027-01","kind":"adjustment","words":0,"kobo":-800},`
        + `{"book":1,"chapter":2,"month":"2027-02","kind":"royalty","words":100,"kobo":700}]}`
    expect bo.client.get("/author/months/2027-02").int_at("earnings.total_kobo") == 800
    expect ada.client.get("/author/months/2027-01").int_at("lines.size") == 0
  })
}

test "reach counts each reader of a chapter once, and only its author sees it" with scenarios {
  with_server(() => {
    (staff, ann, ada, obi) = (admin(), sign_up("ann"), sign_up("ada"), sign_up("obi"))
    _ = add_book(staff, 1, ann, [100, 200, 50])
    for reader in [ada, obi] { set_fee(staff, reader, "2027-01", 1_000) }
    _ = report(ada, [viewed(1, 0, 150, "2027-02")])
    _ = report(ada, [viewed(1, 0, 160, "2027-01")])
    _ = report(obi, [viewed(1, 1, 100, "2027-01")])

    reach = ann.client.get("/author/books/1/reach")
    for index, expected in [(2, 1, 199), (1, 0, 60), (0, 0, 0)] {
      at = "chapters.{index}"
      (readers, finished) = (reach.int_at("{at}.readers"), reach.int_at("{at}.finished"))
      expect (readers, finished, reach.int_at("{at}.words_read")) == expected
    }

    expect ada.client.get("/author/books/1/reach").status() == 404
  })
}
