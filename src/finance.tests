import tasks
import server/scenarios { Reply, TestClient, day, kill, move_clock, start, wait }
import ./months { Month }
import ./scenes {
  Person, add_book, admin, before_holds, close, log_in, member_before_holds, outcome, put_fee,
  put_role, report, set_fee, sign_up, sign_up_as_finance, viewed, with_key, with_old_data,
  with_server,
}
import ./shop { Shop, open_shop }

test "a fee is unallocated until something is read, and can be corrected" with scenarios {
  with_server(() => {
    (staff, ada) = (admin(), sign_up("ada"))
    expect staff.get("/readers/{ada.id}/fees/2027-01").status() == 404
    for kobo in [150_000, 150_000, 90_000, 0] {
      set_fee(staff, ada, "2027-01", kobo)
      fee = staff.get("/readers/{ada.id}/fees/2027-01")
      expect fee.int_at("distributable_kobo") == kobo and fee.int_at("unallocated_kobo") == kobo
    }
  })
}

fn set_november_fee(staff: TestClient, reader: Person, kobo: Int, key: Str) {
  set_fee(with_key(staff, key), reader, "2026-11", kobo)
}

// Returns a reader's fee for November, and the month's total.
fn november_fees(staff: TestClient, reader: Person) -> (Int, Int) {
  fee = staff.get("/readers/{reader.id}/fees/2026-11").int_at("distributable_kobo")
  (fee, staff.get("/months/2026-11").int_at("this_month.distributable_kobo"))
}

test "a fee that's repeated under its key doesn't undo a correction" with scenarios {
  with_server(() => {
    (staff, ada) = (admin(), sign_up("ada"))
    set_november_fee(staff, ada, 100_000, "fee-1")
    set_november_fee(staff, ada, 60_000, "fee-2")
    set_november_fee(staff, ada, 100_000, "fee-1")
    expect november_fees(staff, ada) == (60_000, 60_000)
  })
}

test "a repeat doesn't undo a correction days or years later, after a restart" with scenarios {
  delay = day * each(2, 365 * 31)  // The store keeps no key for over 31.7 years.
  with_server(() => {
    (staff, ada) = (admin(), sign_up("ada"))
    set_november_fee(staff, ada, 100_000, "fee-1")
    set_november_fee(staff, ada, 60_000, "fee-2")

    move_clock(delay)
    kill()
    start([])
    wait(10m)  // so that the store's upkeep removes whatever has expired
    set_november_fee(admin(), ada, 100_000, "fee-1")
    expect november_fees(admin(), ada) == (60_000, 60_000)
  })
}

test "a fee needs staff, a member, a month and a whole number of kobo" with scenarios {
  with_server(() => {
    (staff, ada) = (admin(), sign_up("ada"))
    (path, body) = ("/readers/{ada.id}/fees/2027-01", `{"distributable_kobo":1}`)
    expect ada.client.put(path, body).status() == 403
    expect staff.put("/readers/nobody/fees/2027-01", body).status() == 404
    expect staff.put("/readers/{ada.id}/fees/2027-13", body).status() == 404
    for kobo in ["-1", "1.5", "1000000001"] {
      expect staff.put(path, body.replace("1", kobo)).status() == 400
    }
  })
}

test "months are closed once, in order, after they've ended" with scenarios {
  with_server(() => {
    (staff, ada) = (admin(), sign_up("ada"))
    set_fee(staff, ada, "2026-11", 1_000)
    expect close(ada.client, "2026-11").status() == 403
    expect close(staff, "2027-01").contains("earlier_month_open")
    expect close(staff, "2026-11").status() == 204
    expect close(staff, "2026-11").contains("already_closed")

    // Nothing happened in December or January.
    expect close(staff, "2027-02").status() == 204
    expect close(staff, "2026-12").contains("already_closed")

    move_clock(day * 30 + 13h)  // It's just after 23:00 on 31 March in Lagos.
    expect close(admin(), "2027-03").contains("not_ended")
    move_clock(1h)
    expect close(admin(), "2027-03").status() == 204
  })
}

test "a fee that was put in the wrong year and taken back doesn't hold up a close" with scenarios {
  with_server(() => {
    (staff, ada) = (admin(), sign_up("ada"))
    blank = staff.get("/months/2017-01")
    for kobo in [1_000, 0] { set_fee(staff, ada, "2017-01", kobo) }
    set_fee(staff, ada, "2027-01", 1_000)

    expect staff.get("/months/2017-01").body == blank.body
    expect close(staff, "2027-01").status() == 204
  })
}

test "a month in which money only moved between authors has to be closed by itself" with scenarios {
  with_server(() => {
    (staff, ada) = (admin(), sign_up("ada"))
    _ = (add_book(staff, 1, sign_up("ann"), [100]), add_book(staff, 2, sign_up("bo"), [100]))
    set_fee(staff, ada, "2026-12", 1_000)
    _ = report(ada, [viewed(1, 0, 100, "2026-12")])
    expect close(staff, "2026-12").status() == 204

    _ = report(ada, [viewed(2, 0, 100, "2026-12")])
    expect close(staff, "2027-02").body
      == `{"error":"earlier_month_open","message":"month 1 of 2027 has to be closed first"}`
  })
}

// Returns an author's royalties and adjustments.
fn earnings_of(author: Person, statement: Reply) -> (Int, Int) {
  for i in 0..statement.int_at("authors.size") {
    if statement.text_at("authors.{i}.id") != author.id { continue }
    line = "authors.{i}.earnings"
    return (statement.int_at("{line}.royalties_kobo"), statement.int_at("{line}.adjustments_kobo"))
  }

  (0, 0)
}

test "late reading leaves a closed month alone, and is an adjustment in the next" with scenarios {
  with_server(() => {
    (staff, ada, ann, bo) = (admin(), sign_up("ada"), sign_up("ann"), sign_up("bo"))
    _ = (add_book(staff, 1, ann, [1_000]), add_book(staff, 2, bo, [1_000]))
    for month in ["2027-01", "2027-02"] { set_fee(staff, ada, month, 100_000) }
    _ = report(ada, [viewed(1, 0, 300, "2027-01"), viewed(1, 0, 400, "2027-02")])
    expect close(staff, "2027-01").status() == 204
    january = staff.get("/months/2027-01")
    expect earnings_of(ann, january) == (100_000, 0) and january.json_at("closed") == "true"

    _ = report(ada, [viewed(2, 0, 100, "2027-01")])
    expect staff.get("/months/2027-01").body == january.body
    february = staff.get("/months/2027-02")
    expect earnings_of(ann, february) == (100_000, -25_000)
    expect earnings_of(bo, february) == (0, 25_000)
    expect february.json_at("adjustments")
      == `[{"month":"2027-01","change":`
        + `{"distributable_kobo":0,"earned_kobo":0,"unallocated_kobo":0}}]`
  })
}

test "late reading claims an unallocated fee, and a refund takes it back" with scenarios {
  with_server(() => {
    (staff, ada, ann) = (admin(), sign_up("ada"), sign_up("ann"))
    _ = add_book(staff, 1, ann, [1_000])
    set_fee(staff, ada, "2027-01", 500)
    expect close(staff, "2027-01").status() == 204
    expect staff.get("/months/2027-01").int_at("this_month.unallocated_kobo") == 500

    _ = report(ada, [viewed(1, 0, 300, "2027-01")])
    expect close(staff, "2027-02").status() == 204
    expect staff.get("/months/2027-02").json_at("adjustments.0.change")
      == `{"distributable_kobo":0,"earned_kobo":500,"unallocated_kobo":-500}`

    set_fee(staff, ada, "2027-01", 0)
    expect staff.get("/months/2027-03").json_at("adjustments.0.change")
      == `{"distributable_kobo":-500,"earned_kobo":-500,"unallocated_kobo":0}`
  })
}

test "a colleague's repeat doesn't undo a correction, and their own fee goes through"
    with scenarios {
  with_server(() => {
    (boss, ada, bo, cy) = (admin(), sign_up("ada"), sign_up("bo"), sign_up("cy"))
    fin = sign_up_as_finance("fin").client
    set_november_fee(boss, ada, 100_000, "k")
    set_fee(boss, ada, "2026-11", 5)
    kill()
    start([])
    set_november_fee(fin, ada, 100_000, "k")
    expect november_fees(boss, ada) == (5, 5)

    set_november_fee(boss, bo, 30, "j")
    set_november_fee(fin, cy, 7, "j")
    expect november_fees(boss, cy) == (7, 42)
  })
}

test "a repeat is the same fee under the same key, however else the key was used" with scenarios {
  key = "k".repeat(each(1, 20_000))
  with_server(() => {
    (boss, ada, fin) = (log_in("boss"), sign_up("ada"), sign_up_as_finance("fin").client)
    set_november_fee(boss.client, ada, 100_000, key)
    set_november_fee(fin, ada, 5, key)

    // Fin has used the key for another fee, and boss spells this one differently.
    set_november_fee(fin, ada, 100_000, key)
    (keyed, path) = (with_key(boss.client, key), "/readers/{ada.id}/fees/2026-11")
    expect keyed.put(path, `{ "distributable_kobo": 100000 }`).status() == 204
    expect outcome(put_fee(keyed, ada.id, "2026-11", 6)) == "409 key_reused"

    // Boss has been demoted since.
    start(["ADMIN_NAME=chief", "ADMIN_PASSWORD=chief password", "ADMIN_ROLE=3"])
    expect put_role(log_in("chief").client, boss.id, "finance").status() == 204
    set_november_fee(boss.client, ada, 100_000, key)
    expect november_fees(fin, ada) == (5, 5)

    set_november_fee(fin, ada, 100_000, key + "2")
    expect november_fees(fin, ada) == (100_000, 100_000)
  })
}

test "a fee that changed nothing is still known when a colleague repeats it" with scenarios {
  with_server(() => {
    (boss, ada, fin) = (admin(), sign_up("ada"), sign_up_as_finance("fin").client)
    set_fee(boss, ada, "2026-11", 100_000)
    set_november_fee(boss, ada, 100_000, "k")
    set_fee(boss, ada, "2026-11", 5)
    set_november_fee(fin, ada, 100_000, "k")
    expect november_fees(boss, ada) == (5, 5)
  })
}

test "two staff send one fee at once, and the correction that follows either stands"
    with scenarios {
  with_server(() => {
    (ada, staff) = (sign_up("ada"), [admin(), sign_up_as_finance("fin").client])
    corrector = each(0, 1)
    simulate(only: [], () => _ = tasks.map_index(2, i => {
      set_november_fee(staff[i], ada, 100_000, "k")
      if i == corrector { set_fee(staff[i], ada, "2026-11", 5) }
    }))

    expect november_fees(staff[0], ada) == (5, 5)
  })
}

// Each run has a different fault: a crash, a power loss, a full disk or a failed sync.
test "whatever fails, a fee and its key are saved together" with scenarios {
  set_time_limit(120s)
  with_server(() => {
    (boss, ada, fin) = (admin(), sign_up("ada"), sign_up_as_finance("fin").client)
    _ = simulate(() => put_fee(with_key(boss, "k"), ada.id, "2026-11", 100_000))
    was_saved = boss.get("/readers/{ada.id}/fees/2026-11").status() == 200
    set_fee(boss, ada, "2026-11", 5)
    set_november_fee(fin, ada, 100_000, "k")
    expect november_fees(boss, ada).0 == if was_saved { 5 } else { 100_000 }
  })
}

test "a fee's key that an earlier version saved still stops its sender's repeat" with scenarios {
  with_old_data(before_holds, () => {
    (boss, ada) = (member_before_holds("boss").client, member_before_holds("ada"))
    set_fee(with_key(boss, "k"), ada, "2026-10", 100_000)
    expect boss.get("/readers/{ada.id}/fees/2026-10").int_at("distributable_kobo") == 40_000
  })
}

test "a fee for a mistyped year is refused, so a reset clock still can't count" with scenarios {
  with_server(() => {
    move_clock(day * -40)  // It's 20 January 2027.
    (staff, ann, cy, ada) = (admin(), sign_up("ann"), sign_up("cy"), sign_up("ada"))
    _ = add_book(staff, 1, ann, [1_000])
    set_fee(staff, ada, "2026-10", 100_000)
    _ = report(ada, [viewed(1, 0, 750, "2026-10")])
    expect close(staff, "2026-10").status() == 204

    for month in ["1926-11", "2009-12", "9999-12"] {
      expect outcome(put_fee(staff, ada.id, month, 100)) == "400 month_out_of_range"
      expect staff.get("/readers/{ada.id}/fees/{month}").status() == 404
    }

    receipt = report(ada, [viewed(1, 0, 750, "1970-01")])
    expect receipt.text_at("dropped.0.reason") == "before_subscription"
    expect ann.client.get("/author/months/2026-11").int_at("lines.size") == 0

    for month in ["2010-01", "2029-01"] {
      expect outcome(put_fee(staff, cy.id, month, 100)) == "204"
    }

    expect outcome(put_fee(staff, cy.id, "2029-02", 100)) == "400 month_out_of_range"
  })
}

test "a fee that an earlier version saved for a far month can still be corrected" with scenarios {
  with_old_data(before_holds, () => {
    (clerk, ada, cy) =
      (log_in("clerk").client, member_before_holds("ada"), member_before_holds("cy"))
    for (reader, month) in [(ada, "9999-12"), (cy, "1926-11")] {
      for kobo in [0, 7, 0] {
        set_fee(clerk, reader, month, kobo)
        expect clerk.get("/readers/{reader.id}/fees/{month}").int_at("distributable_kobo") == kobo
      }
    }

    // Cy is a subscriber from 1926 for good.
    expect report(cy, [viewed(1, 0, 10, "1970-01")]).int_at("counted") == 1
    for month in ["9999-12", "1926-12"] {
      expect outcome(put_fee(clerk, cy.id, month, 100)) == "400 month_out_of_range"
    }

    // His reading is kept under a fee of 0, which can't be told from one that was recorded.
    expect outcome(put_fee(clerk, cy.id, "1970-01", 100)) == "204"
  })
}

test "a new fee is saved just if its month is from 2010 to 24 months ahead in Lagos" (
  drawn: List<Month>,
) with scenarios {
  set_time_limit(120s)

  // It's just after 23:00 on 31 March in Lagos, or midnight there while it's still March in UTC.
  (hours, last) = each((13, "2029-03"), (14, "2029-04"))
  with_server(() => {
    move_clock(day * 30 + 1h * hours)
    (staff, ada) = (admin(), sign_up("ada"))
    for month in drawn.first_items(20).map(it => "{months.name(it)}")
        + ["2029-03", "2029-04", "2029-05"] {
      is_in_range = "2010-01" <= month <= last
      expect outcome(put_fee(staff, ada.id, month, 100))
        == if is_in_range { "204" } else { "400 month_out_of_range" }
      expect staff.get("/readers/{ada.id}/fees/{month}").status()
        == if is_in_range { 200 } else { 404 }
    }
  })
}

test "a refused fee leaves its key free, and a saved one uses up only its sender's" with scenarios {
  with_server(() => {
    (shop, fin) = (open_shop(), sign_up_as_finance("fin").client)
    Shop { boss, bo, ada, .. } = shop
    shop.close("2026-10")
    keyed = with_key(boss, "k")
    expect outcome(put_fee(keyed, ada.id, "1926-11", 5_000)) == "400 month_out_of_range"
    expect put_fee(keyed, "nobody", "1926-11", 5_000).status() == 404
    expect outcome(put_fee(keyed, ada.id, "2026-11", 5_000)) == "204"
    expect november_fees(boss, ada) == (5_000, 5_000)

    expect outcome(put_fee(keyed, ada.id, "1926-11", 5_000)) == "409 key_reused"
    expect outcome(put_fee(with_key(fin, "k"), ada.id, "1926-11", 5_000))
      == "400 month_out_of_range"
    expect put_fee(with_key(bo.client, "k"), ada.id, "2026-11", 5_000).status() == 403
  })
}
