// Tests of the whole server. Each module's own scenes are beside it.
import tasks
import server/access_test { Customer }
import server/request_search
import server/scenarios { Reply, TestClient, kill, start, stored_rows }
import ./scenes {
  Person, add_book, admin, before_payouts, close, log_in, put_advance, put_author, put_run,
  put_status, report, set_fee, sign_up, sign_up_and_renew, viewed, with_old_data, with_server,
}

// A customer is one member, who both writes and reads. The next two tests find each route by
// themselves. If one of them can't make a request work, send that route one here.
fn set_up_customer(name: Str) -> Customer {
  (staff, owner, spare) = (admin(), sign_up_and_renew(name), log_in(name).client)
  book_id = 9_780_000_000_000 + name.bytes.sum(byte => Int(byte))
  expect add_book(staff, book_id, log_in("boss"), [100, 200]).status() == 201
  expect put_author(staff, book_id, owner.id).status() == 204
  expect owner.client.get("/books/{book_id}").status() == 200
  set_fee(staff, owner, "2027-01", 150_000)
  expect report(owner, [viewed(book_id, 50, 150, "2027-01")]).int_at("counted") == 1

  // A month only closes once, so each customer has their own. January is left for the search to
  // close.
  turn = access_test.names.find(name) else panic("it's one of those names")
  closed = "2026-1{turn + 1}"
  set_fee(staff, owner, closed, 40_000)  // so that the run below has something to pay
  expect report(owner, [viewed(book_id, 150, 200, closed)]).int_at("counted") == 1
  expect close(staff, closed).status() == 204

  // The next customer closes the month that these land on, which would rightly move this one's
  // account if they changed its total. So the late fee is unallocated, and the late reading only
  // moves money between the owner's chapters.
  set_fee(staff, owner, "2026-10", 90_000)
  expect report(owner, [viewed(book_id, 0, 60, closed)]).int_at("counted") == 1
  expect owner.client.get("/author/months/2027-01").int_at("lines.0.book") == book_id
  expect put_advance(staff, turn + 1, owner.id, 700).status() == 201
  expect put_run(staff, turn + 1, 1, 500).status() == 201
  expect staff.get("/payouts/{turn + 1}").status() == 200
  expect put_status(staff, turn + 1, owner, "paid").status() == 204
  Customer {
    people: [owner.client],
    leavers: [(spare, spare.new_request("POST", "/logout", ""))],
    staff: [staff],
    staff_only: [
      "PUT /books/:id",
      "PUT /books/:id/author",
      "/members/*",
      "/readers/*",
      "/months/*",
      "/payouts/*",
      "/advances/*",
      "/balances",
      "/authors/*",
    ],
  }
}

// This fails if one member can see or change another's data, or use a route that's for staff.
test "each route keeps members apart" with scenarios {
  set_time_limit(5m)

  // Anyone may read any book, and ask what they themselves have read of it, or earned in
  // any month. The shared tables hold sums over all readers.
  access_test.run(with_server, set_up_customer, [
    :shared("GET /books/:id"),
    :shared_input("GET /reading/:id", "id"),
    :shared_input("GET /author/months/:month", "month"),
    :shared_table("ledger.entries"),
    :shared_table("ledger.totals"),
    :shared_table("reading.reach"),
  ])
}

// This sends thousands of generated requests, and fails if one breaks a rule in state_rules.stet,
// causes a panic or gets a 500.
test "no sequence of requests breaks a rule" (seed: request_search.Seed) with scenarios {
  set_time_limit(120s)
  request_search.run(with_server, seed, set_up_customer)
}

// Ada pays 900 for January and February each. Ann and Bo each have a book of 200 words.
fn set_up_shop() -> (TestClient, Person, Person, Person) {
  (staff, ada, ann, bo) = (admin(), sign_up("ada"), sign_up("ann"), sign_up("bo"))
  _ = (add_book(staff, 1, ann, [100, 100]), add_book(staff, 2, bo, [200]))
  for month in ["2027-01", "2027-02"] { set_fee(staff, ada, month, 900) }
  (staff, ada, ann, bo)
}

// Together these give Ann 600 for January, and Bo 300 for January and 900 for February.
fn report_from_device(ada: Person, device: Int) -> Reply {
  report(ada, match device {
    0 => [viewed(1, 0, 150, "2027-01")]
    1 => [viewed(1, 100, 200, "2027-01"), viewed(2, 0, 100, "2027-01")]
    else => [viewed(1, 0, 200, "2027-02"), viewed(2, 50, 200, "2027-02")]
  })
}

fn total_earned(author: Person) -> Int {
  ["2027-01", "2027-02"]
    .map(month => author.client.get("/author/months/{month}").int_at("earnings.total_kobo"))
    .sum()
}

test "three devices upload while two staff close the month" with scenarios {
  with_server(() => {
    (staff, ada, ann, bo) = set_up_shop()
    statuses = simulate(only: [], () => tasks.map_index(5, i => {
      if i < 3 { report_from_device(ada, i).status() } else { close(staff, "2027-01").status() }
    }))

    expect statuses.sorted() == [200, 200, 200, 204, 409]
    expect (total_earned(ann), total_earned(bo)) == (600, 1_200)
  })
}

// Each run has a different fault: a crash, a power loss, a full disk or a failed sync.
test "whatever fails, what was acknowledged is kept and a retry doesn't earn twice" with scenarios {
  set_time_limit(120s)
  with_server(() => {
    (staff, ada, ann, bo) = set_up_shop()
    replies = simulate(() => [
      report_from_device(ada, 2),
      report_from_device(ada, 0),
      close(staff, "2027-01"),
      report_from_device(ada, 1),
    ])

    if replies[2].end is :status(204) {
      expect staff.get("/months/2027-01").json_at("closed") == "true"
    }

    // Only the phones that got no answer try again.
    for (device, reply) in [(2, replies[0]), (0, replies[1]), (1, replies[3])] {
      if reply.end is not :status(200) { expect report_from_device(ada, device).status() == 200 }
    }

    expect (total_earned(ann), total_earned(bo)) == (600, 1_200)
  })
}

test "months that were closed before payouts existed are credited, once" with scenarios {
  with_old_data(before_payouts, () => {
    for _ in 0..2 {
      expect stored_rows("credits.totals").map(row => copy row.value).sorted() == ["25000", "75000"]
      expect log_in("clerk").client.get("/months/2026-10").json_at("closed") == "true"
      kill()
      start([])
    }
  })
}
