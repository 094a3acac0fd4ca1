// Tests of the whole server. Each module's own scenes are beside it.
import server/access_test { Customer }
import server/request_search
import server/scenarios
import ./scenes { add_book, admin, close, log_in, report, set_fee, sign_up, viewed, with_server }

// A customer is one member, who both writes and reads. The next two tests find each route by
// themselves. If one of them can't make a request work, send that route one here.
fn set_up_customer(name: Str) -> Customer {
  (staff, owner, spare) = (admin(), sign_up(name), log_in(name).client)
  book_id = 9_780_000_000_000 + name.bytes.sum(byte => Int(byte))
  expect add_book(staff, book_id, owner, [100, 200]).status() == 201
  expect owner.client.get("/books/{book_id}").status() == 200
  set_fee(staff, owner, "2027-01", 150_000)
  expect report(owner, [viewed(book_id, 50, 150, "2027-01")]).int_at("counted") == 1

  // A month only closes once, so each customer has their own.
  turn = access_test.names.find(name) else panic("it's one of those names")
  expect close(staff, "2027-0{turn + 1}").status() == 204
  Customer {
    people: [owner.client],
    leavers: [(spare, spare.new_request("POST", "/logout", ""))],
    staff: [staff],
    staff_only: ["PUT /books/:id", "/members/*", "/readers/*", "/months/*"],
  }
}

// This fails if one member can see or change another's data, or use a route that's for staff.
test "each route keeps members apart" with scenarios {
  set_time_limit(5m)

  // Anyone may read any book, and ask what they themselves have read of it, or earned in
  // any month. The shared tables hold sums over all readers.
  access_test.run(with_server, set_up_customer, [
    :shared("GET /books/:id"),
    :shared_input("GET /reading/:id", "id"),
    :shared_input("GET /author/months/:month", "month"),
    :shared_table("ledger.entries"),
    :shared_table("ledger.totals"),
    :shared_table("reading.reach"),
  ])
}

// This sends thousands of generated requests, and fails if one breaks a rule in state.stet, causes
// a panic or gets a 500.
test "no sequence of requests breaks a rule" (seed: request_search.Seed) with scenarios {
  request_search.run(with_server, seed, set_up_customer)
}
