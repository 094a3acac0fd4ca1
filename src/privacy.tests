// privacy.stet proves that an author's replies come from tables that name no reader. These tests
// cover the rest: that those tables fill up alike whoever reads, and that no other route tells.
import server/scenarios { Reply, TestClient, anonymous }
import server/two_worlds
import ./scenes {
  Person, add_book, admin, close, put_run, report, set_fee, sign_up, sign_up_and_renew, viewed,
  with_server,
}

// `keen` finishes a chapter, rereads it, and reports late. `casual` reads part of the same book.
fn read_and_close(staff: TestClient, keen: Person, casual: Person) -> Reply {
  _ = report(keen, [viewed(1, 0, 130, "2027-02"), viewed(2, 0, 7, "2027-01")])
  _ = report(casual, [viewed(1, 90, 120, "2027-01")])
  expect close(staff, "2027-01").status() == 204
  expect put_run(staff, 1, 1, 500).status() == 201
  report(keen, [viewed(1, 0, 110, "2027-01")])
}

test "authors can't tell which readers did the reading" with scenarios {
  set_time_limit(120s)

  // In the second world, two readers swap their reading, or another takes one's place.
  (keen, casual) = each((1, 0), (2, 1))
  two_worlds.run(with_server, worlds => {
    (staff, ann, bo) = (admin(), sign_up_and_renew("ann"), sign_up_and_renew("bo"))
    readers = [sign_up("ada"), sign_up("obi"), sign_up("uche")]
    _ = (add_book(staff, 1, ann, [100, 200]), add_book(staff, 2, bo, [100]))
    for payer in readers[..] + [ann] {
      for month in ["2027-01", "2027-02"] { set_fee(staff, payer, month, 1_000) }
    }

    _ = worlds.secretly_either(
      owner: readers[0].client,
      outsiders: [ann.client, bo.client, anonymous()],
      () => read_and_close(staff, readers[0], readers[1]),
      () => read_and_close(staff, readers[keen], readers[casual]),
    )

    // Ann subscribes too, so the answers to her own reports are compared as well.
    expect report(ann, [viewed(1, 0, 300, "2027-02")]).status() == 200
    expect bo.client.get("/author/months/2027-02").int_at("earnings.adjustments_kobo") == -940
    worlds.also_get(["/author/months/2027-01", "/author/months/2027-02", "/author/books/1/reach"])
  })
}
