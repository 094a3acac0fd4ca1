import server/scenarios
import ./scenes { admin, set_fee, sign_up, with_server }

test "a fee is unallocated until something is read, and can be corrected" with scenarios {
  with_server(() => {
    (staff, ada) = (admin(), sign_up("ada"))
    expect staff.get("/readers/{ada.id}/fees/2027-01").status() == 404
    for kobo in [150_000, 150_000, 90_000, 0] {
      set_fee(staff, ada, "2027-01", kobo)
      fee = staff.get("/readers/{ada.id}/fees/2027-01")
      expect fee.int_at("distributable_kobo") == kobo and fee.int_at("unallocated_kobo") == kobo
    }
  })
}

test "a fee needs staff, a member, a month and a whole number of kobo" with scenarios {
  with_server(() => {
    (staff, ada) = (admin(), sign_up("ada"))
    (path, body) = ("/readers/{ada.id}/fees/2027-01", `{"distributable_kobo":1}`)
    expect ada.client.put(path, body).status() == 403
    expect staff.put("/readers/nobody/fees/2027-01", body).status() == 404
    expect staff.put("/readers/{ada.id}/fees/2027-13", body).status() == 404
    for kobo in ["-1", "1.5", "1000000001"] {
      expect staff.put(path, body.replace("1", kobo)).status() == 400
    }
  })
}
