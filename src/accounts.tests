import server/scenarios
import ./scenes { add_book, admin, sign_up, with_server }

test "only an admin appoints and dismisses finance staff" with scenarios {
  with_server(() => {
    (boss, fin, ann) = (admin(), sign_up("fin"), sign_up("ann"))
    expect fin.client.put("/members/{fin.id}/role", `{"role":"finance"}`).status() == 403

    expect boss.put("/members/{fin.id}/role", `{"role":"finance"}`).status() == 204
    expect add_book(fin.client, 1, ann, [100]).status() == 201
    expect fin.client.put("/members/{ann.id}/role", `{"role":"finance"}`).status() == 403

    expect boss.put("/members/{fin.id}/role", `{"role":"member"}`).status() == 204
    expect add_book(fin.client, 2, ann, [100]).status() == 403
    expect boss.put("/members/nobody/role", `{"role":"finance"}`).status() == 404
  })
}
