import json
import tasks
import server/scenarios { Reply, TestClient, anonymous, as_user, power_loss, start }
import ./scenes {
  add_book, admin, post_password, put_password, report, set_fee, sign_up, viewed, with_server,
}

test "only an admin appoints and dismisses finance staff" with scenarios {
  with_server(() => {
    (boss, fin, ann) = (admin(), sign_up("fin"), sign_up("ann"))
    expect fin.client.put("/members/{fin.id}/role", `{"role":"finance"}`).status() == 403

    expect boss.put("/members/{fin.id}/role", `{"role":"finance"}`).status() == 204
    expect add_book(fin.client, 1, ann, [100]).status() == 201
    expect fin.client.put("/members/{ann.id}/role", `{"role":"finance"}`).status() == 403

    expect boss.put("/members/{fin.id}/role", `{"role":"member"}`).status() == 204
    expect add_book(fin.client, 2, ann, [100]).status() == 403
    expect boss.put("/members/nobody/role", `{"role":"finance"}`).status() == 404
  })
}

fn try_password(path: Str, name: Str, password: Str) -> Reply {
  anonymous().post(path, json.object().put("name", name).put("password", password).finish())
}

fn login_status(name: Str, password: Str) -> Int { try_password("/login", name, password).status() }
fn token_status(client: TestClient) -> Int { client.get("/author/books").status() }
fn refusal(reply: Reply) -> Text { "{reply.status()} {reply.text_at("error")}" }

test "a changed password shuts out the old one and every earlier token" with scenarios {
  with_server(() => {
    (ada, other_phone, obi) = (sign_up("ada"), scenes.log_in("ada"), sign_up("obi"))
    changed = post_password(ada.client, "ada password", "a better password")
    expect changed.status() == 200 and changed.text_at("id") == ada.id

    if each(false, true) {
      power_loss()
      start([])
    }

    expect token_status(ada.client) == 401 and token_status(other_phone.client) == 401
    expect token_status(as_user("ada").with_login(changed)) == 200
    expect token_status(obi.client) == 200
    expect login_status("ada", "ada password") == 401

    login = try_password("/login", "ada", "a better password")
    expect login.status() == 200
    expect login.body == changed.body.replace(changed.text_at("token"), login.text_at("token"))
  })
}

test "a refused change leaves the password and the session as they were" with scenarios {
  with_server(() => {
    ada = sign_up("ada").client
    expect refusal(post_password(ada, "a wrong guess", "a better password")) == "403 bad_password"
    expect refusal(post_password(ada, "ada password", "x")) == "400 bad_password"
    expect refusal(ada.post("/password", `{"old_password":"ada password"}`)) == "400 bad_password"
    expect post_password(anonymous(), "ada password", "a better password").status() == 401

    expect token_status(ada) == 200 and login_status("ada", "ada password") == 200
    expect login_status("ada", "a better password") == 401
  })
}

test "a reset shuts out the old password and tokens, and the member keeps the rest" with scenarios {
  with_server(() => {
    (boss, ann, ada) = (admin(), sign_up("ann"), sign_up("ada"))
    _ = add_book(boss, 1, ann, [100])
    for (reader, month) in [(ada, "2026-11"), (ann, "2026-12")] {
      set_fee(boss, reader, month, 100_000)
      expect report(reader, [viewed(1, 0, 100, month)]).int_at("counted") == 1
    }

    paths = ["/author/books", "/reading/1", "/author/months/2026-11"]
    seen = paths.map(path => ann.client.get(path).body)
    expect put_password(boss, ann.id, "a better password").status() == 204

    if each(false, true) {
      power_loss()
      start([])
    }

    expect token_status(ann.client) == 401 and login_status("ann", "ann password") == 401
    expect token_status(ada.client) == 200

    login = try_password("/login", "ann", "a better password")
    client = as_user("ann").with_login(login)
    expect login.text_at("id") == ann.id
    expect client.get("/author/months/2026-11").int_at("earnings.total_kobo") == 100_000
    expect paths.map(path => client.get(path).body) == seen
    expect boss.get("/readers/{ann.id}/fees/2026-12").int_at("distributable_kobo") == 100_000
  })
}

fn put_role(staff: TestClient, id: Str, role: Str) -> Reply {
  staff.put("/members/{id}/role", json.object().put("role", role).finish())
}

test "only an admin resets a password, and a refusal changes nothing" with scenarios {
  with_server(() => {
    (boss, fin, ann, ada) = (scenes.log_in("boss"), sign_up("fin"), sign_up("ann"), sign_up("ada"))
    expect put_role(boss.client, fin.id, "finance").status() == 204

    new = "a better password"
    for other in [fin, ada] {
      expect put_password(other.client, ann.id, new).status() == 403
    }

    expect put_password(anonymous(), ann.id, new).status() == 401
    expect put_password(boss.client, "nobody", new).status() == 404
    expect refusal(put_password(boss.client, boss.id, new)) == "403 outranked"
    expect refusal(put_password(boss.client, ann.id, "x")) == "400 bad_password"
    expect token_status(ann.client) == 200 and login_status("ann", "ann password") == 200
    expect token_status(boss.client) == 200 and login_status("boss", "boss password") == 200

    expect put_password(boss.client, fin.id, new).status() == 204
    set_fee(as_user("fin").with_login(try_password("/login", "fin", new)), ada, "2026-11", 500)
  })
}

test "a reset that's repeated under its key doesn't bring its password back" with scenarios {
  with_server(() => {
    (boss, ann) = (admin().with_header("idempotency-key", "reset-1"), sign_up("ann"))
    expect put_password(boss, ann.id, "for one day only").status() == 204
    client = as_user("ann").with_login(try_password("/login", "ann", "for one day only"))
    changed = post_password(client, "for one day only", "a better password")

    expect refusal(put_password(boss, ann.id, "for one day only")) == "409 already_done"
    expect login_status("ann", "for one day only") == 401
    expect token_status(as_user("ann").with_login(changed)) == 200
  })
}

test "a thief who logs in and changes the password during a reset is still shut out"
    with scenarios {
  with_server(() => {
    (boss, ann) = (admin(), sign_up("ann"))
    replies = simulate(only: [], () => tasks.map_index(3, i => match i {
      0 => try_password("/login", "ann", "ann password")
      1 => post_password(ann.client, "ann password", "the thief's choice")
      else => put_password(boss, ann.id, "a better password")
    }))

    expect replies[2].status() == 204 and token_status(ann.client) == 401
    for stolen in replies[..2] {
      if stolen.status() == 200 {
        expect token_status(as_user("ann").with_login(stolen)) == 401
      }
    }

    expect login_status("ann", "ann password") == 401
    expect login_status("ann", "the thief's choice") == 401
    expect login_status("ann", "a better password") == 200
  })
}

// Too short, too long, too common, and the name Adébayo-Strauss in several spellings.
const bad_passwords: List<Text> = [
  "",
  "7 chars",
  "x".repeat(4_097),
  "iloveyou",
  "Adébayo-Strauss",
  " ADÉBAYO-STRAUSS ",
  "Ade\u{301}bayo-Strauß",
]

test "a password that joining refuses can't replace another" with scenarios {
  with_server(() => {
    (name, password) = ("Adébayo-Strauss", "a good password")
    for bad in bad_passwords {
      expect refusal(try_password("/join", name, bad)) == "400 bad_password"
    }

    joined = try_password("/join", name, password)
    (boss, client) = (admin(), as_user("ade").with_login(joined))
    for bad in bad_passwords {
      expect refusal(post_password(client, password, bad)) == "400 bad_password"
      expect refusal(put_password(boss, joined.text_at("id"), bad)) == "400 bad_password"
    }

    expect token_status(client) == 200 and login_status(name, password) == 200
  })
}

// Keys are kept for decades and without a limit, so anyone who could store them could fill memory.
test "someone who isn't staff stores no idempotency key" with scenarios {
  with_server(() => {
    form = "name=ada&password=ada+password"
    _ = anonymous().with_header("idempotency-key", "1").post("/join", form, :form)
    login = anonymous().with_header("idempotency-key", "2").post("/login", form, :form)
    ada = as_user("ada").with_login(login).with_header("idempotency-key", "3")
    changed = post_password(ada, "ada password", "a better password")
    leaving = as_user("ada").with_login(changed).with_header("idempotency-key", "4")
    expect leaving.post("/logout", "").status() == 204
    expect scenarios.stored_rows("kit_keys_used").is_empty()
  })
}
