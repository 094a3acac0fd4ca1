import json
import tasks
import server/scenarios { Reply, TestClient, anonymous, as_user, kill, power_loss, start }
import ./scenes {
  Person, add_book, admin, before_holds, close, member_before_holds, outcome, post_password,
  put_fee, put_password, put_role, report, set_fee, sign_up, sign_up_as_finance, viewed, with_key,
  with_old_data, with_server,
}
import ./shop { Shop, open_shop }

test "only an admin appoints and dismisses finance staff" with scenarios {
  with_server(() => {
    (boss, fin, ann) = (admin(), sign_up("fin"), sign_up("ann"))
    expect put_role(fin.client, fin.id, "finance").status() == 403

    expect put_role(boss, fin.id, "finance").status() == 204
    expect add_book(fin.client, 1, ann, [100]).status() == 201
    expect put_role(fin.client, ann.id, "finance").status() == 403

    expect put_role(boss, fin.id, "member").status() == 204
    expect add_book(fin.client, 2, ann, [100]).status() == 403
    expect put_role(boss, "nobody", "finance").status() == 404
  })
}

fn try_password(path: Str, name: Str, password: Str) -> Reply {
  anonymous().post(path, json.object().put("name", name).put("password", password).finish())
}

fn login_status(name: Str, password: Str) -> Int { try_password("/login", name, password).status() }
fn token_status(client: TestClient) -> Int { client.get("/author/books").status() }

test "a changed password shuts out the old one and every earlier token" with scenarios {
  with_server(() => {
    (ada, other_phone, obi) = (sign_up("ada"), scenes.log_in("ada"), sign_up("obi"))
    changed = post_password(ada.client, "ada password", "a better password")
    expect changed.status() == 200 and changed.text_at("id") == ada.id

    if each(false, true) {
      power_loss()
      start([])
    }

    expect token_status(ada.client) == 401 and token_status(other_phone.client) == 401
    expect token_status(as_user("ada").with_login(changed)) == 200
    expect token_status(obi.client) == 200
    expect login_status("ada", "ada password") == 401

    login = try_password("/login", "ada", "a better password")
    expect login.status() == 200
    expect login.body == changed.body.replace(changed.text_at("token"), login.text_at("token"))
  })
}

test "a refused change leaves the password and the session as they were" with scenarios {
  with_server(() => {
    ada = sign_up("ada").client
    expect outcome(post_password(ada, "a wrong guess", "a better password")) == "403 bad_password"
    expect outcome(post_password(ada, "ada password", "x")) == "400 bad_password"
    expect outcome(ada.post("/password", `{"old_password":"ada password"}`)) == "400 bad_password"
    expect post_password(anonymous(), "ada password", "a better password").status() == 401

    expect token_status(ada) == 200 and login_status("ada", "ada password") == 200
    expect login_status("ada", "a better password") == 401
  })
}

test "a reset shuts out the old password and tokens, and the member keeps the rest" with scenarios {
  with_server(() => {
    (boss, ann, ada) = (admin(), sign_up("ann"), sign_up("ada"))
    _ = add_book(boss, 1, ann, [100])
    for (reader, month) in [(ada, "2026-11"), (ann, "2026-12")] {
      set_fee(boss, reader, month, 100_000)
      expect report(reader, [viewed(1, 0, 100, month)]).int_at("counted") == 1
    }

    paths = ["/author/books", "/reading/1", "/author/months/2026-11"]
    seen = paths.map(path => ann.client.get(path).body)
    expect put_password(boss, ann.id, "a better password").status() == 204

    if each(false, true) {
      power_loss()
      start([])
    }

    expect token_status(ann.client) == 401 and login_status("ann", "ann password") == 401
    expect token_status(ada.client) == 200

    login = try_password("/login", "ann", "a better password")
    client = as_user("ann").with_login(login)
    expect login.text_at("id") == ann.id
    expect client.get("/author/months/2026-11").int_at("earnings.total_kobo") == 100_000
    expect paths.map(path => client.get(path).body) == seen
    expect boss.get("/readers/{ann.id}/fees/2026-12").int_at("distributable_kobo") == 100_000
  })
}

test "only an admin resets a password, and a refusal changes nothing" with scenarios {
  with_server(() => {
    (boss, fin, ann, ada) = (scenes.log_in("boss"), sign_up("fin"), sign_up("ann"), sign_up("ada"))
    expect put_role(boss.client, fin.id, "finance").status() == 204

    new = "a better password"
    for other in [fin, ada] {
      expect put_password(other.client, ann.id, new).status() == 403
    }

    expect put_password(anonymous(), ann.id, new).status() == 401
    expect put_password(boss.client, "nobody", new).status() == 404
    expect outcome(put_password(boss.client, boss.id, new)) == "403 outranked"
    expect outcome(put_password(boss.client, ann.id, "x")) == "400 bad_password"
    expect token_status(ann.client) == 200 and login_status("ann", "ann password") == 200
    expect token_status(boss.client) == 200 and login_status("boss", "boss password") == 200

    expect put_password(boss.client, fin.id, new).status() == 204
    set_fee(as_user("fin").with_login(try_password("/login", "fin", new)), ada, "2026-11", 500)
  })
}

test "a reset that's repeated under its key doesn't bring its password back" with scenarios {
  with_server(() => {
    (boss, ann) = (with_key(admin(), "reset-1"), sign_up("ann"))
    expect put_password(boss, ann.id, "for one day only").status() == 204
    client = as_user("ann").with_login(try_password("/login", "ann", "for one day only"))
    changed = post_password(client, "for one day only", "a better password")

    expect outcome(put_password(boss, ann.id, "for one day only")) == "409 already_done"
    expect login_status("ann", "for one day only") == 401
    expect token_status(as_user("ann").with_login(changed)) == 200
  })
}

test "a reset of another member under a used key is refused, and not called done" with scenarios {
  with_server(() => {
    (boss, ann, bo) = (admin(), sign_up("ann"), sign_up("bo"))
    keyed = with_key(boss, "r")
    expect put_password(keyed, ann.id, "a better password").status() == 204
    for _ in 0..2 {
      expect outcome(put_password(keyed, bo.id, "a better password")) == "409 key_reused"
      expect token_status(bo.client) == 200 and login_status("bo", "bo password") == 200
      kill()
      start([])
    }

    for password in ["a better password", "yet another password"] {
      expect outcome(put_password(keyed, ann.id, password)) == "409 already_done"
    }

    expect login_status("ann", "a better password") == 200
    expect login_status("ann", "yet another password") == 401
    fresh = with_key(boss, "s")
    expect put_password(fresh, bo.id, "a better password").status() == 204
    expect token_status(bo.client) == 401
  })
}

test "of three resets under one key at once, one is done and the others say which" with scenarios {
  with_server(() => {
    (keyed, ann, bo) = (with_key(admin(), "r"), sign_up("ann"), sign_up("bo"))
    people = [ann, ann, bo]
    replies = simulate(only: [], () => tasks.map_index(3, i => {
      put_password(keyed, people[i].id, "a better password")
    }))

    is_bo_reset = replies[2].status() == 204
    expect replies.filter(it => it.status() != 204).map(it => outcome(it)).sorted()
      == [if is_bo_reset { "409 key_reused" } else { "409 already_done" }, "409 key_reused"]
    expect (token_status(ann.client), token_status(bo.client))
      == if is_bo_reset { (200, 401) } else { (401, 200) }
  })
}

test "a reset's key that an earlier version saved still stops its repeat" with scenarios {
  with_old_data(before_holds, () => {
    (boss, ann) = (member_before_holds("boss").client, member_before_holds("ann"))
    keyed = with_key(boss, "r")
    expect outcome(put_password(keyed, ann.id, "another password")) == "409 already_done"
    expect token_status(ann.client) == 200
  })
}

test "a thief who logs in and changes the password during a reset is still shut out"
    with scenarios {
  with_server(() => {
    (boss, ann) = (admin(), sign_up("ann"))
    replies = simulate(only: [], () => tasks.map_index(3, i => match i {
      0 => try_password("/login", "ann", "ann password")
      1 => post_password(ann.client, "ann password", "the thief's choice")
      else => put_password(boss, ann.id, "a better password")
    }))

    expect replies[2].status() == 204 and token_status(ann.client) == 401
    for stolen in replies[..2] {
      if stolen.status() == 200 {
        expect token_status(as_user("ann").with_login(stolen)) == 401
      }
    }

    expect login_status("ann", "ann password") == 401
    expect login_status("ann", "the thief's choice") == 401
    expect login_status("ann", "a better password") == 200
  })
}

// Too short, too long, too common, and the name Adébayo-Strauss in several spellings.
const bad_passwords: List<Text> = [
  "",
  "7 chars",
  "x".repeat(4_097),
  "iloveyou",
  "Adébayo-Strauss",
  " ADÉBAYO-STRAUSS ",
  "Ade\u{301}bayo-Strauß",
]

test "a password that joining refuses can't replace another" with scenarios {
  with_server(() => {
    (name, password) = ("Adébayo-Strauss", "a good password")
    for bad in bad_passwords {
      expect outcome(try_password("/join", name, bad)) == "400 bad_password"
    }

    joined = try_password("/join", name, password)
    (boss, client) = (admin(), as_user("ade").with_login(joined))
    for bad in bad_passwords {
      expect outcome(post_password(client, password, bad)) == "400 bad_password"
      expect outcome(put_password(boss, joined.text_at("id"), bad)) == "400 bad_password"
    }

    expect token_status(client) == 200 and login_status(name, password) == 200
  })
}

// Keys are kept for decades and without a limit, so anyone who could store them could fill memory.
test "someone who isn't staff stores no idempotency key" with scenarios {
  with_server(() => {
    form = "name=ada&password=ada+password"
    _ = with_key(anonymous(), "1").post("/join", form, :form)
    login = with_key(anonymous(), "2").post("/login", form, :form)
    ada = with_key(as_user("ada").with_login(login), "3")
    changed = post_password(ada, "ada password", "a better password")
    leaving = with_key(as_user("ada").with_login(changed), "4")
    expect leaving.post("/logout", "").status() == 204
    expect scenarios.stored_rows("kit_keys_used").is_empty()
  })
}

fn restart_with_admin(name: Str, role: Int?) -> Person {
  var settings: List<Text> = ["ADMIN_NAME={name}", "ADMIN_PASSWORD={name} password"]
  if role is some(number) { settings.push("ADMIN_ROLE={number}") }
  start(settings)
  scenes.log_in(name)
}

fn expect_outranked(staff: Person, member: Person) {
  expect outcome(put_role(staff.client, member.id, "member")) == "403 outranked"
  expect outcome(put_password(staff.client, member.id, "a better password")) == "403 outranked"
}

test "a higher admin dismisses a lower, whom the settings don't bring back" with scenarios {
  with_server(() => {
    boss = scenes.log_in("boss")
    chief = restart_with_admin("chief", 3)
    expect_outranked(boss, chief)

    expect put_role(chief.client, boss.id, "member").status() == 204
    fee = put_fee(boss.client, boss.id, "2026-11", 1)
    expect fee.status() == 403 and close(boss.client, "2026-11").status() == 403
    expect put_password(chief.client, boss.id, "a better password").status() == 204

    start(["ADMIN_NAME=boss", "ADMIN_PASSWORD=boss password", "ADMIN_ROLE=4"])
    expect login_status("boss", "boss password") == 401
    expect try_password("/login", "boss", "a better password").int_at("role") == 0
  })
}

test "a reset that's under way when its admin is dismissed doesn't land afterward" with scenarios {
  with_server(() => {
    (boss, ann, chief) = (scenes.log_in("boss"), sign_up("ann"), restart_with_admin("chief", 3))
    sender = boss.client.with_slow_body(each(0s, 5s))
    _ = simulate(only: [], () => tasks.map_index(2, i => {
      if i == 0 { return put_password(sender, ann.id, "the boss's choice") }
      expect put_role(chief.client, boss.id, "finance").status() == 204
      put_password(chief.client, ann.id, "a better password")
    }))

    expect login_status("ann", "the boss's choice") == 401
    expect login_status("ann", "a better password") == 200
  })
}

test "two admins who were added without a role can't touch each other" with scenarios {
  with_server(() => {
    (boss, peer) = (scenes.log_in("boss"), restart_with_admin("peer", none))
    expect try_password("/login", "peer", "peer password").int_at("role") == 2
    expect_outranked(boss, peer)
    expect_outranked(peer, boss)
  })
}

test "the settings change neither the role nor the password of someone who joined" with scenarios {
  with_server(() => {
    _ = sign_up("ada")
    start(["ADMIN_NAME={each("ada", "ADA")}", "ADMIN_PASSWORD=a better password", "ADMIN_ROLE=3"])
    expect login_status("ada", "a better password") == 401
    expect try_password("/login", "ada", "ada password").int_at("role") == 0
  })
}

test "a bad ADMIN_ROLE stops the service before it touches the data" with scenarios {
  with_server(() => {
    kill()
    saved = scenarios.stored_rows()
    for role in ["1", "1001", "high", "0", "-2", "2.5", ""] {
      ended =
        scenarios.run_command("ADMIN_NAME=chief ADMIN_PASSWORD=chief-password ADMIN_ROLE={role}")
      expect ended.exit_code == 2 and ended.stderr.contains("ADMIN_ROLE")
    }

    expect scenarios.stored_rows() == saved
  })
}

fn member_with_role(name: Str, role: Int) -> Person {
  if role >= 2 { return restart_with_admin(name, role) }
  if role == 1 { sign_up_as_finance(name) } else { sign_up(name) }
}

test "just an admin of a higher role changes another's role or password" with scenarios {
  (ada_role, obi_role) = (each(0, 1, 2, 3, 1_000), each(0, 1, 2, 3, 1_000))
  with_server(() => {
    (ada, obi) = (member_with_role("ada", ada_role), member_with_role("obi", obi_role))
    is_allowed = ada_role >= 2 and ada_role > obi_role
    (status, password) = if is_allowed { (204, "a better password") } else { (403, "obi password") }

    expect put_password(ada.client, obi.id, "a better password").status() == status
    expect token_status(obi.client) == if is_allowed { 401 } else { 200 }
    expect try_password("/login", "obi", password).int_at("role") == obi_role

    expect put_role(ada.client, obi.id, "finance").status() == status
    role = try_password("/login", "obi", password).int_at("role")
    expect role == if is_allowed { 1 } else { obi_role }
  })
}

test "a refused reset leaves its key free, and a used key comes before other refusals"
    with scenarios {
  with_server(() => {
    (shop, fin) = (open_shop(), sign_up_as_finance("fin").client)
    Shop { boss, ann, bo, .. } = shop
    shop.close("2026-10")
    (keyed, ade, good) = (with_key(boss, "r"), sign_up("adebayo-strauss"), "a better password")
    expect outcome(put_password(keyed, ade.id, "adebayo-strauss")) == "400 bad_password"
    expect token_status(ade.client) == 200
    expect outcome(put_password(keyed, bo.id, good)) == "204"

    expect outcome(put_password(keyed, "nobody", good)) == "409 key_reused"
    expect outcome(put_password(keyed, scenes.log_in("boss").id, good)) == "409 key_reused"
    expect outcome(put_password(keyed, ann.id, "x")) == "409 key_reused"
    expect outcome(put_password(keyed, bo.id, "x")) == "409 already_done"
    expect put_password(with_key(fin, "r"), bo.id, good).status() == 403
  })
}

test "logging out ends just that session, even after a restart" with scenarios {
  with_server(() => {
    shop = open_shop()
    shop.close("2026-10")
    (first, second) = (shop.ada.client, scenes.log_in("ada").client)
    expect first.post("/logout", "").status() == 204
    kill()
    start([])
    expect first.get("/books/1").status() == 401 and second.get("/books/1").status() == 200
  })
}
