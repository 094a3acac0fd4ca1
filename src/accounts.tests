import json
import server/scenarios { Reply, TestClient, anonymous, as_user, power_loss, start }
import ./scenes { add_book, admin, post_password, sign_up, with_server }

test "only an admin appoints and dismisses finance staff" with scenarios {
  with_server(() => {
    (boss, fin, ann) = (admin(), sign_up("fin"), sign_up("ann"))
    expect fin.client.put("/members/{fin.id}/role", `{"role":"finance"}`).status() == 403

    expect boss.put("/members/{fin.id}/role", `{"role":"finance"}`).status() == 204
    expect add_book(fin.client, 1, ann, [100]).status() == 201
    expect fin.client.put("/members/{ann.id}/role", `{"role":"finance"}`).status() == 403

    expect boss.put("/members/{fin.id}/role", `{"role":"member"}`).status() == 204
    expect add_book(fin.client, 2, ann, [100]).status() == 403
    expect boss.put("/members/nobody/role", `{"role":"finance"}`).status() == 404
  })
}

fn try_password(path: Str, name: Str, password: Str) -> Reply {
  anonymous().post(path, json.object().put("name", name).put("password", password).finish())
}

fn login_status(name: Str, password: Str) -> Int { try_password("/login", name, password).status() }
fn token_status(client: TestClient) -> Int { client.get("/author/books").status() }
fn refusal(reply: Reply) -> Text { "{reply.status()} {reply.text_at("error")}" }

test "a changed password shuts out the old one and every earlier token" with scenarios {
  with_server(() => {
    (ada, other_phone, obi) = (sign_up("ada"), scenes.log_in("ada"), sign_up("obi"))
    changed = post_password(ada.client, "ada password", "a better password")
    expect changed.status() == 200 and changed.text_at("id") == ada.id

    if each(false, true) {
      power_loss()
      start([])
    }

    expect token_status(ada.client) == 401 and token_status(other_phone.client) == 401
    expect token_status(as_user("ada").with_login(changed)) == 200
    expect token_status(obi.client) == 200
    expect login_status("ada", "ada password") == 401

    login = try_password("/login", "ada", "a better password")
    expect login.status() == 200
    expect login.body == changed.body.replace(changed.text_at("token"), login.text_at("token"))
  })
}

test "a refused change leaves the password and the session as they were" with scenarios {
  with_server(() => {
    ada = sign_up("ada").client
    expect refusal(post_password(ada, "a wrong guess", "a better password")) == "403 bad_password"
    expect refusal(post_password(ada, "ada password", "x")) == "400 bad_password"
    expect refusal(ada.post("/password", `{"old_password":"ada password"}`)) == "400 bad_password"
    expect post_password(anonymous(), "ada password", "a better password").status() == 401

    expect token_status(ada) == 200 and login_status("ada", "ada password") == 200
    expect login_status("ada", "a better password") == 401
  })
}

// Too short, too long, too common, and the name Adébayo-Strauss in several spellings.
const bad_passwords: List<Text> = [
  "",
  "7 chars",
  "x".repeat(4_097),
  "iloveyou",
  "Adébayo-Strauss",
  " ADÉBAYO-STRAUSS ",
  "Ade\u{301}bayo-Strauß",
]

test "a password that joining refuses can't replace another" with scenarios {
  with_server(() => {
    (name, password) = ("Adébayo-Strauss", "a good password")
    for bad in bad_passwords {
      expect refusal(try_password("/join", name, bad)) == "400 bad_password"
    }

    joined = try_password("/join", name, password)
    client = as_user("ade").with_login(joined)
    for bad in bad_passwords {
      expect refusal(post_password(client, password, bad)) == "400 bad_password"
    }

    expect token_status(client) == 200 and login_status(name, password) == 200
  })
}

// Keys are kept for decades and without a limit, so anyone who could store them could fill memory.
test "someone who isn't staff stores no idempotency key" with scenarios {
  with_server(() => {
    form = "name=ada&password=ada+password"
    _ = anonymous().with_header("idempotency-key", "1").post("/join", form, :form)
    login = anonymous().with_header("idempotency-key", "2").post("/login", form, :form)
    ada = as_user("ada").with_login(login).with_header("idempotency-key", "3")
    changed = post_password(ada, "ada password", "a better password")
    leaving = as_user("ada").with_login(changed).with_header("idempotency-key", "4")
    expect leaving.post("/logout", "").status() == 204
    expect scenarios.stored_rows("kit_keys_used").is_empty()
  })
}
