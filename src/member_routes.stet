// The routes for signing up, logging in and out, replacing passwords and appointing staff. Members
// aren't deleted, since closed statements refer to them.
import error
import json { Json }
import unicode
import server/account { Password }
import server/http { Anyone, NoLimit, Request, Response, SignedIn, Staff }
import server/members { Members }
import server/verbs { Verbs }
import ./state { admin_role, database, finance_role }
import ./used_keys

pub fn add_routes(edit router: http.Router<Text>) {
  router.write("POST /logout", log_out)
  router.write("PUT /members/:id/role", set_role)

  // These hash a password, so they get a longer time limit.
  router.with(members.slow, group => {
    group.write("POST /join", join)
    group.write("POST /login", log_in)
    group.write("POST /password", change_password)
    group.write("PUT /members/:id/password", reset_password)
  })
}

// Outside a change, read the members after the state, in case someone has only just joined.
pub fn name_of(people: Members, id: Str) -> Text {
  people.get(id)?.name else panic("members are never deleted")
}

// server/members limits the rate of these two itself.
fn join(_: Anyone<NoLimit>, request: Request) -> Response {
  members.sign_up_by_name(request, database)
}

fn log_in(_: Anyone<NoLimit>, request: Request) -> Response {
  members.log_in_by_name(request, database)
}

fn log_out(caller: SignedIn<Text>, request: Request) -> Response {
  members.log_out(request, caller, database)
}

// server/members holds a new password to all of joining's rules but this one.
fn refuse_name_as_password(name: Str, password: Str) {
  if unicode.name_key(password) == unicode.name_key(name) {
    fail error.bad_request("the password can't be the member's name", code: "bad_password")
  }
}

// It's read as text, since a `Password` can't be compared with a name.
fn new_password_in(request: Request, field: Literal) -> Text {
  account.text_in(request, field) catch error.Error { status: 400, .. } {
    fail error.bad_request("the new password is missing, or isn't text", code: "bad_password")
  }
}

fn change_password(caller: SignedIn<Text>, request: Request) -> Response {
  current = account.password_in(request, "old_password")
  new = new_password_in(request, "new_password")
  members.new_password(request, caller, current, Password(new), database, (_, member) => {
    refuse_name_as_password(member.name, new)
    member.to_response()
  })
}

fn reset_password(caller: Staff<Text>, request: Request, id: Str) -> Response {
  claim if caller.role < admin_role { members.set_password never called }

  if caller.role < admin_role { fail error.forbidden("only an admin resets a password") }
  key = used_keys.sent_with(request)
  replace_password(caller, request, key, id) catch refusal {
    used_keys.answer_for(refusal, key, :reset(caller.id, id))
  }
}

fn replace_password(admin: Staff<Text>, request: Request, key: Text?, id: Str) -> Response {
  new = new_password_in(request, "password")
  hash = members.hash_password(new, database)
  database.write(request, admin, (state, tx) => {
    member = error.found(tx.members.get(id))
    state.used_keys.once(key, :reset(admin.id, id), () => {
      members.set_password(edit tx, id, hash, members.as_staff(admin), database)

      // This comes last, so that someone who's outranked can't use it to guess the name.
      refuse_name_as_password(member.name, new)
    })

    http.empty(204)
  })
}

table Role | level: Int {
  member   | 0
  finance  | finance_role
}

data NewRole is Json { role: Role }

fn set_role(caller: Staff<Text>, request: Request, id: Str, new: NewRole) -> Response {
  claim if caller.role < admin_role { members.set_role never called }

  if caller.role < admin_role { fail error.forbidden("only an admin appoints finance staff") }
  database.write(request, caller, (_, tx) => {
    members.set_role(edit tx, id, new.role.level, members.as_staff(caller), database)
    http.empty(204)
  })
}
