// The `Idempotency-Key`s of fees, corrections of an author and password resets. The store's own
// keys aren't enough for these. It keeps them apart for each caller, so it takes a colleague's
// repeat for a new write. And it keeps nothing of a request that has a password, so it takes any
// reset for a repeat of any other.
//
// All three have one shape. First come the refusals that even a repeat gets, such as for an unknown
// member, or for naming yourself as an author. Then the change is made inside `UsedKeys.once`, and
// the handler passes any refusal to `answer_for`. They only differ in these ways:
// - A fee or a correction is a repeat whoever sends it, so that it can't undo a later one. It gets
//   204, since all that it asks for was done.
// - A reset's key is its admin's own, or two admins who chose the same key could be told that a
//   reset was done when it wasn't. A repeat gets 409, since its password may differ and isn't set.
// - A used key comes before different refusals, which `KeyedWrite.key_overrules` lists.
import error
import server/http { Request, Response }
import server/rules
import server/store
import ./book { BookId }
import ./months { Month }
import ./split { Fee }
import ./state { database }

pub type KeyedWrite =
  | fee(reader: Str, month: Month, fee: Fee)
  | correction(book: BookId, author: Str)
  | reset(admin: Str, member: Str)

// Whether a used key decides the answer, in place of a refusal with this status. The store gives
// its own 409 before the change runs, if the caller has used the key for anything else.
fn KeyedWrite.key_overrules(self, status: Int) -> Bool {
  match self {
    // A repeat gets 204 even then.
    :fee(_, _, _) => status == 409
    // Nothing calls for this to differ from a fee, but clients have always had the store's 409.
    :correction(_, _) => false
    // The store's `already_done` may be for another member, and a bad password's 400 precedes it.
    :reset(_, _) => status is 400 | 409
  }
}

// The request's key, shortened to fit in a table's.
pub fn sent_with(request: Request) -> Text? {
  // `database.write` refuses a key that can't be read, with a code of its own.
  key = try (request.header("idempotency-key") catch error.Error { status: 400, .. } { none })
  rules.bounded_key(key)
}

// Answers a write that was refused: as its key says if that comes first, or else with the refusal.
pub fn answer_for(take refusal: error.Error, key: Text?, write: KeyedWrite) -> Response {
  if write.key_overrules(refusal.status) and database.state().used_keys.is_done(key, write) {
    return http.empty(204)
  }

  fail refusal
}

// Colleagues may use one key for different requests, so no table goes by the key alone.
pub type UsedKeys {
  // By key, reader, month and amount.
  pub readonly fees: store.Table<(Text, Text, Month, Fee), ()> = store.Table(),
  // By key, book and author.
  pub readonly corrections: store.Table<(Text, BookId, Text), ()> = store.Table(),
  // The member whose password was reset, by key and admin.
  pub readonly resets: store.Table<(Text, Text), Text> = store.Table(),
}

pub UsedKeys is store.Tables

pub fn UsedKeys.new() -> UsedKeys { UsedKeys {} }

// Makes the change and remembers it, unless that write has already been done under this key.
pub inline fn UsedKeys.once(
  edit self,
  key: Text?,
  write: KeyedWrite,
  change: fn() fails error.Error,
) {
  if @is_done(key, write) { return }
  change()
  sent = key else return
  match write {
    :fee(reader, month, fee) => @fees.insert((sent, reader, month, fee), ())
    :correction(book, author) => @corrections.insert((sent, book, author), ())
    :reset(admin, member) => @resets.insert((sent, admin), member)
  }
}

// This fails for a reset under a used key, which is never answered as done.
fn UsedKeys.is_done(self, key: Text?, write: KeyedWrite) -> Bool {
  sent = key else return false
  match write {
    :fee(reader, month, fee) => @fees.has((sent, reader, month, fee))
    :correction(book, author) => @corrections.has((sent, book, author))
    :reset(admin, member) => {
      earlier = @resets.get((sent, admin)) else return false
      fail second_reset(is_same_member: earlier == member)
    }
  }
}

// These causes give the reply the same headers as the store's own refusals of a key.
fn second_reset(is_same_member: Bool) -> error.Error {
  if is_same_member {
    return error.new_with_cause(
      409,
      "that password was already reset under this key, and isn't set again",
      :key_conflict,
      code: "already_done",
    )
  }

  error.new_with_cause(
    409,
    "this key was already used for a different request",
    :key_conflict,
    code: "key_reused",
  )
}
