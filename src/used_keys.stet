// What staff have done under each `Idempotency-Key`, where the store's own keys don't tell us. It
// keeps them apart for each caller, so it takes a colleague's repeat for a new write. And it keeps
// nothing of a request that has a password, so it takes any reset for a repeat of any other.
import error
import server/http { Request }
import server/rules
import server/store
import ./book { BookId }
import ./months { Month }
import ./split { Fee }

// The request's key, shortened to fit in a table's.
pub fn sent_with(request: Request) -> Text? {
  // `database.write` refuses a key that can't be read, with a code of its own.
  key = try (request.header("idempotency-key") catch error.Error { status: 400, .. } { none })
  rules.bounded_key(key)
}

// Colleagues may use one key for different requests, so no table goes by the key alone.
pub type UsedKeys {
  // By key, reader, month and amount.
  pub readonly fees: store.Table<(Text, Text, Month, Fee), ()> = store.Table(),
  // By key, book and author.
  pub readonly corrections: store.Table<(Text, BookId, Text), ()> = store.Table(),
  // The member whose password was reset, by key and admin.
  pub readonly resets: store.Table<(Text, Text), Text> = store.Table(),
}

pub UsedKeys is store.Tables

pub fn UsedKeys.new() -> UsedKeys { UsedKeys {} }

pub fn UsedKeys.has_fee(self, key: Text?, reader: Str, month: Month, fee: Fee) -> Bool {
  key is some(sent) and @fees.has((sent, reader, month, fee))
}

pub fn UsedKeys.add_fee(edit self, key: Text?, reader: Str, month: Month, fee: Fee) {
  if key is some(sent) { @fees.insert((sent, reader, month, fee), ()) }
}

pub fn UsedKeys.has_correction(self, key: Text?, id: BookId, author: Str) -> Bool {
  key is some(sent) and @corrections.has((sent, id, author))
}

pub fn UsedKeys.add_correction(edit self, key: Text?, id: BookId, author: Str) {
  if key is some(sent) { @corrections.insert((sent, id, author), ()) }
}

// Whose password this admin reset under this key.
pub fn UsedKeys.member_reset(self, key: Text?, admin: Str) -> Text? {
  @resets.get((try key, admin))
}

pub fn UsedKeys.add_reset(edit self, key: Text?, admin: Str, member: Str) {
  if key is some(sent) { @resets.insert((sent, admin), member) }
}
