// What staff have done under each `Idempotency-Key`, where the store's own keys don't tell us. It
// keeps them apart for each caller, so it takes a colleague's repeat for a new write.
import error
import server/http { Request }
import server/rules
import server/store
import ./book { BookId }
import ./months { Month }
import ./split { Fee }

// The request's key, shortened to fit in a table's.
pub fn sent_with(request: Request) -> Text? {
  // `database.write` refuses a key that can't be read, with a code of its own.
  key = try (request.header("idempotency-key") catch error.Error { status: 400, .. } { none })
  rules.bounded_key(key)
}

// The whole request is in each row's key, since colleagues may use one key for different ones.
pub type UsedKeys {
  // By key, reader, month and amount.
  pub readonly fees: store.Table<(Text, Text, Month, Fee), ()> = store.Table(),
  // By key, book and author.
  pub readonly corrections: store.Table<(Text, BookId, Text), ()> = store.Table(),
}

pub UsedKeys is store.Tables

pub fn UsedKeys.new() -> UsedKeys { UsedKeys {} }

pub fn UsedKeys.has_fee(self, key: Text?, reader: Str, month: Month, fee: Fee) -> Bool {
  key is some(sent) and @fees.has((sent, reader, month, fee))
}

pub fn UsedKeys.add_fee(edit self, key: Text?, reader: Str, month: Month, fee: Fee) {
  if key is some(sent) { @fees.insert((sent, reader, month, fee), ()) }
}

pub fn UsedKeys.has_correction(self, key: Text?, id: BookId, author: Str) -> Bool {
  key is some(sent) and @corrections.has((sent, id, author))
}

pub fn UsedKeys.add_correction(edit self, key: Text?, id: BookId, author: Str) {
  if key is some(sent) { @corrections.insert((sent, id, author), ()) }
}
