// The stored data, and the changes that take more than one part of it. Rows are kept in memory, and
// each change is synced to a log on disk before its response is sent.
import error
import server/saved_state { Tx }
import server/store
import ./book { BookId, Books, ChapterId, Handover }
import ./credits { Credits }
import ./ledger { Ledger }
import ./months { Month }
import ./payouts { Payouts }
import ./reading { Reading }
import ./split { Fee }
import ./state_rules
import ./used_keys { UsedKeys }

// Everyone who signs up has role 0, and is a reader, an author or both. Every role from
// `admin_role` up is an admin.
pub const finance_role = 1
pub const admin_role = 2

pub type State {
  pub books: Books = store.Table(),
  pub reading: Reading = Reading(),
  pub ledger: Ledger = Ledger(),
  pub credits: Credits = Credits(),
  pub payouts: Payouts = Payouts(),
  pub used_keys: UsedKeys = UsedKeys(),
}

pub State is store.Tables

// Records a fee or corrects one, unless anyone has already sent just that under this key.
pub fn State.record_fee(edit self, key: Text?, reader: Str, month: Month, fee: Fee, now: Moment) {
  spec is_repeat =
    key is some(sent) and (old @used_keys).fees.row((sent, reader, month, fee)) is not none
  spec is_saved = (old @ledger).splits.row((reader, month)) is not none
  spec is_in_range = months.name(month).year >= 2010 and month - months.containing(now) <= 24
  claim succeeds == (is_repeat or is_saved or is_in_range)
  claim if is_repeat or fails {
    identical(self, old self)
  } else {
    @ledger.fee(reader, month) == fee
  }

  claim if succeeds and key is some(sent) {
    @used_keys.fees.row((sent, reader, month, fee)) is not none
  }

  @used_keys.once(key, :fee(reader, month, fee), () => {
    if not @ledger.splits.has((reader, month)) { refuse_month_out_of_range(month, now) }
    @ledger.set_fee(reader, month, fee)
  })
}

// A fee can't be removed, and a reader's first one decides which views are too early to count.
const first_fee_month = 2010 * 12
const max_months_ahead = 24

fn refuse_month_out_of_range(month: Month, now: Moment) {
  if not (first_fee_month <= month <= months.containing(now) + max_months_ahead) {
    fail error.bad_request(
      "a new fee's month has to be from 2010-01 to 24 months from now",
      code: "month_out_of_range",
    )
  }
}

pub fn State.close_month(edit self, month: Month, now: Moment) {
  @ledger.close(month, now, @books)
  @credits.catch_up(@ledger, @books)
}

// Gives a book to this author, unless anyone has already sent just that under this key.
pub fn State.correct_author(edit self, key: Text?, staff: Str, id: BookId, author: Str) {
  spec is_repeat =
    key is some(sent) and (old @used_keys).corrections.row((sent, id, author)) is not none
  claim succeeds == ((old @books).row(id) is not none and author != staff)
  claim if is_repeat or fails {
    identical(self, old self)
  } else {
    @books.row(id)?.author == author
  }

  claim @books.differs_only_at(old @books, id)
    and identical(self, State { ..old self, books: @books, used_keys: @used_keys })
  claim identical(@used_keys.fees, old @used_keys.fees)
    and identical(@used_keys.resets, old @used_keys.resets)
  claim if succeeds and key is some(sent) {
    @used_keys.corrections.row((sent, id, author)) is not none
  }

  if not @books.has(id) { fail error.not_found() }
  if author == staff {
    fail error.forbidden("someone else has to make you a book's author", code: "own_payment")
  }

  @used_keys.once(key, :correction(id, author), () => give_book(edit @books, id, author, @ledger))
}

// No entry changes, since each is kept under its book. Statements read the handover.
fn give_book(edit books: Books, id: BookId, author: Str, ledger: Ledger) {
  var book = books.get(id) else panic("the caller found it")
  if author == book.author { return }
  earned = ledger.earned_before(id, ledger.first_open).values()
  book.hand_over(author, Handover {
    statement: ledger.first_open,
    former: book.author,
    words: earned.sum(entry => entry.words),
    kobo: earned.sum(entry => entry.kobo),
  })

  books.put(id, book)
}

// Each fee is divided by just the words that its reader first read in that month.
pub spec fn State.pays_as_read(self) -> Bool {
  every reader: Text, month: Month, chapter: ChapterId {
    @ledger.paid_words(reader, month, chapter) == @reading.new_words(reader, month, chapter)
  }
}

// Every open statement gives each book to its present author.
pub spec fn State.pays_present_authors(self) -> Bool {
  every id: BookId {
    if @books.row(id) is some(book) { book.is_settled_from(@ledger.first_open) }
  }
}

pub proof fn new_state_is_valid() {
  claim State {}.pays_present_authors()
  claim State {}.pays_as_read() and State {}.ledger.posts_as_shared()
}

pub const database = saved_state.Database<State>.new()

pub State is saved_state.Stored {
  keeps_members = true

  // This runs after every change, whichever route made it. If a rule is broken, nothing is saved.
  fn rules(before: State, after: State, edit tx: Tx) {
    // A new table won't compile until it's listed here. Give it a rule too.
    State { books, reading: _, ledger, credits, payouts, used_keys } = after

    state_rules.for_books(before, after, edit tx)
    state_rules.for_reading(before, after, edit tx)
    state_rules.for_fees(before, after, edit tx)
    state_rules.for_statements(before, after, edit tx)
    state_rules.for_payouts(before, after, edit tx)
    state_rules.for_keys(before, after, edit tx)

    // The proofs in those functions only pass on to the routes while this one has some of its own.
    if not tx.skips_proof {
      // A correction changes nothing but books and keys.
      proved require identical(books, before.books)
        or identical(after, State { ..before, books, used_keys })

      // Paying changes no statement.
      proved require identical(payouts, before.payouts)
        or (identical(ledger, before.ledger) and identical(credits, before.credits))
    }
  }
}
