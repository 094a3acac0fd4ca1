// The stored data, and the rules that it follows. Rows are kept in memory, and each change is
// synced to a log on disk before its response is sent.
import error
import server/saved_state { Tx }
import server/store
import ./audit
import ./book { BookId, Books, ChapterId, Handover }
import ./credits { Credits }
import ./holds
import ./ledger { Ledger, earned_in, unallocated_in }
import ./months { Month }
import ./payouts { Advance, PaymentKey, Payouts }
import ./reading { Reading }
import ./split { Fee }
import ./used_keys { UsedKeys }

// Everyone who signs up has role 0, and is a reader, an author or both. Every role from
// `admin_role` up is an admin.
pub const finance_role = 1
pub const admin_role = 2

pub type State {
  pub books: Books = store.Table(),
  pub reading: Reading = Reading(),
  pub ledger: Ledger = Ledger(),
  pub credits: Credits = Credits(),
  pub payouts: Payouts = Payouts(),
  pub used_keys: UsedKeys = UsedKeys(),
}

pub State is store.Tables

// A fee can't be removed, and a reader's first one decides which views are too early to count.
const first_fee_month = 2010 * 12
const max_months_ahead = 24

// Records a fee or corrects one, unless anyone has already sent just that under this key.
pub fn State.record_fee(edit self, key: Text?, reader: Str, month: Month, fee: Fee, now: Moment) {
  spec is_repeat =
    key is some(sent) and (old @used_keys).fees.row((sent, reader, month, fee)) is not none
  spec is_saved = (old @ledger).splits.row((reader, month)) is not none
  spec is_in_range = months.name(month).year >= 2010 and month - months.containing(now) <= 24
  claim succeeds == (is_repeat or is_saved or is_in_range)
  claim if is_repeat or fails {
    identical(self, old self)
  } else {
    @ledger.fee(reader, month) == fee
  }

  claim if succeeds and key is some(sent) {
    @used_keys.fees.row((sent, reader, month, fee)) is not none
  }

  if @used_keys.has_fee(key, reader, month, fee) { return }
  last_month = months.containing(now) + max_months_ahead
  if not (first_fee_month <= month <= last_month or @ledger.splits.has((reader, month))) {
    fail error.bad_request(
      "a new fee's month has to be from 2010-01 to 24 months from now",
      code: "month_out_of_range",
    )
  }

  @ledger.set_fee(reader, month, fee)
  @used_keys.add_fee(key, reader, month, fee)
}

pub fn State.close_month(edit self, month: Month, now: Moment) {
  @ledger.close(month, now, @books)
  @credits.catch_up(@ledger, @books)
}

// No entry changes, since each is kept under its book. Statements read the handover.
pub fn State.correct_author(edit self, staff: Str, id: BookId, author: Str) {
  claim succeeds == ((old @books).row(id) is not none and author != staff)
  claim if succeeds { @books.row(id)?.author == author } else { identical(@books, old @books) }
  claim @books.differs_only_at(old @books, id)
    and identical(self, State { ..old self, books: @books })

  var book = error.found(@books.get(id))
  if author == staff {
    fail error.forbidden("someone else has to make you a book's author", code: "own_payment")
  }

  if author == book.author { return }
  earned = @ledger.earned_before(id, @ledger.first_open).values()
  book.hand_over(author, Handover {
    statement: @ledger.first_open,
    former: book.author,
    words: earned.sum(entry => entry.words),
    kobo: earned.sum(entry => entry.kobo),
  })

  @books.put(id, book)
}

// Each fee is divided by just the words that its reader first read in that month.
pub spec fn State.pays_as_read(self) -> Bool {
  every reader: Text, month: Month, chapter: ChapterId {
    @ledger.paid_words(reader, month, chapter) == @reading.new_words(reader, month, chapter)
  }
}

// Every open statement gives each book to its present author.
pub spec fn State.pays_present_authors(self) -> Bool {
  every id: BookId {
    if @books.row(id) is some(book) { book.is_settled_from(@ledger.first_open) }
  }
}

pub proof fn new_state_is_valid() {
  claim State {}.pays_present_authors()
  claim State {}.pays_as_read() and State {}.ledger.posts_as_shared()
}

pub const database = saved_state.Database<State>.new()

pub State is saved_state.Stored {
  keeps_members = true

  // This runs after every change, whichever route made it. If a rule is broken, nothing is saved.
  fn rules(before: State, after: State, edit tx: Tx) {
    // A new table won't compile until it's listed here.
    State { books, reading, ledger, credits, payouts, used_keys } = after
    is_finance = tx.role >= finance_role

    finance_adds_books = books.all_changes(before.books, (_, _, _) => is_finance)
    tx.guard_rule("only finance staff add or correct books", finance_adds_books)

    // What has been read is stored as positions in a book's chapters.
    books_are_fixed = books.all_changes(before.books, (_, was, now) => {
      was is not some(book)
        or (now is some(kept) and kept.title == book.title and kept.chapters == book.chapters)
    })

    kept_books = tx.keeps_rule("a book keeps its title and chapters", books_are_fixed)
    proved require kept_books

    gives_to_others = books.all_changes(before.books, (_, was, now) => {
      was is not some(book) or book.author == tx.user_id or now?.author != tx.user_id
    })

    kept_giving = tx.keeps_rule("nobody corrects a book's author to themselves", gives_to_others)
    proved require kept_giving

    handed_over = audit.handovers_follow_authors(before, after)
    tx.guard_rule("a corrected book is handed over on the first open statement", handed_over)

    own_reading = reading.histories.all_changes(before.reading.histories, ((reader, _), _, _) => {
      reader == tx.user_id
    })

    kept_own_reading = tx.keeps_rule("only a reader reports their own reading", own_reading)
    proved require kept_own_reading

    finance_sets_fees = ledger.splits.all_changes(before.ledger.splits, (_, was, now) => {
      is_finance or (was?.fee else 0) == (now?.fee else 0)
    })

    tx.guard_rule("only finance staff set fees", finance_sets_fees)

    fees = ledger.splits.total_change(before.ledger.splits, divided => divided.fee)
    earned = ledger.entries.total_change(before.ledger.entries, earned_in)
    unallocated = ledger.totals.total_change(before.ledger.totals, unallocated_in)
    kept_fees =
      tx.keeps_rule("every kobo of a fee is earned or unallocated", fees == earned + unallocated)
    proved require kept_fees

    tx.guard_rule("each statement balances", ledger.stays_balanced(before.ledger))

    first_open = before.ledger.first_open
    closed_is_final = ledger.first_open >= first_open
      and ledger.entries.all_changes(before.ledger.entries, (key, _, _) => key.0 >= first_open)
      and ledger.totals.all_changes(before.ledger.totals, (key, _, _) => key.0 >= first_open)
    kept_closed = tx.keeps_rule("a closed statement never changes", closed_is_final)
    proved require kept_closed

    may_close = is_finance and ledger.first_open <= months.containing(tx.now)
    tx.guard_rule(
      "only finance staff close a month, once it has ended",
      ledger.first_open == first_open or may_close,
    )

    paid_as_read = audit.shares_follow_passages(before, after)
    tx.guard_rule("a fee is divided by the words that were first read in its month", paid_as_read)

    posted_as_shared = audit.entries_follow_shares(before, after)
    tx.guard_rule("a chapter's entries add up to its shares of the fees", posted_as_shared)
    tx.guard_rule("a month's totals add up to its fees", audit.totals_follow_fees(before, after))

    // On a later statement an amount would be paid late, and on an earlier one before it's due.
    posted_on_time = ledger.entries.all_changes(before.ledger.entries, (key, _, _) => {
      key.2 <= key.0 <= max(key.2, ledger.first_open)
    })
      and ledger.totals.all_changes(before.ledger.totals, (key, _, _) => {
        key.1 <= key.0 <= max(key.1, ledger.first_open)
      })

    tx.guard_rule(
      "an amount is on its month's statement, or else the first open one",
      posted_on_time,
    )

    tx.guard_rule("reach adds up to what was read", audit.reach_follows_passages(before, after))

    tx.guard_rule(
      "no fee is added for a month that's out of range",
      audit.new_fees_are_in_range(before, after, tx.now),
    )

    is_credited = credits.first_uncredited == ledger.first_open
      and audit.credits_follow_statements(before, after)
    tx.guard_rule("authors are credited with just what their closed statements say", is_credited)

    finance_pays = payouts.advances.all_changes(before.payouts.advances, (_, _, _) => is_finance)
      and payouts.runs.all_changes(before.payouts.runs, (_, _, _) => is_finance)
      and payouts.payments.all_changes(before.payouts.payments, (_, _, _) => is_finance)
    tx.guard_rule("only finance staff pay authors", finance_pays)

    pays_others = payouts.advances.all_changes(before.payouts.advances, (_, _, now) => {
      now?.author != tx.user_id
    })
      and payouts.payments.all_changes(before.payouts.payments, ((_, author), was, now) => {
        author != tx.user_id or (was is none and now?.status == :pending)
      })

    kept_others = tx.keeps_rule("nobody records what they themselves were paid", pays_others)
    proved require kept_others

    advances_are_fixed = payouts.advances.all_changes(before.payouts.advances, (_, was, now) => {
      was is not some(advance) or now == Advance { ..advance, is_cancelled: true }
    })

    kept_advances = tx.keeps_rule("an advance only changes by being cancelled", advances_are_fixed)
    proved require kept_advances

    runs_are_fixed = payouts.runs.all_old_rows(before.payouts.runs, _ => false)
      and payouts.payments.all_changes(before.payouts.payments, ((number, _), was, now) => {
        if was is some(payment) {
          now?.gross == payment.gross and now?.tax == payment.tax
        } else {
          payouts.runs.has(number) and not before.payouts.runs.has(number)
        }
      })

    kept_runs = tx.keeps_rule("a run's amounts never change", runs_are_fixed)
    proved require kept_runs

    status_moves_on = payouts.payments.all_changes(before.payouts.payments, (_, was, now) => {
      match was?.status {
        none => now?.status == :pending
        some(:pending) => true
        some(:paid) => now?.status != :pending
        some(:failed) => now?.status == :failed
      }
    })

    kept_status =
      tx.keeps_rule("a payment starts as pending, and its status never goes back", status_moves_on)
    proved require kept_status

    tx.guard_rule("a run pays just what's owed", audit.payments_leave_just_holds(before, after))

    keys_are_kept = used_keys.fees.all_old_rows(before.used_keys.fees, _ => false)
      and used_keys.corrections.all_old_rows(before.used_keys.corrections, _ => false)
      and used_keys.resets.all_old_rows(before.used_keys.resets, _ => false)
    kept_keys = tx.keeps_rule("what was done under a key is never forgotten", keys_are_kept)
    proved require kept_keys

    // These are about every row, so they're proved, and never run.
    if not tx.skips_proof {
      // A word that has been read is never forgotten or moved to a later month, to be new again.
      proved require every reader: Text, chapter: ChapterId, word: Int, month: Month {
        if before.reading.has_read(reader, chapter, word, month) {
          reading.has_read(reader, chapter, word, month)
        }
      }

      proved require if before.pays_as_read() { after.pays_as_read() }
      proved require if before.ledger.posts_as_shared() { ledger.posts_as_shared() }

      // A correction changes neither who has a closed statement's lines nor, at -1, the author by
      // whom odd kobo are ordered.
      proved require every id: BookId, statement: Int {
        if before.books.row(id) is some(was) and statement < first_open {
          books.row(id) is some(now) and now.author_on(statement) == was.author_on(statement)
        }
      }

      proved require if before.pays_present_authors() { after.pays_present_authors() }

      // A correction changes nothing but books and keys.
      proved require identical(books, before.books)
        or identical(after, State { ..before, books, used_keys })

      // No kobo is paid twice: a new payment leaves its author with just what their adjustments
      // are taking back.
      proved require every key: PaymentKey {
        if before.payouts.payments.row(key) is none and payouts.payments.row(key) is not none {
          payouts.balance(credits, key.1) == holds.taken_back(key.1, ledger, books)
        }
      }

      // Paying changes no statement.
      proved require identical(payouts, before.payouts)
        or (identical(ledger, before.ledger) and identical(credits, before.credits))
    }
  }
}
