// The rules that every change to the stored data has to pass, with a function for each subject.
// `State.rules` calls them all, and adds two proofs about the whole state.
//
// - A `guard_rule` is checked on every change. One that ties two tables together calls audit.stet.
// - A `keeps_rule` is checked too, and the `proved require` after it shows that no route breaks it.
// - What's under `if not tx.skips_proof` is about every row, so it's proved, and never run.
import server/saved_state { Tx }
import ./audit
import ./book { BookId, ChapterId }
import ./holds
import ./ledger { earned_in, unallocated_in }
import ./months { Month }
import ./payouts { Advance, PaymentKey }
import ./state { State, finance_role }

// Who may add or correct a book, and what a correction may change.
pub fn for_books(before: State, after: State, edit tx: Tx) {
  State { books, .. } = after
  is_finance = tx.role >= finance_role

  finance_adds_books = books.all_changes(before.books, (_, _, _) => is_finance)
  tx.guard_rule("only finance staff add or correct books", finance_adds_books)

  // What has been read is stored as positions in a book's chapters.
  books_are_fixed = books.all_changes(before.books, (_, was, now) => {
    was is not some(book)
      or (now is some(kept) and kept.title == book.title and kept.chapters == book.chapters)
  })

  kept_books = tx.keeps_rule("a book keeps its title and chapters", books_are_fixed)
  proved require kept_books

  gives_to_others = books.all_changes(before.books, (_, was, now) => {
    was is not some(book) or book.author == tx.user_id or now?.author != tx.user_id
  })

  kept_giving = tx.keeps_rule("nobody corrects a book's author to themselves", gives_to_others)
  proved require kept_giving

  handed_over = audit.handovers_follow_authors(before, after)
  tx.guard_rule("a corrected book is handed over on the first open statement", handed_over)

  if not tx.skips_proof {
    // A correction doesn't change who has a closed statement's lines.
    proved require every id: BookId, statement: Int {
      if before.books.row(id) is some(was) and statement < before.ledger.first_open {
        books.row(id) is some(now) and now.author_on(statement) == was.author_on(statement)
      }
    }

    // Nor does it change the author by whom odd kobo are ordered.
    proved require every id: BookId {
      if before.books.row(id) is some(was) { books.row(id)?.first_author() == was.first_author() }
    }

    proved require if before.pays_present_authors() { after.pays_present_authors() }
  }
}

// Who may report reading, and that each word is counted once.
pub fn for_reading(before: State, after: State, edit tx: Tx) {
  State { reading, .. } = after

  own_reading = reading.histories.all_changes(before.reading.histories, ((reader, _), _, _) => {
    reader == tx.user_id
  })

  kept_own_reading = tx.keeps_rule("only a reader reports their own reading", own_reading)
  proved require kept_own_reading

  paid_as_read = audit.shares_follow_passages(before, after)
  tx.guard_rule("a fee is divided by the words that were first read in its month", paid_as_read)

  tx.guard_rule("reach adds up to what was read", audit.reach_follows_passages(before, after))

  if not tx.skips_proof {
    // A word that has been read is never forgotten or moved to a later month, to be new again.
    proved require every reader: Text, chapter: ChapterId, word: Int, month: Month {
      if before.reading.has_read(reader, chapter, word, month) {
        reading.has_read(reader, chapter, word, month)
      }
    }

    proved require if before.pays_as_read() { after.pays_as_read() }
  }
}

// Who may set a fee and for which months, and that none of it is lost.
pub fn for_fees(before: State, after: State, edit tx: Tx) {
  State { ledger, .. } = after
  is_finance = tx.role >= finance_role

  finance_sets_fees = ledger.splits.all_changes(before.ledger.splits, (_, was, now) => {
    is_finance or (was?.fee else 0) == (now?.fee else 0)
  })

  tx.guard_rule("only finance staff set fees", finance_sets_fees)

  tx.guard_rule(
    "no fee is added for a month that's out of range",
    audit.new_fees_are_in_range(before, after, tx.now),
  )

  fees = ledger.splits.total_change(before.ledger.splits, divided => divided.fee)
  earned = ledger.entries.total_change(before.ledger.entries, earned_in)
  unallocated = ledger.totals.total_change(before.ledger.totals, unallocated_in)
  kept_fees =
    tx.keeps_rule("every kobo of a fee is earned or unallocated", fees == earned + unallocated)
  proved require kept_fees
}

// What a month's statement has on it, and what closing it does.
pub fn for_statements(before: State, after: State, edit tx: Tx) {
  State { ledger, credits, .. } = after
  is_finance = tx.role >= finance_role

  tx.guard_rule("each statement balances", audit.entries_follow_totals(before, after))

  first_open = before.ledger.first_open
  closed_is_final = ledger.first_open >= first_open
    and ledger.entries.all_changes(before.ledger.entries, (key, _, _) => key.0 >= first_open)
    and ledger.totals.all_changes(before.ledger.totals, (key, _, _) => key.0 >= first_open)
  kept_closed = tx.keeps_rule("a closed statement never changes", closed_is_final)
  proved require kept_closed

  may_close = is_finance and ledger.first_open <= months.containing(tx.now)
  tx.guard_rule(
    "only finance staff close a month, once it has ended",
    ledger.first_open == first_open or may_close,
  )

  posted_as_shared = audit.entries_follow_shares(before, after)
  tx.guard_rule("a chapter's entries add up to its shares of the fees", posted_as_shared)
  tx.guard_rule("a month's totals add up to its fees", audit.totals_follow_fees(before, after))

  // On a later statement an amount would be paid late, and on an earlier one before it's due.
  posted_on_time = ledger.entries.all_changes(before.ledger.entries, (key, _, _) => {
    key.2 <= key.0 <= max(key.2, ledger.first_open)
  })
    and ledger.totals.all_changes(before.ledger.totals, (key, _, _) => {
      key.1 <= key.0 <= max(key.1, ledger.first_open)
    })

  tx.guard_rule("an amount is on its month's statement, or else the first open one", posted_on_time)

  is_credited =
    credits.first_uncredited == ledger.first_open and audit.credits_follow_statements(before, after)
  tx.guard_rule("authors are credited with just what their closed statements say", is_credited)

  if not tx.skips_proof {
    proved require if before.ledger.posts_as_shared() { ledger.posts_as_shared() }
  }
}

// Who may record runs, statuses and advances, what a run pays, and what's final.
pub fn for_payouts(before: State, after: State, edit tx: Tx) {
  State { books, ledger, credits, payouts, .. } = after
  is_finance = tx.role >= finance_role

  finance_pays = payouts.advances.all_changes(before.payouts.advances, (_, _, _) => is_finance)
    and payouts.runs.all_changes(before.payouts.runs, (_, _, _) => is_finance)
    and payouts.payments.all_changes(before.payouts.payments, (_, _, _) => is_finance)
  tx.guard_rule("only finance staff pay authors", finance_pays)

  pays_others = payouts.advances.all_changes(before.payouts.advances, (_, _, now) => {
    now?.author != tx.user_id
  })
    and payouts.payments.all_changes(before.payouts.payments, ((_, author), was, now) => {
      author != tx.user_id or (was is none and now?.status == :pending)
    })

  kept_others = tx.keeps_rule("nobody records what they themselves were paid", pays_others)
  proved require kept_others

  advances_are_fixed = payouts.advances.all_changes(before.payouts.advances, (_, was, now) => {
    was is not some(advance) or now == Advance { ..advance, is_cancelled: true }
  })

  kept_advances = tx.keeps_rule("an advance only changes by being cancelled", advances_are_fixed)
  proved require kept_advances

  runs_are_fixed = payouts.runs.all_old_rows(before.payouts.runs, _ => false)
    and payouts.payments.all_changes(before.payouts.payments, ((number, _), was, now) => {
      if was is some(payment) {
        now?.gross == payment.gross and now?.tax == payment.tax
      } else {
        payouts.runs.has(number) and not before.payouts.runs.has(number)
      }
    })

  kept_runs = tx.keeps_rule("a run's amounts never change", runs_are_fixed)
  proved require kept_runs

  status_moves_on = payouts.payments.all_changes(before.payouts.payments, (_, was, now) => {
    match was?.status {
      none => now?.status == :pending
      some(:pending) => true
      some(:paid) => now?.status != :pending
      some(:failed) => now?.status == :failed
    }
  })

  kept_status =
    tx.keeps_rule("a payment starts as pending, and its status never goes back", status_moves_on)
  proved require kept_status

  tx.guard_rule("a run pays just what's owed", audit.payments_leave_just_holds(before, after))

  if not tx.skips_proof {
    // No kobo is paid twice: a new payment leaves its author with just what their adjustments
    // are taking back.
    proved require every key: PaymentKey {
      if before.payouts.payments.row(key) is none and payouts.payments.row(key) is not none {
        payouts.balance(credits, key.1) == holds.taken_back(key.1, ledger, books)
      }
    }
  }
}

// What's remembered of the writes that were sent under a key.
pub fn for_keys(before: State, after: State, edit tx: Tx) {
  State { used_keys, .. } = after

  keys_are_kept = used_keys.fees.all_old_rows(before.used_keys.fees, _ => false)
    and used_keys.corrections.all_old_rows(before.used_keys.corrections, _ => false)
    and used_keys.resets.all_old_rows(before.used_keys.resets, _ => false)
  kept_keys = tx.keeps_rule("what was done under a key is never forgotten", keys_are_kept)
  proved require kept_keys
}
