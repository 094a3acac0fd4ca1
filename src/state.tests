// These tests break each rule in state_rules.stet on purpose. The routes never do, so nothing else
// would notice if a rule were weakened or removed.
import ./book { Book, Chapter, ChapterId, Handover }
import ./credits { forge_credit, forge_first_uncredited }
import ./ledger { Entry, Totals, forge_entry, forge_first_open, forge_move, forge_totals }
import ./months { Month }
import ./payouts { Advance, Payment, Run, Status, Terms, forge_advance, forge_payment, forge_run }
import ./reading { Recounts, Reach, forge_forgetting, forge_reach }
import ./used_keys { UsedKeys, KeyedWrite }
import ./views { View }

fn novel(author: Str) -> Book {
  Book { author, title: "Harmattan", chapters: List.filled(2, Chapter { title: "T", words: 100 }) }
}

const today = Moment.from_seconds(1_798_761_600)  // 1 January 2027
const this_month = 2027 * 12

fn forge_close(edit state: State, first_open: Month) {
  forge_first_open(edit state.ledger, first_open)
  state.credits.catch_up(state.ledger, state.books)
}

// Returns the name of the rule that refuses this edit, or "" if none does. "fin" is on the finance
// staff, and months 0 to 2 are closed. Obi's 500 kobo for this month went to Ann's first ten words.
fn broken_rule(user_id: Str, make_edit: fn(edit State)) -> Text {
  rule_broken_from(usual_state(), user_id, today, make_edit)
}

fn usual_state() -> State {
  var before = State {}
  before.books.insert(1, novel("ann"))
  before.books.insert(9, novel("bo"))
  forge_close(edit before, 3)
  before.ledger.set_fee("obi", this_month, 500)
  read_ten_words(edit before, "obi")
  before
}

fn rule_broken_from(before: State, user_id: Str, now: Moment, make_edit: fn(edit State)) -> Text {
  role = if user_id == "fin" { finance_role } else { 0 }
  var after = copy before, tx = saved_state.fake_tx(user_id, now, role)
  make_edit(edit after)
  saved_state.run_rules(before, after, edit tx)
  if tx.broken_rule is some(broken) { "{broken.text()}" } else { "" }
}

test "only finance staff add or correct books" {
  (user_id, broken) = each(("fin", ""), ("ann", "only finance staff add or correct books"))
  expect broken_rule(user_id, state => state.books.insert(2, novel("bo"))) == broken
  expect broken_rule(user_id, state => state.correct_author(none, user_id, 1, "bo")) == broken
}

test "a book keeps its title and chapters" {
  rule = "a book keeps its title and chapters"
  changed = each(
    Book { ..novel("ann"), title: "Rains" },
    Book { ..novel("ann"), chapters: [Chapter { title: "T", words: 200 }] },
  )

  expect broken_rule("fin", state => state.books.put(1, changed)) == rule
  expect broken_rule("fin", state => state.books.remove(1)) == rule
}

test "nobody corrects a book's author to themselves" {
  expect broken_rule("fin", state => state.correct_author(none, "other", 1, "fin"))
    == "nobody corrects a book's author to themselves"
}

const handed_over = "a corrected book is handed over on the first open statement"

test "a corrected book is handed over on the first open statement" {
  from_ann = Handover { statement: 3, former: "ann" }
  (id, author, handover) = each(
    (1, "bo", none),
    (1, "bo", some(Handover { ..from_ann, statement: 2 })),
    (1, "bo", some(Handover { ..from_ann, statement: 4 })),
    (1, "bo", some(Handover { ..from_ann, former: "cy" })),
    (1, "ann", some(from_ann)),
    (2, "bo", some(from_ann)),
  )

  var forged = novel(author)
  if handover is some(it) { forged.handovers.push(it) }
  expect broken_rule("fin", state => state.books.put(id, forged)) == handed_over
}

test "a handover on a closed statement isn't taken back" {
  var before = usual_state()
  before.correct_author(none, "fin", 1, "bo")
  forge_close(edit before, 4)
  expect rule_broken_from(before, "fin", today, it => it.books.put(1, novel("ann"))) == handed_over
}

// These two are the halves of `read_ten_words`.
fn record_ten_words(edit state: State, reader: Str) {
  view = View { book: 1, from: 0, to: 10, shown_at: today, shown_ms: 1_000 }
  :counted(pieces) = views.judge(view, novel("ann"), 0, today) else panic("it counts")
  _ = state.reading.record(reader, pieces, state.books) catch _ { panic("it's within the quota") }
}

fn pay_for(edit state: State, reader: Str, month: Month, chapter: ChapterId, words: Int) {
  state.ledger.set_new_words(reader, month, Map.of_pairs([(chapter, words)]), state.books) catch _ {
    panic("it's within the quota")
  }
}

const first_chapter = ChapterId { book: 1, number: 1 }

fn read_ten_words(edit state: State, reader: Str) {
  record_ten_words(edit state, reader)
  pay_for(edit state, reader, this_month, first_chapter, 10)
}

test "only a reader reports their own reading" {
  expect broken_rule("ada", state => read_ten_words(edit state, "ada")) == ""
  expect broken_rule("fin", state => read_ten_words(edit state, "ada"))
    == "only a reader reports their own reading"
}

test "only finance staff set fees" {
  expect broken_rule("fin", state => state.ledger.set_fee("ada", this_month, 100)) == ""
  expect broken_rule("ada", state => state.ledger.set_fee("ada", this_month, 100))
    == "only finance staff set fees"
}

test "every kobo of a fee is earned or unallocated" {
  expect broken_rule("fin", state => {
    forge_entry(edit state.ledger, (5, 1, 5, 1), 100)
    forge_totals(edit state.ledger, 5, 5, Totals { fees: 100 })
  }) == "every kobo of a fee is earned or unallocated"
}

test "each statement balances" {
  expect broken_rule("fin", state => {
    forge_entry(edit state.ledger, (5, 1, 5, 1), 100)
    forge_entry(edit state.ledger, (6, 1, 6, 1), -100)
  }) == "each statement balances"
}

test "a closed statement never changes" {
  rule = "a closed statement never changes"
  expect broken_rule("fin", state => forge_first_open(edit state.ledger, 2)) == rule
  expect broken_rule("fin", state => forge_totals(edit state.ledger, 2, 2, Totals {})) == rule
  expect broken_rule("fin", state => {
    forge_entry(edit state.ledger, (2, 1, 2, 1), 100)
    forge_entry(edit state.ledger, (2, 1, 2, 2), -100)
  }) == rule
}

test "only finance staff close a month, once it has ended" {
  rule = "only finance staff close a month, once it has ended"
  expect broken_rule("fin", state => forge_close(edit state, this_month)) == ""
  expect broken_rule("ann", state => forge_close(edit state, this_month)) == rule
  expect broken_rule("fin", state => forge_close(edit state, this_month + 1)) == rule
}

const paid_as_read = "a fee is divided by the words that were first read in its month"

test "words that were read are paid for by that reader, in that month and chapter, and in full" {
  (reader, month, chapter, words) = each(
    ("obi", this_month, first_chapter, 20),
    ("ada", this_month + 1, first_chapter, 10),
    ("ada", this_month, ChapterId { book: 1, number: 2 }, 10),
    ("ada", this_month, ChapterId { book: 9, number: 1 }, 10),
    ("ada", this_month, first_chapter, 11),
    ("ada", this_month, first_chapter, 9),
    ("ada", this_month, first_chapter, 0),
  )

  expect broken_rule("ada", state => {
    record_ten_words(edit state, "ada")
    pay_for(edit state, reader, month, chapter, words)
  }) == paid_as_read
}

test "a word isn't paid for twice, or without being read" {
  expect broken_rule("obi", state => pay_for(edit state, "obi", this_month + 1, first_chapter, 10))
    == paid_as_read
  expect broken_rule("ada", state => pay_for(edit state, "ada", this_month, first_chapter, 10))
    == paid_as_read
  expect broken_rule("obi", state => forge_forgetting(edit state.reading, "obi", 1)) == paid_as_read
}

const posted_as_shared = "a chapter's entries add up to its shares of the fees"
const anns_entry = (this_month, 1, this_month, 1)

test "money and words aren't posted to another author or chapter" {
  to = each((this_month, 9, this_month, 1), (this_month, 1, this_month, 2))
  moved = each(Entry { kobo: 1 }, Entry { words: 1 }, Entry { words: 10, kobo: 500 })
  expect broken_rule("fin", state => forge_move(edit state.ledger, anns_entry, to, moved))
    == posted_as_shared
}

// Moves all that Ann has earned from Obi, so that every statement still balances.
fn forge_posting(edit state: State, statement: Month, month: Month) {
  forge_move(edit state.ledger, anns_entry, (statement, 1, month, 1), Entry {
    words: 10,
    kobo: 500,
  })

  forge_totals(edit state.ledger, this_month, this_month, Totals {})
  forge_totals(edit state.ledger, statement, month, Totals { fees: 500 })
}

test "earnings aren't posted as another month's" {
  expect broken_rule("fin", state => forge_posting(edit state, this_month + 1, this_month + 1))
    == posted_as_shared
}

test "a month's totals add up to its fees" {
  expect broken_rule("fin", state => {
    forge_totals(edit state.ledger, 5, 5, Totals { fees: 100, unallocated: 100 })
    forge_totals(edit state.ledger, 6, 6, Totals { fees: -100, unallocated: -100 })
  }) == "a month's totals add up to its fees"
}

test "an amount is on its month's statement, or else the first open one" {
  rule = "an amount is on its month's statement, or else the first open one"
  expect rule_broken_from(closed_state(), "fin", next_month, state => {
    state.ledger.set_fee("ada", this_month - 1, 100)
  }) == ""

  statement = each(this_month - 1, this_month + 1)
  expect broken_rule(
    "fin",
    state => forge_totals(edit state.ledger, statement, this_month, Totals {}),
  ) == rule
  expect broken_rule("fin", state => {
    forge_move(edit state.ledger, anns_entry, (statement, 1, this_month, 1), Entry { words: 1 })
  }) == rule
}

test "reach adds up to what was read" {
  (number, reach) = each(
    (1, Reach { readers: 2, words: 10 }),
    (1, Reach { readers: 1, finished: 1, words: 10 }),
    (1, Reach { readers: 1, words: 9 }),
    (2, Reach { readers: 1, words: 10 }),
  )

  expect broken_rule("obi", state => forge_reach(edit state.reading, 1, number, reach))
    == "reach adds up to what was read"
}

test "no fee is added for a month that's out of range" {
  rule = "no fee is added for a month that's out of range"
  var before = usual_state()
  before.ledger.set_fee("cy", 1926 * 12, 5)
  (reader, month, kobo, broken) = each(
    ("obi", 2010 * 12, 5, ""),
    ("obi", this_month + 24, 5, ""),
    ("obi", 2010 * 12 - 1, 0, rule),
    ("ada", 2010 * 12 - 1, 0, rule),
    ("obi", this_month + 25, 0, rule),
    ("cy", 1926 * 12, 7, ""),
    ("cy", 1970 * 12, 0, ""),
    ("cy", 1970 * 12, 5, rule),
    ("cy", 1925 * 12, 0, rule),
  )

  expect rule_broken_from(before, "fin", today, it => it.ledger.set_fee(reader, month, kobo))
    == broken
}

const next_month = today + 31 * 24h

test "authors are credited with just what their closed statements say" {
  rule = "authors are credited with just what their closed statements say"
  expect rule_broken_from(usual_state(), "fin", next_month, state => {
    forge_close(edit state, this_month + 1)
  }) == ""

  expect broken_rule("fin", state => forge_first_open(edit state.ledger, 4)) == rule
  expect broken_rule("fin", state => forge_first_uncredited(edit state.credits, 2)) == rule
  expect broken_rule("fin", state => forge_credit(edit state.credits, "ann", 2, 1)) == rule

  // Ann's 500 kobo go to someone else, to another month, or only partly to her.
  (author, month, kobo) =
    each(("bo", this_month, 500), ("ann", this_month - 1, 500), ("ann", this_month, 499))
  expect rule_broken_from(usual_state(), "fin", next_month, state => {
    forge_first_open(edit state.ledger, this_month + 1)
    forge_first_uncredited(edit state.credits, this_month + 1)
    forge_credit(edit state.credits, author, month, kobo)
  }) == rule
}

// Ann's 500 kobo are closed.
fn closed_state() -> State {
  var closed = usual_state()
  forge_close(edit closed, this_month + 1)
  closed
}

test "a handover moves just what its book has earned" {
  (words, kobo, broken) =
    each((10, 500, ""), (10, 499, handed_over), (9, 500, handed_over), (0, 0, handed_over))
  handover = Handover { statement: this_month + 1, former: "ann", words, kobo }
  expect rule_broken_from(closed_state(), "fin", next_month, state => {
    state.books.put(1, Book { ..novel("bo"), handovers: [handover] })
  }) == broken
}

test "a handover is credited to both of its authors" {
  rule = "authors are credited with just what their closed statements say"
  (anns, bos, broken) = each((-500, 500, ""), (0, 0, rule), (0, 500, rule), (-500, 0, rule))
  var before = closed_state()
  before.correct_author(none, "fin", 1, "bo")
  expect rule_broken_from(before, "fin", next_month + 31 * 24h, state => {
    forge_first_open(edit state.ledger, this_month + 2)
    forge_first_uncredited(edit state.credits, this_month + 2)
    forge_credit(edit state.credits, "ann", this_month + 1, anns)
    forge_credit(edit state.credits, "bo", this_month + 1, bos)
  }) == broken
}

const anns_advance = Advance { author: "ann", kobo: 100 }

const a_run = Run { terms: Terms { minimum: 1, tax_rate: 0 }, through: this_month }
const anns_payment = Payment { gross: 50, tax: 0, status: :paid }

// Ann's 500 kobo are closed, and she's owed 350. She has had advance 1 and a payment in run 1. Her
// advance 2 was cancelled, and her payment in run 2 failed. "fin" has advance 3 and is in run 1.
fn broken_payout_rule(user_id: Str, make_edit: fn(edit Payouts)) -> Text {
  var before = closed_state()
  forge_advance(edit before.payouts, 1, anns_advance)
  forge_advance(edit before.payouts, 2, Advance { ..anns_advance, is_cancelled: true })
  forge_advance(edit before.payouts, 3, Advance { author: "fin", kobo: 100 })
  for number in 1..=2 { forge_run(edit before.payouts, number, a_run) }
  forge_payment(edit before.payouts, (1, "ann"), anns_payment)
  forge_payment(edit before.payouts, (2, "ann"), Payment { ..anns_payment, status: :failed })
  forge_payment(edit before.payouts, (1, "fin"), Payment { gross: 50, tax: 0 })
  rule_broken_from(before, user_id, next_month, state => make_edit(edit state.payouts))
}

test "only finance staff pay authors" {
  (user_id, broken) = each(("fin", ""), ("bo", "only finance staff pay authors"))
  expect broken_payout_rule(user_id, it => forge_advance(edit it, 4, anns_advance)) == broken
  expect broken_payout_rule(user_id, it => it.cancel_advance(user_id, 1)) == broken
  expect broken_payout_rule(user_id, it => forge_run(edit it, 3, a_run)) == broken
  expect broken_payout_rule(user_id, it => it.settle(user_id, 1, "ann", :failed)) == broken
}

test "nobody records what they themselves were paid" {
  rule = "nobody records what they themselves were paid"
  expect broken_payout_rule("fin", it => _ = it.add_advance("other", 4, "fin", 1)) == rule
  expect broken_payout_rule("fin", it => it.cancel_advance("other", 3)) == rule
  expect broken_payout_rule("fin", it => it.settle("other", 1, "fin", each(:paid, :failed))) == rule
}

test "an advance only changes by being cancelled" {
  (number, advance) = each(
    (1, none),
    (1, some(Advance { ..anns_advance, kobo: 99, is_cancelled: true })),
    (1, some(Advance { ..anns_advance, author: "bo" })),
    (2, some(anns_advance)),
  )

  expect broken_payout_rule("fin", it => forge_advance(edit it, number, advance))
    == "an advance only changes by being cancelled"
}

test "a run's amounts never change" {
  rule = "a run's amounts never change"
  for run in [none, some(Run { ..a_run, through: 0 })] {
    expect broken_payout_rule("fin", it => forge_run(edit it, 1, run)) == rule
  }

  (key, payment) = each(
    ((1, "ann"), none),
    ((1, "ann"), some(Payment { ..anns_payment, gross: 51 })),
    ((1, "ann"), some(Payment { ..anns_payment, tax: 1 })),
    ((1, "bo"), some(Payment { gross: 1, tax: 0 })),
    ((3, "ann"), some(Payment { gross: 350, tax: 0 })),
  )

  expect broken_payout_rule("fin", it => forge_payment(edit it, key, payment)) == rule
}

test "a payment starts as pending, and its status never goes back" {
  (number, status) = each((1, Status.pending), (2, :pending), (2, :paid), (3, :paid), (3, :failed))
  expect broken_payout_rule("fin", it => {
    forge_run(edit it, number, a_run)
    forge_payment(edit it, (number, "ann"), Payment { ..anns_payment, status })
  }) == "a payment starts as pending, and its status never goes back"
}

// Each payment is a run's number, an author and a gross.
fn rule_broken_by_paying(payments: [(Int, Str, Int)]) -> Text {
  broken_payout_rule("fin", it => {
    for (number, author, gross) in payments {
      forge_run(edit it, number, a_run)
      forge_payment(edit it, (number, author), Payment { gross, tax: 0 })
    }
  })
}

test "a run pays just what's owed" {
  rule = "a run pays just what's owed"
  expect rule_broken_by_paying([(3, "ann", 350)]) == ""
  expect rule_broken_by_paying([(3, "ann", 351)]) == rule
  expect rule_broken_by_paying([(3, "ann", 349)]) == rule
  expect rule_broken_by_paying([(3, "bo", 350)]) == rule
  expect rule_broken_by_paying([(3, "ann", 350), (4, "ann", 350)]) == rule
}

test "a run leaves just what the open adjustments take back" {
  rule = "a run pays just what's owed"
  var before = closed_state()
  before.ledger.set_fee("obi", this_month, 200)
  is_corrected = each(false, true)
  if is_corrected { before.correct_author(none, "fin", 1, "bo") }

  gross = each(199, 200, 201, 500)
  expect rule_broken_from(before, "fin", next_month, state => {
    forge_run(edit state.payouts, 1, a_run)
    forge_payment(edit state.payouts, (1, "ann"), Payment { gross, tax: 0 })
  }) == if gross == 200 and not is_corrected { "" } else { rule }
}

test "what was done under a key is never forgotten" {
  var before = usual_state()
  write = each(
    KeyedWrite.fee("obi", this_month, 500),
    KeyedWrite.correction(1, "ann"),
    KeyedWrite.reset("boss", "ann"),
  )
  before.used_keys.once("k", write, () => {})
  expect rule_broken_from(before, "fin", today, state => state.used_keys = UsedKeys())
    == "what was done under a key is never forgotten"
}
