// The money that has gone to authors. No balance is stored, so none can drift from these rows and
// the credits.
import error
import server/store
import ./book { Books }
import ./credits { Credits }
import ./holds
import ./ledger { Ledger }
import ./months { Month }

// Finance chooses these.
pub type Number = Int where 1 <= it <= 999_999_999

// Money that was paid outside a run, before any tax.
pub type AdvanceKobo = Int where 1 <= it <= 100_000_000_000
pub data Advance { author: Text, kobo: AdvanceKobo, is_cancelled: Bool = false }

// What it takes from its author's balance.
pub fn Advance.deducted(self) -> Int {
  if @is_cancelled { 0 } else { @kobo }
}

pub data AdvanceIndexes { author: store.Index<Text> }

pub AdvanceIndexes is store.Indexes<Number, Advance> {
  fn add_keys(edit self, _number: Number, advance: Advance) { @author.add(advance.author) }
}

pub type Minimum = Int where 1 <= it <= 1_000_000_000
pub type BasisPoints = Int where 0 <= it <= 10_000
pub data Terms { minimum: Minimum, tax_rate: BasisPoints }

// `through` is the last month that was closed when the run was made.
pub data Run { terms: Terms, through: Month }

pub type Status = pending | paid | failed
pub data Payment { gross: Int, tax: Int, status: Status = :pending } where 0 <= tax <= gross
pub type PaymentKey = (Number, Text)  // by run and author

pub fn Payment.net(self) -> Int { @gross - @tax }

pub fn Payment.deducted(self) -> Int {
  if @status is :failed { 0 } else { @gross }
}

pub data PaymentIndexes { author: store.Index<Text> }

pub PaymentIndexes is store.Indexes<PaymentKey, Payment> {
  fn add_keys(edit self, key: PaymentKey, _payment: Payment) { @author.add(key.1) }
}

pub type Payouts {
  pub readonly runs: store.Table<Number, Run> = store.Table(),
  pub readonly payments: store.Table<PaymentKey, Payment, store.InMemory, PaymentIndexes> =
    store.Table(),
  pub readonly advances: store.Table<Number, Advance, store.InMemory, AdvanceIndexes> =
    store.Table(),
}

pub Payouts is store.Tables

pub fn Payouts.new() -> Payouts { Payouts {} }

// Closed earnings, less the advances that aren't cancelled and the payments that haven't failed.
pub spec fn Payouts.balance(self, credits: Credits, author: Text) -> Int {
  earned_by(author, credits.totals.entries())
    - advanced_to(author, @advances.entries())
    - paid_to(author, @payments.entries())
}

spec fn earned_by(author: Text, rows: [((Text, Month), Int)]) -> Int {
  rows.sum(((key, kobo)) => if key.0 == author { kobo } else { 0 })
}

spec fn advanced_to(author: Text, rows: [(Number, Advance)]) -> Int {
  rows.sum(((_, advance)) => {
    if advance.author == author and not advance.is_cancelled { advance.kobo } else { 0 }
  })
}

spec fn paid_to(author: Text, rows: [(PaymentKey, Payment)]) -> Int {
  rows.sum(((key, payment)) => {
    if key.1 == author and payment.status is not :failed { payment.gross } else { 0 }
  })
}

// Anyone who's left out has a balance of 0.
pub fn Payouts.balances(self, credits: Credits) -> Map<Text, Int> {
  claim every author: Text { (result.get(author) else 0) == @balance(credits, author) }

  var balances = Map<Text, Int>()
  totals = credits.totals.all().to_list()
  for at, (key, kobo) in totals {
    invariant every author: Text {
      (balances.get(author) else 0) == earned_by(author, totals[..at])
    }

    balances.get_or_insert(key.0, 0) += kobo
  }

  advances = @advances.all().to_list()
  for at, (_, advance) in advances {
    invariant every author: Text {
      (balances.get(author) else 0)
        == earned_by(author, totals) - advanced_to(author, advances[..at])
    }

    balances.get_or_insert(advance.author, 0) -= advance.deducted()
  }

  payments = @payments.all().to_list()
  for at, (key, payment) in payments {
    invariant every author: Text {
      (balances.get(author) else 0)
        == earned_by(author, totals)
          - advanced_to(author, advances)
          - paid_to(author, payments[..at])
    }

    balances.get_or_insert(key.1, 0) -= payment.deducted()
  }

  balances
}

fn tax_on(gross: Int, rate: BasisPoints) -> Int { Int(i128(gross) * rate / 10_000) }

spec fn is_payment_of(row: Payment?, owed: Int, terms: Terms) -> Bool {
  row is some(payment)
    and payment.gross == owed
    and payment.tax == owed * terms.tax_rate / 10_000
    and payment.status is :pending
}

// Returns false if that run has already been made.
pub fn Payouts.make_run(
  edit self,
  number: Number,
  terms: Terms,
  credits: Credits,
  ledger: Ledger,
  books: Books,
) -> Bool {
  spec earlier_run = (old @runs).row(number)
  claim succeeds
    == if earlier_run is some(run) { run.terms == terms } else { credits.first_uncredited > 0 }
  claim if succeeds { result == (earlier_run is none) }
  claim if fails or earlier_run is not none { identical(self, old self) }

  claim if succeeds and result {
    @runs.row(number) is some(run)
      and run.terms == terms
      and run.through == credits.first_uncredited - 1
  }

  claim @runs.differs_only_at(old @runs, number) and identical(@advances, old @advances)

  // Just those who are owed the minimum beyond what's being taken back are paid, and all of that.
  claim if succeeds and result {
    every key: PaymentKey {
      spec owed = (old self).balance(credits, key.1) - holds.taken_back(key.1, ledger, books)
      if key.0 == number and owed >= terms.minimum {
        (old @payments).row(key) is none and is_payment_of(@payments.row(key), owed, terms)
      } else {
        @payments.row(key) == (old @payments).row(key)
      }
    }
  }

  // So nobody is left overpaid, and nobody loses what's held or carried forward.
  claim if succeeds and result {
    every author: Text {
      spec owed = (old self).balance(credits, author)
      spec taken_back = holds.taken_back(author, ledger, books)
      @balance(credits, author)
        == if owed - taken_back >= terms.minimum { taken_back } else { owed }
    }
  }

  if @runs.get(number) is some(earlier) {
    if earlier.terms == terms { return false }
    fail error.conflict("that run was made with other settings", code: "payout_exists")
  }

  through = Month.of(credits.first_uncredited - 1)
    else fail error.conflict("no month is closed", code: "nothing_closed")

  balances = @balances(credits)
  for author, balance in balances {
    invariant every key: PaymentKey {
      spec owed = (balances.get(key.1) else 0) - holds.taken_back(key.1, ledger, books)
      if key.0 == number and owed >= terms.minimum and not _rest.has(key.1) {
        (old @payments).row(key) is none and is_payment_of(@payments.row(key), owed, terms)
      } else {
        @payments.row(key) == (old @payments).row(key)
      }
    }

    invariant every who: Text {
      spec owed = (balances.get(who) else 0) - holds.taken_back(who, ledger, books)
      paid_to(who, @payments.entries()) - paid_to(who, (old @payments).entries())
        == if owed >= terms.minimum and not _rest.has(who) { owed } else { 0 }
    }

    gross = balance - holds.held(balance, author, ledger, books)
    if gross < terms.minimum { continue }
    @payments.insert((number, author), Payment { gross, tax: tax_on(gross, terms.tax_rate) })
  }

  @runs.insert(number, Run { terms, through })
  true
}

fn refuse_own_payment(staff: Str, author: Str) {
  if staff == author {
    fail error.forbidden("someone else has to record what you're paid", code: "own_payment")
  }
}

pub table BankAnswer | status: Status {
  paid               | :paid
  failed             | :failed
}

// Failure is final, since a later run may already have paid the same money.
pub fn Payouts.settle(edit self, staff: Str, number: Number, author: Str, answer: BankAnswer) {
  payment = error.found(@payments.get((number, author)))
  refuse_own_payment(staff, author)
  if payment.status is :failed and answer is :paid {
    fail error.conflict("that payment has failed", code: "already_failed")
  }

  @payments.put((number, author), Payment { ..payment, status: answer.status })
}

// Returns false if that advance is already recorded.
pub fn Payouts.add_advance(
  edit self,
  staff: Str,
  number: Number,
  author: Str,
  kobo: AdvanceKobo,
) -> Bool {
  refuse_own_payment(staff, author)
  if @advances.get(number) is some(earlier) {
    if earlier.author == author and earlier.kobo == kobo { return false }
    fail error.conflict("another advance has that number", code: "advance_exists")
  }

  @advances.insert(number, Advance { author, kobo })
  true
}

pub fn Payouts.cancel_advance(edit self, staff: Str, number: Number) {
  advance = error.found(@advances.get(number))
  refuse_own_payment(staff, advance.author)
  @advances.put(number, Advance { ..advance, is_cancelled: true })
}
