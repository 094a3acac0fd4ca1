// The money that has gone to authors. No balance is stored, so none can drift from these rows and
// the credits.
import error
import server/store
import ./credits { Credits }
import ./months { Month }

// Finance chooses these.
pub type Number = Int where 1 <= it <= 999_999_999

// Money that was paid outside a run, before any tax.
pub type AdvanceKobo = Int where 1 <= it <= 100_000_000_000
pub data Advance { author: Text, kobo: AdvanceKobo, is_cancelled: Bool = false }

// What it takes from its author's balance.
pub fn Advance.deducted(self) -> Int {
  if @is_cancelled { 0 } else { @kobo }
}

pub data AdvanceIndexes { author: store.Index<Text> }

pub AdvanceIndexes is store.Indexes<Number, Advance> {
  fn add_keys(edit self, _number: Number, advance: Advance) { @author.add(advance.author) }
}

pub type Minimum = Int where 1 <= it <= 1_000_000_000
pub type BasisPoints = Int where 0 <= it <= 10_000
pub data Terms { minimum: Minimum, tax_rate: BasisPoints }

// `through` is the last month that was closed when the run was made.
pub data Run { terms: Terms, through: Month }

pub type Status = pending | paid | failed
pub data Payment { gross: Int, tax: Int, status: Status = :pending } where 0 <= tax <= gross
pub type PaymentKey = (Number, Text)  // by run and author

pub fn Payment.net(self) -> Int { @gross - @tax }

pub fn Payment.deducted(self) -> Int {
  if @status is :failed { 0 } else { @gross }
}

pub data PaymentIndexes { author: store.Index<Text> }

pub PaymentIndexes is store.Indexes<PaymentKey, Payment> {
  fn add_keys(edit self, key: PaymentKey, _payment: Payment) { @author.add(key.1) }
}

pub type Payouts {
  pub readonly runs: store.Table<Number, Run> = store.Table(),
  pub readonly payments: store.Table<PaymentKey, Payment, store.InMemory, PaymentIndexes> =
    store.Table(),
  pub readonly advances: store.Table<Number, Advance, store.InMemory, AdvanceIndexes> =
    store.Table(),
}

pub Payouts is store.Tables

pub fn Payouts.new() -> Payouts { Payouts {} }

// Anyone who's left out has a balance of 0.
pub fn Payouts.balances(self, credits: Credits) -> Map<Text, Int> {
  var balances = Map<Text, Int>()
  for (key, kobo) in credits.totals.all().to_list() { balances.get_or_insert(key.0, 0) += kobo }
  for (_, advance) in @advances.all().to_list() {
    balances.get_or_insert(advance.author, 0) -= advance.deducted()
  }

  for (key, payment) in @payments.all().to_list() {
    balances.get_or_insert(key.1, 0) -= payment.deducted()
  }

  balances
}

fn tax_on(gross: Int, rate: BasisPoints) -> Int { Int(i128(gross) * rate / 10_000) }

// Returns false if that run has already been made.
pub fn Payouts.make_run(edit self, number: Number, terms: Terms, credits: Credits) -> Bool {
  if @runs.get(number) is some(earlier) {
    if earlier.terms == terms { return false }
    fail error.conflict("that run was made with other settings", code: "payout_exists")
  }

  through = Month.of(credits.first_uncredited - 1)
    else fail error.conflict("no month is closed", code: "nothing_closed")

  balances = @balances(credits)
  for author, gross in balances {
    if gross < terms.minimum { continue }
    @payments.insert((number, author), Payment { gross, tax: tax_on(gross, terms.tax_rate) })
  }

  @runs.insert(number, Run { terms, through })
  true
}

fn refuse_own_payment(staff: Str, author: Str) {
  if staff == author {
    fail error.forbidden("someone else has to record what you're paid", code: "own_payment")
  }
}

pub table BankAnswer | status: Status {
  paid               | :paid
  failed             | :failed
}

// Failure is final, since a later run may already have paid the same money.
pub fn Payouts.settle(edit self, staff: Str, number: Number, author: Str, answer: BankAnswer) {
  payment = error.found(@payments.get((number, author)))
  refuse_own_payment(staff, author)
  if payment.status is :failed and answer is :paid {
    fail error.conflict("that payment has failed", code: "already_failed")
  }

  @payments.put((number, author), Payment { ..payment, status: answer.status })
}

// Returns false if that advance is already recorded.
pub fn Payouts.add_advance(
  edit self,
  staff: Str,
  number: Number,
  author: Str,
  kobo: AdvanceKobo,
) -> Bool {
  refuse_own_payment(staff, author)
  if @advances.get(number) is some(earlier) {
    if earlier.author == author and earlier.kobo == kobo { return false }
    fail error.conflict("another advance has that number", code: "advance_exists")
  }

  @advances.insert(number, Advance { author, kobo })
  true
}

pub fn Payouts.cancel_advance(edit self, staff: Str, number: Number) {
  advance = error.found(@advances.get(number))
  refuse_own_payment(staff, advance.author)
  @advances.put(number, Advance { ..advance, is_cancelled: true })
}
