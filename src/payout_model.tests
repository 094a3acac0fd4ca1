// Compares balances, runs and accounts with a model that keeps a running balance for each member,
// and takes its earnings and adjustments from the authors' statements.
import error
import server/saved_state
import ./book { Book, Chapter }
import ./earnings { Earnings }
import ./payouts { BankAnswer, BasisPoints, Status, Terms }
import ./scenes { viewed }
import ./state { State, finance_role }
import ./statements
import ./reports
import ./author_account

type Member = ann | bo | fin  // "fin" sends every request, and is an author too.
type SmallNumber = Int where 1 <= it <= 4
type SmallMonth = Int where 0 <= it <= 3  // January to April 2027
type Kobo = Int where 1 <= it <= 1_000
type Word = Int where 0 <= it < 8

type Step =
  | fee(SmallMonth, u8)
  | reading(SmallMonth, Member, Word)
  | close
  | run(SmallNumber, Bool, BasisPoints)
  | answer(SmallNumber, Member, BankAnswer)
  | advance(SmallNumber, Member, Kobo)
  | cancel(SmallNumber)
  | correct(Member, Member)  // whom the book was added under, and its new author

const january = 2027 * 12
const now = Moment.from_seconds(1_830_000_000)  // in December 2027

fn minimum(is_high: Bool) -> Int {
  if is_high { 200 } else { 1 }
}

data Model {
  closed: Int = 0,
  earned: Map<Member, List<Int>> = Map(),
  balances: Map<Member, Int> = Map(),
  runs: Map<Int, (Int, Int, Int)> = Map(),  // minimum, tax rate and the last closed month
  payments: Map<(Int, Member), (Int, Status)> = Map(),
  advances: Map<Int, (Member, Int, Bool)> = Map(),
}

// Finance's statement shares its sums with credits and holds, so the model goes by the author's
// own.
fn Model.open_earnings(self, who: Member, real: State) -> Earnings {
  own = statements.for_author(real, who.name, january + @closed).earnings
  lines = statements.for_finance(real, january + @closed).authors
  expect own == (lines.first_where(line => line.id == who.name)?.earnings else Earnings {})
  own
}

fn Model.held(self, who: Member, real: State) -> Int {
  adjustments = @open_earnings(who, real).adjustments_kobo
  balance = @balances.get(who) else 0
  if adjustments < 0 and balance > 0 { min(-adjustments, balance) } else { 0 }
}

// Returns the status that the step's request should get.
fn Model.apply(edit self, step: Step, real: State) -> Int {
  match step {
    :fee(_, _) | :reading(_, _, _) => {}
    :close => {
      for who in Member.all {
        kobo = @open_earnings(who, real).total_kobo
        @balances.get_or_insert(who, 0) += kobo
        if kobo != 0 { @earned.get_or_insert(who, []).push(kobo) }
      }

      @closed += 1
    }
    :run(number, is_high, rate) => {
      if @runs.get(number) is some(run) {
        return if (run.0, run.1) == (minimum(is_high), rate) { 200 } else { 409 }
      }

      if @closed == 0 { return 409 }
      @runs[number] = (minimum(is_high), rate, @closed)
      for who in Member.all {
        owed = (@balances.get(who) else 0) - @held(who, real)
        if owed < minimum(is_high) { continue }
        @payments[(number, who)] = (owed, :pending)
        @balances[who] -= owed
      }

      return 201
    }
    :answer(number, who, answer) => {
      (gross, status) = @payments.get((number, who)) else return 404
      if who is :fin { return 403 }
      if status is :failed {
        return if answer is :paid { 409 } else { 204 }
      }

      @payments[(number, who)] = (gross, if answer is :paid { :paid } else { :failed })
      if answer is :failed { @balances[who] += gross }
    }
    :advance(number, who, kobo) => {
      if who is :fin { return 403 }
      if @advances.get(number) is some(advance) {
        return if (advance.0, advance.1) == (who, kobo) { 200 } else { 409 }
      }

      @advances[number] = (who, kobo, false)
      @balances.get_or_insert(who, 0) -= kobo
      return 201
    }
    :cancel(number) => {
      (who, kobo, is_cancelled) = @advances.get(number) else return 404
      if not is_cancelled { @balances[who] += kobo }
      @advances[number] = (who, kobo, true)
    }
    :correct(_, who) => if who is :fin { return 403 }
  }

  204
}

fn apply(edit real: State, step: Step) -> Int {
  match step {
    :fee(month, kobo) => real.ledger.set_fee("ada", january + month, Int(kobo) * 7)
    :reading(month, author, word) => {
      view = viewed(Int(author) + 1, word, word + 1, "2027-0{month + 1}")
      _ = reports.apply_report(edit real, "ada", [view], now)
    }
    :close => real.close_month(max(real.ledger.first_open, january), now)
    :run(number, is_high, tax_rate) => {
      terms = Terms { minimum: minimum(is_high), tax_rate }
      is_new = real.payouts.make_run(number, terms, real.credits, real.ledger, real.books)
      return if is_new { 201 } else { 200 }
    }
    :answer(number, who, answer) => real.payouts.settle("fin", number, who.name, answer)
    :advance(number, who, kobo) => {
      return if real.payouts.add_advance("fin", number, who.name, kobo) { 201 } else { 200 }
    }
    :cancel(number) => real.payouts.cancel_advance("fin", number)
    :correct(first, who) => real.correct_author(none, "fin", Int(first) + 1, who.name)
  }

  204
}

fn check_account(real: State, model: Model, who: Member) {
  account = author_account.for_author(real, who.name)
  expect account.balance_kobo == (model.balances.get(who) else 0)
  expect account.balance_kobo == (real.payouts.balances(real.credits).get(who.name) else 0)
  expect account.held_kobo == model.held(who, real)
  expect account.months.map(line => line.total_kobo) == (model.earned.get(who) else [])
  expect account.earned_kobo
    == account.advanced_kobo + account.paid_kobo + account.pending_kobo + account.balance_kobo

  expect account.advances.map(line => (line.number, line.kobo, line.cancelled))
    == model.advances
      .filter_map((number, it) => if it.0 == who { (number, it.1, it.2) } else { none })
      .sorted()

  own = model.payments
    .filter_map((key, it) => if key.1 == who { (key.0, it.0, it.1) } else { none })
    .sorted_by(it => it.0)
  expect account.payments.map(line => (line.number, line.gross_kobo, line.status)) == own
  expect account.paid_kobo == own.filter(it => it.2 is :paid).sum(it => it.1)
  expect account.pending_kobo == own.filter(it => it.2 is :pending).sum(it => it.1)
  for line in account.payments {
    (_, rate, through) = model.runs[line.number]
    expect 0 <= line.gross_kobo * rate - line.tax_kobo * 10_000 < 10_000
    expect line.tax_kobo + line.net_kobo == line.gross_kobo and line.through.month == through
  }
}

fn new_state() -> State {
  var fresh = State {}
  for who in Member.all {
    chapters = List.filled(2, Chapter { title: "A chapter", words: 4 })
    fresh.books.insert(Int(who) + 1, Book { author: who.name, title: "A book", chapters })
  }

  fresh
}

const opening: List<Step> =
  [Step.fee(0, 100), Step.fee(1, 50)] + Member.all.map(who => Step.reading(0, who, 0))

test "payouts agree with a model that keeps a running balance" (steps: List<Step>) {
  var real = new_state(), model = Model {}

  // Random steps would seldom reach a payment from nothing, so some runs start with one made.
  head_start = each(List<Step>(), [Step.close, Step.run(2, false, 333)])
  for step in opening + head_start + steps {
    if step is :close and model.closed == 5 { continue }
    before = copy real
    status = apply(edit real, step) catch error.Error(refusal) { Int(refusal.status) }
    expect status == model.apply(step, real)
    for who in Member.all { check_account(real, model, who) }

    var tx =
      saved_state.fake_tx(if step is :reading(_, _, _) { "ada" } else { "fin" }, now, finance_role)
    saved_state.run_rules(before, real, edit tx)
    expect tx.broken_rule.map(broken => "{broken.text()}") == none
  }
}

// This doesn't work out what should be held. It closes the month, and sees how each author stands.
test "a run pays nothing that the next close takes back, and keeps nothing else" (
  steps: List<Step>,
) {
  var real = new_state()
  for step in opening { _ = apply(edit real, step) }

  // Most runs start with an adjustment, from a fee, late reading or a corrected author.
  head_start =
    each(List<Step>(), [Step.fee(0, 60)], [Step.reading(0, :bo, 1)], [Step.correct(:ann, :bo)])
  for step in [Step.close] + head_start + steps {
    if step is :close and real.ledger.first_open == january + 5 { continue }
    _ = apply(edit real, step) catch error.Error(refusal) { Int(refusal.status) }

    var paid = copy real
    terms = Terms { minimum: 1, tax_rate: 0 }
    expect paid.payouts.make_run(5, terms, paid.credits, paid.ledger, paid.books)
    _ = apply(edit paid, :close)
    for who in Member.all {
      owed = author_account.for_author(real, who.name).balance_kobo
      gross = paid.payouts.payments.get((5, who.name))?.gross else 0
      earnings = statements.for_author(paid, who.name, real.ledger.first_open).earnings
      left = author_account.for_author(paid, who.name).balance_kobo - earnings.royalties_kobo
      if gross > 0 { expect left >= 0 }
      if gross < owed { expect left <= 0 }
      expect gross + left == owed + earnings.adjustments_kobo
    }
  }
}
