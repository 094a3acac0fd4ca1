// An author's account, as it's sent to them and to finance.
import json { Json }
import time { YearMonth }
import ./holds
import ./months
import ./payouts { Advance, Number, Status }
import ./state { State }

pub data MonthLine { month: YearMonth, total_kobo: Int }
pub data AdvanceLine is Json { number: Int, author: Text, kobo: Int, cancelled: Bool }

pub fn advance_line(number: Int, advance: Advance) -> AdvanceLine {
  AdvanceLine {
    number,
    author: advance.author,
    kobo: advance.kobo,
    cancelled: advance.is_cancelled,
  }
}

pub data AccountPayment {
  number: Int,
  through: YearMonth,
  gross_kobo: Int,
  tax_kobo: Int,
  net_kobo: Int,
  status: Status,
}

pub data Account is Json {
  earned_kobo: Int,
  advanced_kobo: Int,
  paid_kobo: Int,
  pending_kobo: Int,
  balance_kobo: Int,
  held_kobo: Int,
  months: List<MonthLine>,
  advances: List<AdvanceLine>,
  payments: List<AccountPayment>,
}

pub fn for_author(state: State, author: Str) -> Account {
  // Each line is the author's own, and says what's stored.
  claim every line in result.months {
    state.credits.totals.row((author, months.number(line.month))) == line.total_kobo
  }

  claim every line in result.advances { line.author == author }
  claim every line in result.payments {
    Number.of(line.number) is some(number)
      and state.payouts.payments.row((number, author)) is some(payment)
      and (line.gross_kobo, line.tax_kobo, line.status)
        == (payment.gross, payment.tax, payment.status)
      and line.tax_kobo + line.net_kobo == line.gross_kobo
  }

  claim result.earned_kobo
    == result.advanced_kobo + result.paid_kobo + result.pending_kobo + result.balance_kobo
  claim result.held_kobo
    == max(min(holds.taken_back(author, state.ledger, state.books), result.balance_kobo), 0)

  credited = state.credits.totals.all()
    .under(author)
    .to_list()
    .map(((key, kobo)) => { MonthLine { month: months.name(key.1), total_kobo: kobo } })

  advances = state.payouts.advances.all_with_key(it => it.author, author).to_list()
  payments = state.payouts.payments.all_with_key(it => it.author, author).to_list()
  earned = credited.sum(line => line.total_kobo)
  advanced = advances.sum(((_, advance)) => advance.deducted())
  paid_or_pending = payments.sum(((_, payment)) => payment.deducted())
  pending =
    payments.sum(((_, payment)) => if payment.status is :pending { payment.gross } else { 0 })
  balance = earned - advanced - paid_or_pending
  Account {
    earned_kobo: earned,
    advanced_kobo: advanced,
    paid_kobo: paid_or_pending - pending,
    pending_kobo: pending,
    balance_kobo: balance,
    held_kobo: holds.held(balance, author, state.ledger, state.books),
    months: credited,
    advances: advances.map(((number, advance)) => advance_line(number, advance)),
    payments: payments.map(((key, payment)) => {
      run = state.payouts.runs.get(key.0) else panic("runs are never removed")
      AccountPayment {
        number: key.0,
        through: months.name(run.through),
        gross_kobo: payment.gross,
        tax_kobo: payment.tax,
        net_kobo: payment.net(),
        status: payment.status,
      }
    }),
  }
}
