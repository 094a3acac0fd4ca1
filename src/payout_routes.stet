// The routes by which finance staff keep track of paying authors. The bank moves the money.
import error
import json { Json }
import time { YearMonth }
import server/http { Request, Response, Staff }
import server/members { Members }
import server/verbs { Verbs }
import ./author_account { Account }
import ./holds
import ./member_routes { name_of }
import ./months
import ./payouts {
  AdvanceKobo, BankAnswer, BasisPoints, Minimum, Number, Payment, PaymentKey, Run, Status, Terms,
}
import ./state { State, database }

pub fn add_routes(edit router: http.Router<Text>) {
  router.write("PUT /payouts/:number", make_run)
  router.read("GET /payouts/:number", show_run)
  router.write("PUT /payouts/:number/authors/:id", set_status)
  router.write("PUT /advances/:number", record_advance)
  router.write("POST /advances/:number/cancel", cancel_advance)
  router.read("GET /balances", list_balances)
  router.read("GET /authors/:id/account", show_account)
}

data NewRun is Json { minimum_kobo: Minimum, tax_basis_points: BasisPoints }

data RunPayment {
  author: Text,
  name: Text,
  gross_kobo: Int,
  tax_kobo: Int,
  net_kobo: Int,
  status: Status,
}

data RunReply is Json {
  number: Int,
  minimum_kobo: Int,
  tax_basis_points: Int,
  through: YearMonth,
  gross_kobo: Int,
  tax_kobo: Int,
  net_kobo: Int,
  payments: List<RunPayment>,
}

data FoundRun { number: Number, run: Run, payments: List<(PaymentKey, Payment)> }

fn find_run(state: State, number: Number) -> FoundRun {
  run = error.found(state.payouts.runs.get(number))
  FoundRun { number, run, payments: state.payouts.payments.all().under(number).to_list() }
}

fn FoundRun.reply(self, people: Members) -> RunReply {
  payments = @payments.map((((_, author), payment)) => RunPayment {
    author,
    name: name_of(people, author),
    gross_kobo: payment.gross,
    tax_kobo: payment.tax,
    net_kobo: payment.net(),
    status: payment.status,
  })

  RunReply {
    number: @number,
    minimum_kobo: @run.terms.minimum,
    tax_basis_points: @run.terms.tax_rate,
    through: months.name(@run.through),
    gross_kobo: payments.sum(line => line.gross_kobo),
    tax_kobo: payments.sum(line => line.tax_kobo),
    net_kobo: payments.sum(line => line.net_kobo),
    payments,
  }
}

fn make_run(caller: Staff<Text>, request: Request, number: Number, new: NewRun) -> Response {
  database.write(request, caller, (state, tx) => {
    terms = Terms { minimum: new.minimum_kobo, tax_rate: new.tax_basis_points }
    is_new = state.payouts.make_run(number, terms, state.credits, state.ledger, state.books)
    http.json_of(if is_new { 201 } else { 200 }, find_run(state, number).reply(tx.members))
  })
}

fn show_run(_: Staff<Text>, request: Request, number: Number) -> RunReply {
  found = database.read(request, state => find_run(state, number))
  found.reply(database.members())
}

data NewStatus is Json { status: BankAnswer }

fn set_status(
  caller: Staff<Text>,
  request: Request,
  number: Number,
  id: Str,
  new: NewStatus,
) -> Response {
  database.write(request, caller, (state, tx) => {
    state.payouts.settle(tx.user_id, number, id, new.status)
    http.empty(204)
  })
}

data NewAdvance is Json { author: Text, kobo: AdvanceKobo }

fn record_advance(
  caller: Staff<Text>,
  request: Request,
  number: Number,
  new: NewAdvance,
) -> Response {
  database.write(request, caller, (state, tx) => {
    _ = error.check_field("author", tx.members.get(new.author), "must be a member's id")
    is_new = state.payouts.add_advance(tx.user_id, number, new.author, new.kobo)
    saved = state.payouts.advances.get(number) else panic("it's recorded")
    http.json_of(if is_new { 201 } else { 200 }, author_account.advance_line(number, saved))
  })
}

fn cancel_advance(caller: Staff<Text>, request: Request, number: Number) -> Response {
  database.write(request, caller, (state, tx) => {
    state.payouts.cancel_advance(tx.user_id, number)
    http.empty(204)
  })
}

data BalanceLine { author: Text, name: Text, balance_kobo: Int, held_kobo: Int }
data BalanceList is Json { owed_kobo: Int, recoverable_kobo: Int, authors: List<BalanceLine> }

fn list_balances(_: Staff<Text>, request: Request) -> BalanceList {
  balances = database.read(request, state => {
    state.payouts.balances(state.credits).map((author, kobo) => {
      (author, kobo, holds.held(kobo, author, state.ledger, state.books))
    })
  })

  people = database.members()
  authors = balances
    .filter_map(((author, kobo, held_kobo)) => {
      if kobo == 0 {
        none
      } else {
        BalanceLine { author, name: name_of(people, author), balance_kobo: kobo, held_kobo }
      }
    })
    .sorted_by(line => line.author[..])

  BalanceList {
    owed_kobo: authors.sum(line => max(line.balance_kobo, 0)),
    recoverable_kobo: authors.sum(line => max(-line.balance_kobo, 0)),
    authors,
  }
}

fn show_account(_: Staff<Text>, request: Request, id: Str) -> Account {
  _ = error.found(database.members().get(id))
  database.read(request, state => author_account.for_author(state, id))
}
