// The routes by which finance staff keep track of paying authors. The bank moves the money.
import error
import json { Json }
import server/http { Request, Response, Staff }
import server/members { Members }
import server/verbs { Verbs }
import ./payouts { AdvanceKobo, Number }
import ./state { database }

pub fn add_routes(edit router: http.Router<Text>) {
  router.write("PUT /advances/:number", record_advance)
  router.write("POST /advances/:number/cancel", cancel_advance)
  router.read("GET /balances", list_balances)
}

fn name_of(people: Members, id: Str) -> Text {
  people.get(id)?.name else panic("accounts are never deleted")
}

data NewAdvance is Json { author: Text, kobo: AdvanceKobo }
data AdvanceReply is Json { number: Int, author: Text, kobo: Int, cancelled: Bool }

fn record_advance(
  caller: Staff<Text>,
  request: Request,
  number: Number,
  new: NewAdvance,
) -> Response {
  database.write(request, caller, (state, tx) => {
    _ = error.check_field("author", tx.members.get(new.author), "must be a member's id")
    is_new = state.payouts.add_advance(tx.user_id, number, new.author, new.kobo)
    saved = state.payouts.advances.get(number) else panic("it's recorded")
    reply = AdvanceReply {
      number,
      author: saved.author,
      kobo: saved.kobo,
      cancelled: saved.is_cancelled,
    }

    http.json_of(if is_new { 201 } else { 200 }, reply)
  })
}

fn cancel_advance(caller: Staff<Text>, request: Request, number: Number) -> Response {
  database.write(request, caller, (state, tx) => {
    state.payouts.cancel_advance(tx.user_id, number)
    http.empty(204)
  })
}

data BalanceLine { author: Text, name: Text, balance_kobo: Int }
data BalanceList is Json { owed_kobo: Int, recoverable_kobo: Int, authors: List<BalanceLine> }

fn list_balances(_: Staff<Text>, request: Request) -> BalanceList {
  balances = database.read(request, state => state.payouts.balances(state.credits))

  // These are read second, so that they include anyone who has only just joined.
  people = database.members()
  authors = balances
    .filter_map((author, kobo) => {
      if kobo == 0 {
        none
      } else {
        BalanceLine { author, name: name_of(people, author), balance_kobo: kobo }
      }
    })
    .sorted_by(line => line.author[..])

  BalanceList {
    owed_kobo: authors.sum(line => max(line.balance_kobo, 0)),
    recoverable_kobo: authors.sum(line => max(-line.balance_kobo, 0)),
    authors,
  }
}
