// The routes for finance staff.
import error
import json { Json }
import time { YearMonth }
import server/http { Request, Response, Staff }
import server/verbs { Verbs }
import ./months
import ./split { Fee }
import ./state { database }
import ./statements { Statement }
import ./used_keys

pub fn add_routes(edit router: http.Router<Text>) {
  router.write("PUT /readers/:id/fees/:month", record_fee)
  router.read("GET /readers/:id/fees/:month", show_fee)
  router.read("GET /months/:month", show_month)
  router.write("POST /months/:month/close", close_month)
}

data NewFee is Json { distributable_kobo: Fee }

data ShareReply { book: Int, chapter: Int, words: Int, kobo: Int }
data FeeReply is Json { distributable_kobo: Int, unallocated_kobo: Int, shares: List<ShareReply> }

fn record_fee(
  caller: Staff<Text>,
  request: Request,
  id: Str,
  month: YearMonth,
  new: NewFee,
) -> Response {
  (key, number, fee) = (used_keys.sent_with(request), months.number(month), new.distributable_kobo)
  database.write(request, caller, (state, tx) => {
    _ = error.found(tx.members.get(id))
    state.record_fee(key, id, number, fee, tx.now)
    http.empty(204)
  }) catch refusal {
    used_keys.answer_for(refusal, key, :fee(id, number, fee))
  }
}

fn show_fee(_: Staff<Text>, request: Request, id: Str, month: YearMonth) -> FeeReply {
  database.read(request, state => {
    divided = error.found(state.ledger.splits.get((id, months.number(month))))
    FeeReply {
      distributable_kobo: divided.fee,
      unallocated_kobo: divided.unallocated(),
      shares: divided.shares.map(share => ShareReply {
        book: share.chapter.book,
        chapter: share.chapter.number,
        words: share.words,
        kobo: share.kobo,
      }),
    }
  })
}

fn show_month(_: Staff<Text>, request: Request, month: YearMonth) -> Statement {
  database.read(request, state => statements.for_finance(state, months.number(month)))
}

fn close_month(caller: Staff<Text>, request: Request, month: YearMonth) -> Response {
  database.write(request, caller, (state, tx) => {
    state.close_month(months.number(month), tx.now)
    http.empty(204)
  })
}
