// The routes for readers and their phones.
import error
import json { Json }
import time { YearMonth }
import server/http { Request, Response, SignedIn }
import server/rules
import server/verbs { Verbs }
import ./book { Book, BookId, Books, ChapterId }
import ./months { Month }
import ./reading { History }
import ./state { State, database }
import ./views { Dropped, Piece, View }

pub fn add_routes(edit router: http.Router<Text>) {
  router.with(http.Options { max_body: 500_000 }, group => group.write("POST /reports", upload))
  router.read("GET /reading/:id", show_passages)
}

// Other writers wait while a report is merged. A real screen is in one chapter or two, but a view
// could name a whole book.
const max_pieces = 10_000

type Views = List<View> where it.size <= 1_000, "must have at most 1,000 views"
data Report is Json { views: Views }

// `view` is a position in the report, counting from 0.
pub data DroppedView { view: Int, reason: Dropped }
pub data Receipt is Json { counted: Int, dropped: List<DroppedView> }

// Merging a view again changes nothing, so a phone can resend a report as often as it likes. An
// idempotency key would only store a receipt, and repeat it after its dropped views could count.
fn upload(caller: SignedIn<Text>, request: Request, report: Report) -> Response {
  database.write(request, rules.caller(caller).ignore_idempotency_key(), (state, tx) => {
    http.json_of(200, apply_report(edit state, tx.user_id, report.views, tx.now))
  })
}

pub fn apply_report(edit state: State, reader: Str, shown: [View], now: Moment) -> Receipt {
  claim if succeeds and (old state).pays_as_read() { state.pays_as_read() }

  // A reader gains the very words that were shown in views that count, and loses none.
  claim if succeeds {
    (old state).ledger.first_month(reader) is some(first)
      and every chapter: ChapterId, word: Int, month: Month {
        state.reading.has_read(reader, chapter, word, month)
          == ((old state).reading.has_read(reader, chapter, word, month)
            or any view in shown { reads(view, state.books, first, now, chapter, word, month) })
      }
  }

  // The receipt says which views didn't count, and why.
  claim if succeeds {
    (old state).ledger.first_month(reader) is some(first)
      and explains(result.dropped, shown, state.books, first, now)
  }

  // The rule that only finance staff set fees would let their own reports change one.
  claim if succeeds {
    every who: Text, when: Month {
      state.ledger.fee(who, when) == (old state).ledger.fee(who, when)
    }
  }

  subscribed = state.ledger.first_month(reader)
    else fail error.forbidden("no fee has been recorded for you yet", code: "not_subscribed")

  (pieces, dropped) = judge_all(shown, state.books, subscribed, now)
  recounts = state.reading.record(reader, pieces, state.books)
  for month, counts in recounts {
    invariant every who: Text, when: Month {
      state.ledger.fee(who, when) == (old state).ledger.fee(who, when)
    }

    invariant state.ledger.has_closed_statements_of(old state.ledger)
    invariant if (old state).ledger.posts_as_shared() { state.ledger.posts_as_shared() }
    invariant every who: Text, when: Month, chapter: ChapterId {
      spec count = if who == reader and not _rest.has(when) {
        reading.recounted(recounts, when, chapter)
      } else {
        none
      }

      state.ledger.paid_words(who, when, chapter)
        == max(count else (old state).ledger.paid_words(who, when, chapter), 0)
    }

    state.ledger.set_new_words(reader, month, counts, state.books)
  }

  Receipt { counted: shown.size - dropped.size, dropped }
}

fn judge_all(
  shown: [View],
  books: Books,
  subscribed: Month,
  now: Moment,
) -> (List<Piece>, List<DroppedView>) {
  claim if succeeds {
    every chapter: ChapterId, word: Int, month: Month {
      views.any_reads(result.0, chapter, word, month)
        == any view in shown { reads(view, books, subscribed, now, chapter, word, month) }
    }
  }

  claim if succeeds { explains(result.1, shown, books, subscribed, now) }

  var pieces = List<Piece>(), dropped = List<DroppedView>()
  for index, view in shown {
    invariant every chapter: ChapterId, word: Int, month: Month {
      views.any_reads(pieces, chapter, word, month)
        == any done in shown[..index] { reads(done, books, subscribed, now, chapter, word, month) }
    }

    verdict = if BookId.of(view.book) is some(id) {
      books.read(id, book => views.judge(view, book, subscribed, now))
    } else {
      none
    }

    match verdict else :dropped(:unknown_book) {
      :counted(counted) => pieces.extend(counted)
      :dropped(reason) => dropped.push(DroppedView { view: index, reason })
    }

    if pieces.size > max_pieces {
      fail error.new(413, "the views cross too many chapters, so send fewer", code: "too_large")
    }
  }

  (pieces, dropped)
}

// Whether a view counts, and showed this word in this month or an earlier one.
spec fn reads(
  view: View,
  books: Books,
  subscribed: Month,
  now: Moment,
  chapter: ChapterId,
  word: Int,
  month: Month,
) -> Bool {
  view.book == chapter.book
    and books.row(chapter.book) is some(book)
    and views.counts(view, book, subscribed, now)
    and views.shows(view, book, chapter.number, word)
    and months.containing(view.shown_at) <= month
}

// Each view either counts or is listed as dropped, and each reason is true of its view.
spec fn explains(
  dropped: [DroppedView],
  shown: [View],
  books: Books,
  subscribed: Month,
  now: Moment,
) -> Bool {
  every at, view in shown {
    (book_of(view, books) is some(book) and views.counts(view, book, subscribed, now))
      or any listed in dropped { listed.view == at }
  }
    and every listed in dropped {
      0 <= listed.view < shown.size
        and if book_of(shown[listed.view], books) is some(book) {
          views.is_reason(listed.reason, shown[listed.view], book, subscribed, now)
        } else {
          listed.reason is :unknown_book
        }
    }
}

spec fn book_of(view: View, books: Books) -> Book? {
  if BookId.of(view.book) is some(id) { books.row(id) } else { none }
}

// As in a view, the words are numbered through the whole book.
data PassageReply { chapter: Int, from: Int, to: Int, first_read: YearMonth }
data PassagesReply is Json { passages: List<PassageReply> }

fn show_passages(caller: SignedIn<Text>, request: Request, id: BookId) -> PassagesReply {
  database.read(request, state => {
    book = error.found(state.books.get(id))
    history = state.reading.histories.get((caller.id, id)) else History {}
    var passages = List<PassageReply>(), start = 0
    for index, chapter in book.chapters {
      for passage in history.chapters.get(index + 1)?.list else [] {
        passages.push(PassageReply {
          chapter: index + 1,
          from: start + passage.from,
          to: start + passage.to,
          first_read: months.name(passage.month),
        })
      }

      start += chapter.words
    }

    PassagesReply { passages }
  })
}
