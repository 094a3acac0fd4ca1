import time
import ./book { Chapter }

fn at(text: Str) -> Moment { time.parse(text) else panic("that's a time") }

// The book has chapters of 100, 50 and 200 words. The reader subscribed in January 2027, and it's
// noon on 1 March.
fn verdict(from: Int, to: Int, shown_ms: Int, shown_at: Str = "2027-02-10T12:00:00Z") -> Text {
  chapters = [100, 50, 200].map(words => Chapter { title: "A chapter", words })
  book = Book { author: "ann", title: "Harmattan", chapters }
  view = View { book: 1, from, to, shown_at: at(shown_at), shown_ms }
  match judge(view, book, 2027 * 12, at("2027-03-01T12:00:00Z")) {
    :dropped(reason) => reason.name
    :counted(pieces) => pieces
      .map(piece => {
        Passage { from: start, to: end, month } = piece.passage
        "{piece.chapter.number}:{start}-{end} {months.name(month)}"
      })
      .join(", ")
  }
}

test "a view needs 100 ms a word, and at least a second" {
  expect verdict(0, 80, 8_000) == "1:0-80 2027-02"
  expect verdict(0, 80, 7_999) == "too_quick"
  expect verdict(0, 1, 1_000) == "1:0-1 2027-02"
  expect verdict(0, 1, each(999, 0, -1, Int.min_value())) == "too_quick"
}

test "a view is cut at the ends of chapters" {
  expect verdict(90, 160, 7_000) == "1:90-100 2027-02, 2:0-50 2027-02, 3:0-10 2027-02"
  expect verdict(100, 150, 7_000) == "2:0-50 2027-02"
  expect verdict(349, 350, 7_000) == "3:199-200 2027-02"
}

test "a range has to be inside the book" {
  (from, to) = each((-1, 5), (5, 5), (6, 5), (340, 351), (Int.min_value(), Int.max_value()))
  expect verdict(from, to, 60_000) == "bad_range"
}

test "a view belongs to the month in Lagos in which it began" {
  expect verdict(0, 10, 60_000, "2027-01-31T22:59:59Z") == "1:0-10 2027-01"
  expect verdict(0, 10, 60_000, "2027-01-31T23:00:00Z") == "1:0-10 2027-02"
}

test "a view from a phone with a wrong clock is dropped" {
  expect verdict(0, 10, 60_000, "2027-03-01T12:09:00Z") == "1:0-10 2027-03"
  expect verdict(0, 10, 60_001, "2027-03-01T12:09:00Z") == "in_future"
  expect verdict(0, 10, Int.max_value()) == "in_future"
  expect verdict(0, 10, 60_000, "9999-12-31T23:59:59Z") == "in_future"
  expect verdict(0, 10, 60_000, "2026-12-31T23:59:59+01:00") == "before_subscription"
  expect verdict(0, 10, 60_000, "1970-01-01T00:00:00Z") == "before_subscription"
  expect verdict(0, 10, 60_000, "0000-01-01T00:00:00Z") == "before_subscription"
}
