// Compares the statements with a model that remembers each word separately, and shares no
// arithmetic with the program.
import time
import server/saved_state
import ./book { Book, Chapter }
import ./months { Month }
import ./reports
import ./state { State, finance_role }
import ./statements { Line, Statement }
import ./views { View }

type Reader = ada | obi
type SmallMonth = Int where 0 <= it <= 3  // January to April 2027
type SmallBook = Int where 1 <= it <= 3
type Word = Int where 0 <= it < 12
type Pace = slow | just_enough | too_quick

data Shown { book: SmallBook, first: Word, last: Word, month: SmallMonth, pace: Pace }
type Author = ann | bo | cy

type Step =
  | pay(Reader, SmallMonth, u16)
  | upload(Reader, List<Shown>)
  | close
  | correct(SmallBook, Author)

const january = 2027 * 12
const authors: List<Text> = ["ann", "bo", "cy"]

// Ann's books aren't neighbors in the catalog. Each book has three chapters of four words.
fn added_under(book_id: Int) -> Str {
  if book_id == 2 { "bo" } else { "ann" }
}

fn new_state() -> State {
  var fresh = State {}
  for id in 1..=3 {
    chapters = List.filled(3, Chapter { title: "A chapter", words: 4 })
    fresh.books.insert(id, Book { author: added_under(id), title: "A book", chapters })
  }

  fresh
}

fn mid_month(month: Int) -> Moment {
  time.parse("2027-0{month + 1}-15T12:00:00Z") else panic("that's a time")
}

fn Shown.view(self) -> View {
  (from, to) = (min(@first, @last), max(@first, @last) + 1)
  needed = max(1_000, (to - from) * 100)
  shown_ms = match @pace {
    :slow => 60_000
    :just_enough => needed
    :too_quick => needed - 1
  }

  View { book: @book, from, to, shown_at: mid_month(@month), shown_ms }
}

data Model {
  fees: Map<(Reader, Int), Int> = Map(),
  first_read: Map<(Reader, Int, Int), Int> = Map(),  // by reader, book and word
  counted: List<(Reader, Shown)> = [],
  corrected: Map<Int, Text> = Map(),  // each corrected book's author
  closed: List<Statement> = [],
  closed_lines: Map<(Int, Text), List<Line>> = Map(),  // by month and author
}

fn Model.upload(edit self, reader: Reader, shown: Shown) {
  is_subscribed = @fees.any(((payer, month), _) => payer == reader and month <= shown.month)
  if shown.pace is :too_quick or not is_subscribed { return }
  @counted.push((reader, shown))
  for word in min(shown.first, shown.last)..=max(shown.first, shown.last) {
    key = (reader, Int(shown.book), word)
    @first_read[key] = min(@first_read.get(key) else shown.month, shown.month)
  }
}

// What each chapter has earned from each month, over all statements, as words and kobo.
fn lifetime_earnings(real: State) -> Map<(Int, Int, Int), (Int, Int)> {
  var earned = Map<(Int, Int, Int), (Int, Int)>()
  for author in authors {
    for statement in 0..=4 {
      for line in statements.for_author(real, author, january + statement).lines {
        edit sum = earned.get_or_insert((line.book, line.chapter, line.month.month - 1), (0, 0))
        sum = (sum.0 + line.words, sum.1 + line.kobo)
      }
    }
  }

  earned.retain((_, sum) => sum != (0, 0))
  earned
}

fn check_each_word_earns_once(real: State, model: Model) {
  var expected = Map<(Int, Int, Int), Int>()
  for (_, book_id, word), month in model.first_read {
    expected.increment((book_id, word / 4 + 1, month))
  }

  expect Map.of_pairs(lifetime_earnings(real).map((key, sum) => (key, sum.0))) == expected

  // Nor is a word on two closed statements while its correction waits in an open one.
  var paid_words = 0
  for author in authors {
    for month in 0..model.closed.size {
      paid_words += statements.for_author(real, author, january + month).lines.sum(it => it.words)
    }
  }

  expect paid_words <= model.first_read.count((_, month) => month < model.closed.size)
}

fn check_shares_are_fair(real: State, model: Model) {
  var paid = Map<(Int, Int, Int), Int>()
  for (reader, month), fee in model.fees {
    books_of_words = model.first_read.filter_map(((who, book_id, _), first) => {
      if who == reader and first == month { book_id } else { none }
    })

    divided = real.ledger.splits.get((reader.name, january + month)) else panic("it has a fee")
    expect divided.unallocated() == if books_of_words.is_empty() { fee } else { 0 }
    for share in divided.shares {
      paid.get_or_insert((share.chapter.book, share.chapter.number, month), 0) += share.kobo
    }

    for author in authors {
      kobo =
        divided.shares.filter(it => added_under(it.chapter.book) == author).sum(it => Int(it.kobo))
      words = books_of_words.count(id => added_under(id) == author)
      expect (kobo * books_of_words.size - fee * words).abs() < max(books_of_words.size, 1)
    }
  }

  for key, (_, kobo) in lifetime_earnings(real) { expect kobo == (paid.get(key) else 0) }
}

// Over all statements, nobody is left with a word or a kobo of a book that isn't theirs.
fn check_right_authors_have_all(real: State, model: Model) {
  for author in authors {
    var had = Map<(Int, Int, Int), (Int, Int)>()
    for statement in 0..=4 {
      lines = statements.for_author(real, author, january + statement).lines
      keys = lines.map(line => (Int(line.book), line.month.month - 1, Int(line.chapter)))
      expect keys == Set.of(keys).keys().sorted()
      for at, line in lines {
        expect (line.kind is :royalty) == (keys[at].1 == statement)
        expect (line.words, line.kobo) != (0, 0)
        edit sum = had.get_or_insert(keys[at], (0, 0))
        sum = (sum.0 + line.words, sum.1 + line.kobo)
      }
    }

    for (id, _, _), sum in had {
      expect sum == (0, 0) or (model.corrected.get(id) else added_under(id)) == author
    }
  }
}

fn check_statements(real: State, model: Model) {
  var all_fees = 0
  for month in 0..=4 {
    statement = statements.for_finance(real, january + month)
    if month < model.closed.size { expect statement == model.closed[month] }
    allocations = statement.adjustments.map(it => it.change) + [statement.this_month]
    expect allocations.all(it => it.earned_kobo + it.unallocated_kobo == it.distributable_kobo)
    expect statement.authors.sum(it => it.earnings.total_kobo)
      == allocations.sum(it => it.earned_kobo)
    for line in statement.authors {
      expect line.earnings == statements.for_author(real, line.id, january + month).earnings
    }

    expect statement.authors.map(line => copy line.id)
      == authors.filter(it => not statements.for_author(real, it, january + month).lines.is_empty())
    all_fees += allocations.sum(it => it.distributable_kobo)
  }

  expect all_fees == model.fees.values().sum()
  for (month, author), lines in model.closed_lines {
    expect statements.for_author(real, author, january + month).lines == lines
  }
}

fn check_credits(real: State, model: Model) {
  var expected = Map<(Text, Month), Int>()
  for (month, author), lines in model.closed_lines {
    kobo = lines.sum(line => line.kobo)
    if kobo != 0 { expected[(author, january + month)] = kobo }
  }

  expect real.credits.totals.all().to_map() == expected
}

fn check_reach(real: State, model: Model) {
  for book_id in 1..=3 {
    for chapter in 0..3 {
      words = Reader.all.map(reader => {
        [0, 1, 2, 3].count(word => model.first_read.has((reader, book_id, chapter * 4 + word)))
      })

      reach = real.reading.reach.get((book_id, chapter + 1))
      expect (reach?.readers else 0) == words.count(it => it > 0)
      expect (reach?.finished else 0) == words.count(it => it == 4)
      expect (reach?.words else 0) == words.sum()
    }
  }
}

// The same fees and views, but on time, one by one, in the opposite order and with no correction.
fn check_order_is_ignored(real: State, model: Model) {
  var other = new_state()
  for (reader, month), fee in model.fees { other.ledger.set_fee(reader.name, january + month, fee) }
  for (reader, shown) in model.counted.reversed() {
    _ = reports.apply_report(edit other, reader.name, [shown.view()], mid_month(5))
  }

  expect lifetime_earnings(other) == lifetime_earnings(real)
}

// A rule that's too strict would refuse honest readers and staff.
fn check_rules_accept(before: State, after: State, step: Step) {
  var tx = match step {
    :upload(reader, _) => saved_state.fake_tx(reader.name, mid_month(5), 0)
    :pay(_, _, _) | :close | :correct(_, _) =>
      saved_state.fake_tx("fin", mid_month(5), finance_role)
  }

  saved_state.run_rules(before, after, edit tx)
  expect tx.broken_rule.map(broken => "{broken.text()}") == none
}

test "statements agree with a model that keeps each word" (steps: List<Step>) {
  var real = new_state(), model = Model {}
  for step in [Step.pay(:ada, 0, 1_000), Step.pay(:obi, 1, 7)] + steps {
    before = copy real
    match step {
      :pay(reader, month, fee) => {
        real.ledger.set_fee(reader.name, january + month, fee)
        model.fees[(reader, month)] = fee
      }
      :upload(reader, report) => {
        _ = reports.apply_report(edit real, reader.name, report.map(it => it.view()), mid_month(5))
        for shown in report { model.upload(reader, shown) }
      }
      :close => if model.closed.size < 4 {
        month = model.closed.size
        real.close_month(january + month, mid_month(5))
        model.closed.push(statements.for_finance(real, january + month))
        for author in authors {
          model.closed_lines[(month, author)] =
            statements.for_author(real, author, january + month).lines
        }
      }
      :correct(id, author) => {
        real.correct_author(none, "fin", id, author.name)
        model.corrected[id] = author.name
      }
    }

    check_rules_accept(before, real, step)
    check_each_word_earns_once(real, model)
    check_shares_are_fair(real, model)
    check_right_authors_have_all(real, model)
    check_statements(real, model)
    check_credits(real, model)
  }

  check_reach(real, model)
  check_order_is_ignored(real, model)
}

// Returns the views that README.md tells a phone to send again.
fn upload_and_keep(edit real: State, reader: Reader, views: [View], now: Moment) -> List<View> {
  reports.apply_report(edit real, reader.name, views, now).dropped.filter_map(it => {
    if it.reason is :bad_range | :too_quick { none } else { views[it.view] }
  })
}

test "a view that arrives before its book, its fee or its time earns the same once it's resent" (
  steps: List<Step>,
) {
  var early = new_state(), late = new_state()
  var all = Map<Reader, List<View>>(), kept = Map<Reader, List<View>>(), closed = 0
  early.books.remove(3)
  for step in Reader.all.map(reader => Step.pay(reader, 2, 1_000)) + steps {
    match step {
      :pay(reader, month, fee) => {
        early.ledger.set_fee(reader.name, january + month, fee)
        late.ledger.set_fee(reader.name, january + month, fee)
      }
      :upload(reader, report) => {
        views = report.map(it => it.view())
        all.get_or_insert(reader, []).extend(views)
        kept.get_or_insert(reader, [])
          .extend(upload_and_keep(edit early, reader, views, mid_month(2) + 1h))
      }
      :close => if closed < 2 {
        early.close_month(january + closed, mid_month(2))
        closed += 1
      }
      :correct(id, author) => if early.books.has(id) {
        early.correct_author(none, "fin", id, author.name)
      }
    }
  }

  early.books.insert(3, late.books.get(3) else panic("it has every book"))
  for reader, views in kept { _ = upload_and_keep(edit early, reader, views, mid_month(5)) }
  for reader, views in all { _ = upload_and_keep(edit late, reader, views, mid_month(5)) }
  expect lifetime_earnings(early) == lifetime_earnings(late)
}

// The state after these steps, if Ada's and Obi's are taken by members with these ids.
fn played_by(ids: [Str], steps: [Step]) -> State {
  var real = new_state(), closed = 0
  for id in ids { real.ledger.set_fee(id, january, 1_000) }
  for step in steps {
    match step {
      :pay(reader, month, fee) => real.ledger.set_fee(ids[Int(reader)], january + month, fee)
      :upload(reader, report) => {
        views = report.map(it => it.view())
        _ = reports.apply_report(edit real, ids[Int(reader)], views, mid_month(5))
      }
      :close => if closed < 4 {
        real.close_month(january + closed, mid_month(5))
        closed += 1
      }
      :correct(id, author) => real.correct_author(none, "fin", id, author.name)
    }
  }

  real
}

// These are the tables that privacy.stet lets an author's replies depend on.
test "entries, credits and reach are the same whoever the readers are" (steps: List<Step>) {
  one = played_by(["ada", "obi"], steps)
  for ids in [["obi", "ada"], ["ann", "bo"], ["zainab", "uche"]] {
    other = played_by(ids, steps)
    expect one.ledger.entries.all().to_list() == other.ledger.entries.all().to_list()
    expect one.credits.totals.all().to_list() == other.credits.totals.all().to_list()
    expect one.reading.reach.all().to_list() == other.reading.reach.all().to_list()
  }
}
