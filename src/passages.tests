fn merged(readings: [(Position, Position, Month)]) -> List<(Position, Position, Month)> {
  var passages = Passages {}
  for (from, to, month) in readings { passages.merge(Passage { from, to, month }) }
  passages.list.map(passage => (passage.from, passage.to, passage.month))
}

test "ranges that overlap or touch become one passage" {
  expect merged([(0, 10, 1), (5, 20, 1), (20, 30, 1), (31, 40, 1)]) == [(0, 30, 1), (31, 40, 1)]
}

test "rereading in a later month adds only the new words" {
  expect merged([(10, 20, 1), (0, 30, 2)]) == [(0, 10, 2), (10, 20, 1), (20, 30, 2)]
}

test "a late report moves words to the month in which they were first read" {
  expect merged([(0, 30, 2), (10, 20, 1)]) == [(0, 10, 2), (10, 20, 1), (20, 30, 2)]
}

type SmallPosition = Int where 0 <= it <= 12
type SmallMonth = Int where 0 <= it <= 2

test "passages agree with a month kept for each word, in either order" (
  drawn: List<(SmallPosition, SmallPosition, SmallMonth)>,
) {
  readings = drawn.map(((a, b, month)) => Passage { from: min(a, b), to: max(a, b) + 1, month })
  var forward = Passages {}, backward = Passages {}, first_months = Map<Int, Int>()
  for reading in readings {
    forward.merge(reading)
    for word in reading.from..reading.to {
      first_months[word] = min(first_months.get(word) else reading.month, reading.month)
    }
  }

  for reading in readings.reversed() { backward.merge(reading) }
  expect forward == backward
  expect forward.words() == first_months.size
  for month in 0..=2 {
    expect forward.new_words(month) == first_months.count((_, first) => first == month)
  }
}
