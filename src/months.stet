// Calendar months, as they begin and end in Lagos.
import time { YearMonth }

// The number of months since January of the year 0. The API shows a month as 2027-03.
pub type Month = Int where 0 <= it < month_count

pub const month_count = 12 * 10_000

// West Africa Time has no daylight saving.
const lagos_offset = 1h

pub fn number(month: YearMonth) -> Month { month.year * 12 + month.month - 1 }
pub fn name(month: Month) -> YearMonth { YearMonth { year: month / 12, month: month % 12 + 1 } }

pub fn containing(moment: Moment) -> Month {
  // It's the month that a calendar shows where clocks are an hour ahead of UTC.
  claim name(result).year == time.date(moment + 1h).year
  claim name(result).month == time.date(moment + 1h).month

  number(time.date(moment + lagos_offset).year_month())
}

test "a month's name and number agree" (month: Month) { expect number(name(month)) == month }

test "a month begins at midnight in Lagos" {
  midnight = time.parse("2027-01-01T00:00:00+01:00") else panic("that's a time")
  expect "{name(containing(midnight))}" == "2027-01"
  expect "{name(containing(midnight - 1ms))}" == "2026-12"
}
