import ./fixtures { closed_on, date }

// Books each day of March 2027 in turn, and returns the days that were given.
fn book_in_march(
  limit: DailyLimit,
  wanted: [Int],
  days_off: DaysOff = DaysOff.empty(),
) -> List<Int> {
  var calendar = Calendar(limit, days_off), given = List<Int>()
  for day in wanted {
    given.push(calendar.book(date("2027-03-{day.zero_pad(2)}")).day)
  }

  given
}

test "a full day spills over into the next day with room" {
  expect book_in_march(2, [2, 2, 2, 2, 2]) == [2, 2, 3, 3, 4]
  expect book_in_march(1, [3, 5, 2, 2, 2, 3, 1, 20]) == [3, 5, 2, 4, 6, 7, 1, 20]
}

test "a day off takes no reviews, and spills over into the next day with room" {
  expect book_in_march(2, [5, 5, 5, 7, 6, 6, 9], closed_on("sat,sun,2027-03-09"))
    == [5, 5, 8, 8, 10, 10, 11]
}

test "the last date can't be booked if it's a day off" {
  var calendar = Calendar(1, closed_on(each("fri", "9999-12-31")))
  expect calendar.book(date("9999-12-30")) == date("9999-12-30")
  expect calendar.book(date(each("9999-12-30", "9999-12-31"))) fails OutOfDays {}
}

test "the last date can be booked, and nothing after it" {
  var calendar = Calendar(1, DaysOff.empty())
  expect calendar.book(date("9999-12-31")) == date("9999-12-31")
  expect calendar.book(date("9999-12-31")) fails OutOfDays {}
}
