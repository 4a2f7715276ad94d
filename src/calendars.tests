import ./samples { date }

// Books each day of March 2027 in turn, and returns the days that were given.
fn book_in_march(limit: DailyLimit, wanted: [Int]) -> List<Int> {
  var calendar = Calendar(limit), given = List<Int>()
  for day in wanted {
    given.push(calendar.book(date("2027-03-{day.zero_pad(2)}")).day)
  }

  given
}

test "a full day spills over into the next day with room" {
  expect book_in_march(2, [2, 2, 2, 2, 2]) == [2, 2, 3, 3, 4]
  expect book_in_march(1, [3, 5, 2, 2, 2, 3, 1, 20]) == [3, 5, 2, 4, 6, 7, 1, 20]
}

test "the last date can be booked, and nothing after it" {
  var calendar = Calendar(1)
  expect calendar.book(date("9999-12-31")) == date("9999-12-31")
  expect calendar.book(date("9999-12-31")) fails OutOfDays {}
}
