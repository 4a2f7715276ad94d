import ./boxes { Boxes }
import ./fixtures { cards, closed_on, date }
import ./schedules { Policy }

test "each review that's put off is listed with its reason, and no other is" {
  boxes = Boxes.parse("1,7") else panic("those are boxes")
  policy = Policy { boxes, start: date("2027-03-02"), daily_limit: 2 }
  reviews = schedules.schedule(
    cards([
      "overdue,뜻,recall,1,2027-03-01,",
      "on time,뜻,recall,2,2027-03-02,",
      "crowded,뜻,recall,3,2027-03-02,",
      "both,뜻,recall,4,2027-03-01,",
      "later,뜻,recall,9,2027-03-09,",
      "new,뜻,recall,0,,",
    ]),
    policy,
  )

  expect list(reviews, policy)
      .map(listed => "{listed.review.word.spelling_key}: {listed.reason.name()}")
    == [
      "overdue: overdue",
      "crowded: daily_limit",
      "both: overdue_and_daily_limit",
      "new: daily_limit",
    ]
}

// Returns the new day and the reason for each postponement, with one review a day.
fn with_weekends_off(start: Str, rows: [Str]) -> List<Text> {
  boxes = Boxes.parse("1,7") else panic("those are boxes")
  policy = Policy { boxes, start: date(start), daily_limit: 1, days_off: closed_on("sat,sun") }
  list(schedules.schedule(cards(rows), policy), policy)
    .map(listed => "{listed.review.word.spelling_key} {listed.review.due} {listed.reason.name()}")
}

test "a day off comes last in a reason, and only counts if the review waited through it" {
  expect with_weekends_off("2027-03-04", [
    "ant,뜻,recall,1,2027-02-27,",
    "bee,뜻,recall,2,2027-02-27,",
    "cat,뜻,recall,3,2027-03-06,",
    "dog,뜻,recall,4,2027-03-08,",
    "eel,뜻,recall,5,2027-03-05,",
    "fox,뜻,recall,6,2027-03-07,",
    "gnu,뜻,recall,7,2027-03-01,",
  ])
    == [
      "ant 2027-03-04 overdue",
      "bee 2027-03-05 overdue_and_daily_limit",
      "cat 2027-03-08 day_off",
      "dog 2027-03-09 daily_limit",
      "eel 2027-03-10 daily_limit_and_day_off",
      "fox 2027-03-11 daily_limit_and_day_off",
      "gnu 2027-03-12 overdue_and_daily_limit_and_day_off",
    ]
}

test "a start that's a day off is still the start" {
  expect with_weekends_off("2027-03-06", [
    "ant,뜻,recall,1,2027-03-01,",
    "bee,뜻,recall,8,2027-12-01,",
    "cat,뜻,recall,0,,",
  ])
    == [
      "ant 2027-03-08 overdue_and_day_off",
      "bee 2027-03-15 day_off",
      "cat 2027-03-09 daily_limit_and_day_off",
    ]
}
