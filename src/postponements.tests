import ./boxes { Boxes }
import ./samples { cards, date }
import ./schedules { Policy }

test "each review that's put off is listed with its reason, and no other is" {
  boxes = Boxes.parse("1,7") else panic("those are boxes")
  policy = Policy { boxes, start: date("2027-03-02"), daily_limit: 2 }
  reviews = schedules.schedule(
    cards([
      "overdue,뜻,recall,1,2027-03-01,",
      "on time,뜻,recall,2,2027-03-02,",
      "crowded,뜻,recall,3,2027-03-02,",
      "both,뜻,recall,4,2027-03-01,",
      "later,뜻,recall,9,2027-03-09,",
      "new,뜻,recall,0,,",
    ]),
    policy,
  )

  expect list(reviews, policy.start)
      .map(listed => "{listed.review.word.spelling_key}: {listed.reason.name}")
    == [
      "overdue: overdue",
      "crowded: daily_limit",
      "both: overdue_and_daily_limit",
      "new: daily_limit",
    ]
}
