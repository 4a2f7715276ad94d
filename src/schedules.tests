import ./fixtures { cards, date }

fn reviews_for(daily_limit: DailyLimit, rows: [Str]) -> List<Review> {
  boxes = Boxes.parse("1,3,7,14,30") else panic("those are boxes")
  schedule(cards(rows), Policy { boxes, start: date("2027-03-02"), daily_limit })
}

fn outline(reviews: [Review]) -> List<Text> {
  reviews.map(review => "{review.word.spelling_key} {review.box} {review.due}")
}

test "a word gets its weakest card's box, and keeps its date if that day has room" {
  expect outline(reviews_for(1, [
    "bank,은행,listening,13,2027-03-09,",
    "bank,은행,reading,200,2027-08-01,",
    "bank,둑,reading,90,2027-05-01,",
  ])) == ["bank 2 2027-03-09", "bank 4 2027-05-01"]
}

test "weak words go first on a full day, and words that were never studied go last" {
  expect outline(reviews_for(2, [
    "new,뜻,recall,0,,",
    "strong,뜻,recall,30,2026-11-01,",
    "tied,뜻,recall,3,2027-03-02,",
    "also tied,뜻,recall,3,2027-03-02,",
    "overdue,뜻,recall,3,2027-02-20,",
    "weak,뜻,recall,1,2027-03-03,",
  ]))
    == [
      "weak 0 2027-03-03",
      "overdue 1 2027-03-02",
      "also tied 1 2027-03-02",
      "tied 1 2027-03-03",
      "strong 4 2027-03-04",
      "new 0 2027-03-04",
    ]
}

test "a card that was never studied doesn't take a strong word past a weak one" {
  expect outline(reviews_for(1, [
    "ant,개미,recall,90,2027-05-01,",
    "ant,개미,listening,0,,",
    "bee,벌,recall,60,2027-04-10,",
    "bee,벌,listening,0,,",
    "cat,고양이,recall,1,2027-03-01,",
  ])) == ["cat 0 2027-03-02", "bee 0 2027-03-03", "ant 0 2027-03-04"]
}

test "a card with a date was studied, even if its interval is 0" {
  expect outline(reviews_for(1, [
    "ant,개미,recall,0,,",
    "dog,개,recall,2,2027-02-20,",
    "dog,개,listening,0,,",
    "eel,장어,recall,5,2027-03-02,",
    "fox,여우,recall,90,2027-05-01,",
    "fox,여우,listening,0,2027-03-02,",
  ])) == ["fox 0 2027-03-02", "dog 0 2027-03-03", "eel 1 2027-03-04", "ant 0 2027-03-05"]
}

test "a card that was never studied doesn't break a tie" {
  expect outline(reviews_for(1, [
    "ant,개미,recall,3,2027-03-02,",
    "bee,벌,recall,3,2027-03-02,",
    "bee,벌,listening,0,,",
    "cat,고양이,recall,3,2027-03-01,",
  ])) == ["cat 1 2027-03-02", "ant 1 2027-03-03", "bee 0 2027-03-04"]
}

test "an empty deck has no reviews" { expect reviews_for(1, []).is_empty() }
