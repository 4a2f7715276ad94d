import ./fixtures { cards, date }

test "the weakest card and the earliest date decide, even if they're different cards" {
  standings = merge(cards([
    "bank,은행,listening,40,2027-03-03,",
    "bank,둑,recall,1,2027-01-01,",
    "Bank,은행,reading,6,2027-03-05,",
    "bank,은행,recall,20,2027-03-04,",
  ]))

  expect standings.size == 2
  expect standings.get(Word("bank", "은행")) == Standing {
    weakest_days: 6,
    weakest_studied_days: 6,
    earliest_due: date("2027-03-03"),
    missing_skills: [],
  }
}

test "a card that was never studied counts, and a missing one doesn't" {
  standings = merge(cards([
    "pear,배,reading,30,2027-03-20,",
    "pear,배,reading,0,,",
    "ship,배,reading,30,2027-03-20,",
  ]))

  expect standings.values().map(standing => standing.weakest_days) == [0, 30]
  expect standings.values().all(standing => standing.missing_skills == [:listening, :recall])
}

fn wanted(weakest_days: Days, due: Str) -> Text {
  [standing] =
    merge(cards(["pear,배,recall,{weakest_days},{due},"])).values() else panic("there's one word")
  "{standing.wanted_day(date("2027-03-02"))}"
}

test "a word keeps its date, even an overdue one" {
  expect wanted(5, "2027-03-07") == "2027-03-07"
  expect wanted(5, "2026-12-25") == "2026-12-25"
  expect wanted(Int.max_value(), "9999-12-31") == "9999-12-31"
}

test "a word is never wanted further off than its weakest card earned" {
  expect wanted(5, each("2027-03-08", "2072-03-07")) == "2027-03-07"
  expect wanted(0, each("", "2027-03-20")) == "2027-03-02"
}
