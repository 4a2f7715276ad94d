test "an interval is rounded down to a box, or up to the first" {
  boxes = Boxes.parse("2, 7,30") else panic("those are boxes")
  expect boxes.intervals == [2, 7, 30]
  expect [0, 1, 2, 6, 7, 29, 30, 9999].map(days => boxes.earned_box(days))
    == [0, 0, 0, 0, 1, 1, 2, 2]
}

test "the boxes' intervals have to be whole days that rise" {
  expect Boxes.parse(each("", "0,1", "-1", "1,1", "3,1", "1,,3", "1,", "1.5", "week")) is none
}
