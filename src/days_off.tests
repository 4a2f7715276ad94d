import ./fixtures { closed_on, date }

// Returns which of the first nine days of March 2027 are off. The first is a Monday.
fn off_in_march(text: Str) -> List<Int> {
  days = date("2027-03-01").through(date("2027-03-09"))
  days.filter(day => closed_on(text).has(day)).map(day => Int(day.day))
}

test "a weekday is off every week, and a date once" {
  expect ["mon", "tue", "wed", "thu", "fri", "sat", "sun"].map(name => off_in_march(name))
    == [[1, 8], [2, 9], [3], [4], [5], [6], [7]]
  expect off_in_march("2027-03-02") == [2]
  expect off_in_march("sat,sun,2027-03-09,2027-03-01,2026-03-03") == [1, 6, 7, 9]
  expect off_in_march("mon,tue,wed,thu,fri,sun,sun,MON") == [1, 2, 3, 4, 5, 7, 8, 9]
}

test "case, spaces, order and repeats make no difference to a list of days off" {
  expect "{closed_on("SUN, 2027-02-09,Sat ,2027-02-08,sun,\u{3000}2027-02-09\u{a0},2027-02-06")}"
    == "sat,sun,2027-02-08,2027-02-09"
}

test "days off can't have an empty item, an unknown name or an impossible date" {
  expect DaysOff.parse(each("", " ", ",", "sat,", ",sat", "sat,,sun", "sat, ,sun")) is none
  expect DaysOff.parse(each("saturday", "sa", "토", "6", "sat sun", "sat-sun", "ſat")) is none
  expect DaysOff.parse(each("sat,2027-02-29", "2027-13-01", "2027-5-5", "20270505")) is none
}

test "all seven weekdays leave none open, in any case or order" {
  week = each("mon,tue,wed,thu,fri,sat,SUN", "sun,sat,fri,thu,wed,tue,mon,mon")
  expect not closed_on(week).leaves_a_weekday_open()
}

type Weekday = Int where 1 <= it <= 7
type Offset = Int where 0 <= it <= 30

test "counting the days off agrees with going through the days" (
  weekdays: List<Weekday>,
  offsets: List<Offset>,
  from: Offset,
  until: Offset,
) {
  first = date(each("0000-01-01", "1969-12-15", "2028-02-15", "9999-12-01"))
  days = first.through(first.plus_days(30) else panic("that's a date"))
  items = weekdays.map(weekday => weekday_names[weekday - 1]) + offsets.map(at => "{days[at]}")
  days_off = if items.is_empty() { DaysOff.empty() } else { closed_on(items.join(",")) }
  expect days_off.leaves_a_weekday_open() == (Set.of(weekdays).size < 7)

  are_off = days.map(day => weekdays.has(day.weekday()) or offsets.any(at => days[at] == day))
  expect days.map(day => days_off.has(day)) == are_off

  (low, high) = (min(from, until), max(from, until))
  expect days_off.count(days[low], days[high]) == are_off[low..high].count(is_off => is_off)
}
