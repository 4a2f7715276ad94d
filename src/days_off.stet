// The days when the academy is closed.
import time { Date }
import unicode

const weekday_names: List<Text> = ["mon", "tue", "wed", "thu", "fri", "sat", "sun"]

// Each day off is in just one of the lists, once, so that they can be counted.
pub type DaysOff {
  weekdays: List<Int>,  // From 1 for Monday to 7 for Sunday.
  dates: List<Date>,
}
  claim every weekday in @weekdays { 1 <= weekday <= 7 }
  claim every later in 0..@weekdays.size {
    every earlier in 0..later { @weekdays[earlier] < @weekdays[later] }
  }
  claim every later in 0..@dates.size {
    every earlier in 0..later { @dates[earlier] < @dates[later] }
  }
  claim every date in @dates { not @weekdays.has(date.weekday()) }

pub DaysOff is Shown {
  fn text(self) -> Text {
    (@weekdays.map(weekday => weekday_names[weekday - 1]) + @dates.map(date => "{date}")).join(",")
  }
}

// A wrong item and a week with no open day are refused in the same words.
pub const days_off_rule: Literal =
  "must be weekdays or dates, such as sat,sun,2027-05-05, and leave a weekday open"

pub DaysOff is FromText {
  misfit = days_off_rule
  fn read(text: Str) -> DaysOff? { DaysOff.parse(text) }
}

pub fn DaysOff.empty() -> DaysOff {
  claim every day: Date { not result.has(day) }

  DaysOff { weekdays: [], dates: [] }
}

// Reads a list such as "sat,sun,2027-05-05". Returns none if it has anything else.
pub fn DaysOff.parse(text: Str) -> DaysOff? {
  var weekdays = List<Int>(), dates = List<Date>()
  for part in text.split(',') {
    item = unicode.trim(part).lower_ascii()
    if weekday_names.find(item) is some(at) {
      weekdays.push(at + 1)
    } else {
      dates.push(try Date.parse(item))
    }
  }

  DaysOff(weekdays, dates)
}

pub fn DaysOff.union(lists: [DaysOff]) -> DaysOff {
  claim every day: Date { result.has(day) == lists.any(list => list.has(day)) }

  DaysOff(lists.flat_map(list => list.weekdays), lists.flat_map(list => list.dates))
}

pub fn DaysOff.leaves_a_weekday_open(self) -> Bool { @weekdays.size < weekday_names.size }

fn DaysOff.new(weekdays: [Int], dates: [Date]) -> DaysOff {
  require every weekday in weekdays { 1 <= weekday <= 7 }
  claim every day: Date {
    result.has(day) == (weekdays.has(day.weekday()) or dates.has(day))
  }

  DaysOff {
    weekdays: sorted_once_each(weekdays),
    dates: sorted_once_each(dates.filter(date => not weekdays.has(date.weekday()))),
  }
}

fn sorted_once_each<T: Copy + Ordered + Equal>(items: [T]) -> List<T> {
  claim every item in items { result.has(item) }
  claim every item in result { items.has(item) }
  claim every later in 0..result.size {
    every earlier in 0..later { result[earlier] < result[later] }
  }

  var sorted = items.sorted()
  sorted.dedup()
  sorted
}

pub fn DaysOff.has(self, day: Date) -> Bool {
  claim result == (@weekdays.has(day.weekday()) or @dates.has(day))

  @weekdays.has(day.weekday()) or @dates.get(@dates.partition_point(date => date < day)) == day
}

// Counts the days off from `from` up to the day before `until`. It doesn't go through the days,
// since each review in a long backlog may have waited for years.
pub fn DaysOff.count(self, from: Date, until: Date) -> Int {
  claim @tells_kinds_of_day(result, from, until)

  proof count_tells_kinds(self, min(from, until), max(from, until))
  @count_before(until) - @count_before(from)
}

// The count is above 0 exactly when one of the days is off, and below their number exactly when one
// is open.
pub spec fn DaysOff.tells_kinds_of_day(self, count: Int, from: Date, until: Date) -> Bool {
  (count > 0) == (any day: Date { from <= day < until and @has(day) })
    and (count < time.days_between(from, until))
      == (any day: Date { from <= day < until and not @has(day) })
}

// Weekdays are counted from Monday 1969-12-29, so only the difference of two counts has a meaning.
fn DaysOff.count_before(self, day: Date) -> Int {
  whole_weeks = (day.day_number() + 3).floor_div(7)
  whole_weeks * @weekdays.size
    + @weekdays.count(weekday => weekday < day.weekday())
    + @dates.partition_point(date => date < day)
}

proof fn count_tells_kinds(days_off: DaysOff, from: Date, until: Date) {
  require from <= until
  decreases time.days_between(from, until)
  claim 0
    <= days_off.count_before(until) - days_off.count_before(from)
    <= time.days_between(from, until)
  claim days_off.tells_kinds_of_day(
    days_off.count_before(until) - days_off.count_before(from),
    from,
    until,
  )

  if from < until and until.plus_days(-1) is some(last) {
    count_tells_kinds(days_off, from, last)
    each_day_off_counts_once(days_off, last, until)
  }
}

proof fn each_day_off_counts_once(days_off: DaysOff, day: Date, next: Date) {
  require time.days_between(day, next) == 1
  claim days_off.count_before(next) == days_off.count_before(day) + Int(days_off.has(day))

  spec weekdays = days_off.weekdays
  spec dates = days_off.dates
  prove dates.partition_point(date => date < next)
    == dates.partition_point(date => date < day) + Int(dates.has(day))
  prove weekdays.count(weekday => weekday < day.weekday() + 1)
    == weekdays.count(weekday => weekday < day.weekday()) + Int(weekdays.has(day.weekday()))
  if day.weekday() == 7 {
    prove next.weekday() == 1
      and (next.day_number() + 3).floor_div(7) == (day.day_number() + 3).floor_div(7) + 1
    prove weekdays.count(weekday => weekday < next.weekday()) == 0
    prove weekdays.count(weekday => weekday < day.weekday() + 1) == weekdays.size
  } else {
    prove next.weekday() == day.weekday() + 1
      and (next.day_number() + 3).floor_div(7) == (day.day_number() + 3).floor_div(7)
  }
}
