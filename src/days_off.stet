// The days when the academy is closed.
import time { Date }
import unicode

const weekday_names: List<Text> = ["mon", "tue", "wed", "thu", "fri", "sat", "sun"]

// Each day off is in just one of the lists, once, so that they can be counted.
pub type DaysOff {
  weekdays: List<Int>,  // From 1 for Monday to 7 for Sunday.
  dates: List<Date>,
}

pub DaysOff is Shown {
  fn text(self) -> Text {
    (@weekdays.map(weekday => weekday_names[weekday - 1]) + @dates.map(date => "{date}")).join(",")
  }
}

pub DaysOff is FromText {
  misfit = "must be weekdays or dates, such as sat,sun,2027-05-05, and leave a weekday open"
  fn read(text: Str) -> DaysOff? { DaysOff.parse(text) }
}

pub fn DaysOff.empty() -> DaysOff { DaysOff { weekdays: [], dates: [] } }

// Reads a list such as "sat,sun,2027-05-05". Returns none if it has anything else, or the whole
// week.
pub fn DaysOff.parse(text: Str) -> DaysOff? {
  var weekdays = List<Int>(), dates = List<Date>()
  for part in text.split(',') {
    item = unicode.trim(part).lower_ascii()
    if weekday_names.find(item) is some(at) {
      weekdays.push_unique(at + 1)
    } else {
      dates.push(try Date.parse(item))
    }
  }

  if weekdays.size == weekday_names.size { return none }
  dates.retain(date => not weekdays.has(date.weekday()))
  dates.sort()
  dates.dedup()
  DaysOff { weekdays: weekdays.sorted(), dates }
}

pub fn DaysOff.has(self, day: Date) -> Bool {
  @weekdays.has(day.weekday()) or @dates.get(@dates.partition_point(date => date < day)) == day
}

// Counts the days off from `from` up to the day before `until`. It doesn't go through the days,
// since each review in a long backlog may have waited for years.
pub fn DaysOff.count(self, from: Date, until: Date) -> Int {
  @count_before(until) - @count_before(from)
}

// Weekdays are counted from Monday 1969-12-29, so only the difference of two counts has a meaning.
fn DaysOff.count_before(self, day: Date) -> Int {
  whole_weeks = (day.day_number() + 3).floor_div(7)
  whole_weeks * @weekdays.size
    + @weekdays.count(weekday => weekday < day.weekday())
    + @dates.partition_point(date => date < day)
}
