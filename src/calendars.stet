// Books one student's reviews, so that no day gets more than the daily limit, and a day off gets
// none.
import time { Date }
import ./days_off { DaysOff }

pub type DailyLimit = Int where it >= 1, "must be at least 1"

pub type Calendar {
  pub readonly limit: DailyLimit,
  pub readonly days_off: DaysOff,
  booked: Map<Date, Int> = Map(),
  // Shortcuts over runs of full days. Without them, a long backlog would take quadratic time.
  full_until: Map<Date, Date> = Map(),
}
  claim every day: Date { 0 <= @count(day) <= @capacity(day) }
  claim every from, until in @full_until { from < until and @is_full(from, until) }

// Every day up to the last that a Date can hold, 9999-12-31, is full.
pub data OutOfDays {}

const last_day = Date.of(9999, 12, 31) else panic("that's a date")

spec fn days_left(day: Date) -> Int { time.days_between(day, last_day) }

// How many of the days after this one aren't off.
pub spec fn open_days_left(day: Date, days_off: DaysOff) -> Int {
  decreases days_left(day)
  claim if (every other: Date { not days_off.has(other) }) { result == days_left(day) }

  next = day.plus_days(1) else return 0
  Int(not days_off.has(next)) + open_days_left(next, days_off)
}

pub fn Calendar.new(limit: DailyLimit, days_off: DaysOff) -> Calendar {
  claim result.limit == limit and result.days_off == days_off
  claim every day: Date { result.count(day) == 0 }

  Calendar { limit, days_off }
}

pub fn Calendar.count(self, day: Date) -> Int { @booked.get(day) else 0 }

// A day off has no room, so it's always full.
pub fn Calendar.capacity(self, day: Date) -> Int {
  if @days_off.has(day) { 0 } else { @limit }
}

// Whether every day from `from` up to the day before `until` is full.
pub spec fn Calendar.is_full(self, from: Date, until: Date) -> Bool {
  every day: Date {
    if from <= day < until { @count(day) == @capacity(day) }
  }
}

// Books a review on the first day with room, from `wanted` on, and returns that day.
pub fn Calendar.book(edit self, wanted: Date) -> Date {
  claim @limit == old @limit and @days_off == old @days_off
  claim if fails {
    (old self).is_full(wanted, last_day) and (old self).count(last_day) == @capacity(last_day)
  }

  claim if succeeds { wanted <= result and (old self).is_full(wanted, result) }
  claim if succeeds {
    every day: Date { @count(day) == (old self).count(day) + Int(day == result) }
  }

  var day = wanted, passed = List<Date>()
  while @count(day) == @capacity(day) {
    invariant wanted <= day and @is_full(wanted, day)
    invariant every full_day in passed { wanted <= full_day < day }

    passed.push(day)
    day = @full_until.get(day) else day.plus_days(1) else fail OutOfDays {}
  }

  for full_day in passed {
    invariant every from, until in @full_until { from < until and @is_full(from, until) }

    @full_until[full_day] = day
  }

  @booked[day] = @count(day) + 1
  day
}

// Whether this many open days at the calendar's very end have no reviews.
pub spec fn Calendar.has_spare_days(self, spare: Int) -> Bool {
  every day: Date { open_days_left(day, @days_off) >= spare or @count(day) == 0 }
}

// A run of full days that starts before the spare days ends at the first of them, if not sooner.
pub proof fn full_days_end(calendar: Calendar, spare: Size, from: Date) {
  require calendar.has_spare_days(spare), 1 <= spare <= open_days_left(from, calendar.days_off)
  decreases days_left(from)
  claim any day: Date { from < day and calendar.count(day) < calendar.capacity(day) }
  claim every until: Date {
    if calendar.is_full(from, until) { open_days_left(until, calendar.days_off) >= spare - 1 }
  }

  if from.plus_days(1) is some(next) {
    if open_days_left(next, calendar.days_off) >= spare {
      full_days_end(calendar, spare, next)
    } else {
      // This is the first spare day, so it's open and empty.
      prove calendar.count(next) < calendar.capacity(next)
    }

    prove every until: Date {
      if until <= next {
        open_days_left(until, calendar.days_off) >= open_days_left(next, calendar.days_off)
      }
    } by {
      fewer_days_are_left_later(until, next, calendar.days_off)
    }
  }
}

pub proof fn fewer_days_are_left_later(day: Date, later: Date, days_off: DaysOff) {
  require day <= later
  decreases days_left(day)
  claim open_days_left(later, days_off) <= open_days_left(day, days_off)

  if day < later and day.plus_days(1) is some(next) {
    fewer_days_are_left_later(next, later, days_off)
  }
}
