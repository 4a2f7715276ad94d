// The class app's review boxes, and which of them a word has earned.

// Each box's review interval in days, from the first box to the last.
pub type Boxes { pub readonly intervals: List<Int> }
  claim @intervals.size > 0 and @intervals[0] >= 1
  claim every later in 0..@intervals.size {
    every earlier in 0..later { @intervals[earlier] < @intervals[later] }
  }

pub Boxes is Shown {
  fn text(self) -> Text { @intervals.map(days => "{days}").join(",") }
}

pub Boxes is FromText {
  misfit = "must be days that rise from at least 1, such as 1,3,7"
  fn read(text: Str) -> Boxes? { Boxes.parse(text) }
}

// Reads a list such as "1,3,7". Returns none unless it has whole days that rise from at least 1.
pub fn Boxes.parse(text: Str) -> Boxes? {
  var intervals = List<Int>()
  for part in text.split(',') {
    days = try part.trim().to_int()
    if days <= (intervals.last() else 0) { return none }
    intervals.push(days)
  }

  if intervals.is_empty() { return none }
  Boxes { intervals }
}

// Returns the box, counted from 0, for a word whose weakest card earned this many days.
pub fn Boxes.earned_box(self, earned_days: Int) -> Size {
  claim result < @intervals.size
  claim result == 0 or @intervals[result] <= earned_days
  claim every higher in result + 1..@intervals.size { @intervals[higher] > earned_days }

  @intervals.find_last_where(days => days <= earned_days) else 0
}
