// Reads the options, and refuses any that are wrong in themselves or together.
import cli
import time { Date }
import ./boxes { Boxes }
import ./calendars { DailyLimit }
import ./days_off { DaysOff, days_off_rule }

// Moves students' personal flashcard decks into one class deck with fixed review boxes.
pub data Options {
  decks: cli.File,          // a folder with a STUDENT.csv for each student
  out: cli.File,            // the folder to create for the results
  start: Date,              // the first day of reviews in the class app, as YYYY-MM-DD
  daily_limit: DailyLimit,  // the most imported reviews that a student gets on one day
  // each box's interval in days
  boxes: Boxes = Boxes.parse("1,3,7,14,30") else panic("those are boxes"),
  joins: cli.File?,         // an earlier import's joins.csv, with to_word or to_meaning filled in
  days_off: List<DaysOff>,  // weekdays and dates with no reviews, such as sat,sun,2027-05-05
}

Options is cli.Cli {
  decks as "DECKS",
  out as "--out FOLDER",
  start as "--start DATE",
  daily_limit as "--daily-limit N",
  boxes as "--boxes DAYS",
  joins as "--joins FILE",
  days_off as "--days-off DAYS"
}

// Each value is checked by its own type. The rules here are about all the uses of an option.
pub fn read() -> Options {
  // A `where` on Options would need its own copy of the message.
  claim if succeeds { DaysOff.union(result.days_off).leaves_a_weekday_open() }

  options = cli.read<Options>("classboxes")
  if not DaysOff.union(options.days_off).leaves_a_weekday_open() {
    fail cli.invalid("classboxes", "--days-off {days_off_rule}")
  }

  if count_uses("--joins") > 1 {
    fail cli.invalid("classboxes", "--joins: give only one sheet, with all the joins in it")
  }

  options
}

// cli keeps only an option's last value, unless it's a List, which --help says can be repeated. It
// never takes an argument that begins with -- for a value, so each of these is the option itself.
fn count_uses(option: Str) -> Int {
  args = Env.args()
  options_end = args.find_where(arg => arg == "--") else args.size
  args[..options_end].count(arg => arg == option or arg.starts_with("{option}="))
}
