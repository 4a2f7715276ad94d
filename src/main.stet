import cli
import io
import system
import ./calendars { OutOfDays }
import ./class_decks { ClassDeck }
import ./command_line { Options }
import ./days_off { DaysOff }
import ./folders { InvalidFiles, StudentDeck }
import ./joins { Joins }
import ./reports
import ./schedules { Policy }
import ./students { Student }
import ./summaries
import ./tables { InvalidTable }

data CannotStart { message: Text }
data CannotSave { message: Text }

// Files are only written by `run`, whose claims say what and where.
claim never uses files except [
  io.is_within,
  folders.read_decks,
  folders.read_joins,
  folders.save_new,
]

claim never uses folders.save_new except [run]

fn main() -> u8 {
  options = command_line.read() catch e { return cli.report(e) }
  summary = run(options) catch failure {
    return match failure {
      InvalidFiles(invalid) => report(1, invalid.problems)
      CannotStart(refusal) => report(2, [refusal.message])
      // Saving has a failure of its own, so this is about the input.
      io.Error(problem) => report(2, ["{problem.unquoted()}"])
      CannotSave(refusal) => report(3, [refusal.message])
    }
  }

  Console.print(summary)
  0
}

fn run(options: Options) -> Text {
  // What's saved is the reports on every deck that was read, under the options that were given.
  claim before folders.save_new(_, files) { last reports.files returned files }
  claim before reports.files(deck, imported, boxes) {
    boxes == options.boxes
      and last folders.read_decks returned old_decks
      and last read_inputs returned (_, joins)
      and identical(deck, ClassDeck(old_decks.map(old_deck => old_deck.deck), joins))
      and are_imported(old_decks, joins, imported, options)
  }

  claim if succeeds { folders.save_new returned _ }

  // The joins are the given sheet's, and without one there are none.
  claim before reports.files(_, _, _) {
    last read_inputs returned (_, joins)
      and if options.joins is some(sheet) {
        last folders.read_joins(sheet.path()) returned joins
      } else {
        joins.ends.is_empty()
      }
  }

  // No review is on a day that any of the lists gave as a day off.
  claim before reports.files(_, imported, _) {
    every student in imported {
      every review in student.reviews {
        every list in options.days_off { not list.has(review.due) }
      }
    }
  }

  // Nothing is saved among the old decks.
  claim before folders.save_new(out, _) { io.is_within(out, options.decks.path()) returned false }

  policy = Policy {
    boxes: options.boxes,
    start: options.start,
    daily_limit: options.daily_limit,
    days_off: DaysOff.union(options.days_off),
  }

  check_out_folder(options)
  (old_decks, joins) = read_inputs(options)
  deck = ClassDeck(old_decks.map(old_deck => old_deck.deck), joins)

  var imported = List<Student>()
  for at, old_deck in old_decks {
    invariant are_imported(old_decks[..at], joins, imported, options)

    student = Student(
      old_deck.student,
      joins.apply(old_deck.deck.cards),
      policy,
    ) catch OutOfDays(_) {
      fail InvalidFiles { problems: ["{old_deck.student}: the reviews would run past 9999-12-31"] }
    }

    imported.push(student)
  }

  folders.save_new(options.out.path(), reports.files(deck, imported, policy.boxes)) catch e {
    fail CannotSave { message: e.operator_message() }
  }

  summaries.summarize(old_decks, deck, imported, policy.boxes, has_sheet: options.joins is not none)
}

spec fn are_imported(
  old_decks: [StudentDeck],
  joins: Joins,
  imported: [Student],
  options: Options,
) -> Bool {
  policy = Policy {
    boxes: options.boxes,
    start: options.start,
    daily_limit: options.daily_limit,
    days_off: DaysOff.union(options.days_off),
  }

  imported.size == old_decks.size and every at, old_deck in old_decks {
    imported[at] == Student(old_deck.student, joins.apply(old_deck.deck.cards), policy)
  }
}

fn check_out_folder(options: Options) {
  if io.is_within(options.out.path(), options.decks.path()) {
    fail CannotStart { message: "--out can't be inside the folder of old decks" }
  }
}

// A mistake in the sheet is reported with any in the decks, so a teacher can mend them all at once.
fn read_inputs(options: Options) -> (List<StudentDeck>, Joins) {
  old_decks = folders.read_decks(options.decks.path()) catch InvalidFiles(in_decks) {
    _ = read_sheet(options) catch InvalidFiles(in_sheet) {
      fail InvalidFiles { problems: in_decks.problems + in_sheet.problems }
    }

    fail in_decks
  }

  if old_decks.is_empty() {
    fail CannotStart { message: "{options.decks.text()}: it has no decks" }
  }

  (old_decks, read_sheet(options))
}

fn read_sheet(options: Options) -> Joins {
  sheet = options.joins else return Joins.empty()
  folders.read_joins(sheet.path()) catch InvalidTable(invalid) {
    fail InvalidFiles { problems: ["{sheet.text()}: {invalid.message}"] }
  }
}

// Prints each message on standard error, with any control characters escaped, and returns the code.
fn report(exit_code: u8, messages: [Text]) -> u8 {
  for message in messages { Log.line("classboxes: {system.unquoted_line(message)}") }
  exit_code
}
