import cli
import io
import system
import time { Date }
import ./boxes { Boxes }
import ./calendars { DailyLimit, OutOfDays }
import ./class_decks { ClassDeck }
import ./folders { StudentDeck }
import ./joins { Joins }
import ./reports
import ./schedules { Policy }
import ./students { Student }
import ./summaries

// Moves students' personal flashcard decks into one class deck with fixed review boxes.
data Options {
  decks: cli.File,          // a folder with a STUDENT.csv for each student
  out: cli.File,            // the folder to create for the results
  start: Date,              // the first day of reviews in the class app, as YYYY-MM-DD
  daily_limit: DailyLimit,  // the most imported reviews that a student gets on one day
  // each box's interval in days
  boxes: Boxes = Boxes.parse("1,3,7,14,30") else panic("those are boxes"),
}

Options is cli.Cli {
  decks as "DECKS",
  out as "--out FOLDER",
  start as "--start DATE",
  daily_limit as "--daily-limit N",
  boxes as "--boxes DAYS"
}

type Failure = invalid_decks(List<Text>) | cannot_start(Text) | cannot_save(Text)

// Files are only written by `run`, whose claims say what and where.
claim never uses files except [io.is_within, folders.read_decks, folders.save_new]
claim never uses folders.save_new except [run]

fn main() -> u8 {
  options = cli.read<Options>("classboxes") catch e { return cli.report(e) }
  summary = run(options) catch failure {
    return match failure {
      :invalid_decks(problems) => report(1, problems)
      :cannot_start(message) => report(2, [message])
      :cannot_save(message) => report(3, [message])
    }
  }

  Console.print(summary)
  0
}

fn run(options: Options) -> Text {
  // What's saved is the reports on every deck that was read, under the options that were given.
  claim before folders.save_new(_, files) { last reports.files returned files }
  claim before reports.files(deck, imported, boxes) {
    boxes == options.boxes
      and last folders.read_decks returned old_decks
      and identical(deck, ClassDeck(old_decks.map(old_deck => old_deck.deck), Joins.empty()))
      and are_imported(old_decks, imported, options)
  }

  claim if succeeds { folders.save_new returned _ }

  // Nothing is saved among the old decks.
  claim before folders.save_new(out, _) { io.is_within(out, options.decks.path()) returned false }

  policy = Policy { boxes: options.boxes, start: options.start, daily_limit: options.daily_limit }
  old_decks = read_old_decks(options)
  deck = ClassDeck(old_decks.map(old_deck => old_deck.deck), Joins.empty())

  var imported = List<Student>()
  for old_deck in old_decks {
    student = Student(old_deck.student, old_deck.deck.cards, policy) catch OutOfDays(_) {
      fail Failure.invalid_decks(["{old_deck.student}: the reviews would run past 9999-12-31"])
    }

    imported.push(student)
  }

  folders.save_new(options.out.path(), reports.files(deck, imported, policy.boxes)) catch e {
    fail Failure.cannot_save(e.operator_message())
  }

  summaries.summarize(old_decks, deck, imported, policy.boxes)
}

spec fn are_imported(old_decks: [StudentDeck], imported: [Student], options: Options) -> Bool {
  policy = Policy { boxes: options.boxes, start: options.start, daily_limit: options.daily_limit }
  imported.size == old_decks.size and every at, old_deck in old_decks {
    imported[at] == Student(old_deck.student, old_deck.deck.cards, policy)
  }
}

fn read_old_decks(options: Options) -> List<StudentDeck> {
  {
    if io.is_within(options.out.path(), options.decks.path()) {
      fail Failure.cannot_start("--out can't be inside the folder of old decks")
    }

    old_decks = folders.read_decks(options.decks.path())
    if old_decks.is_empty() {
      fail Failure.cannot_start("{options.decks.text()}: it has no decks")
    }

    old_decks
  } catch e {
    fail match e {
      folders.InvalidFiles(invalid) => Failure.invalid_decks(invalid.problems)
      io.Error(problem) => Failure.cannot_start("{problem.unquoted()}")
      Failure(failure) => failure
    }
  }
}

// Prints each message on standard error, with any control characters escaped, and returns the code.
fn report(exit_code: u8, messages: [Text]) -> u8 {
  for message in messages { Log.line("classboxes: {system.unquoted_line(message)}") }
  exit_code
}
