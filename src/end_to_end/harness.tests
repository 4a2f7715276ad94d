// Runs the real command on a simulated machine, and reads what it wrote. The model relies on this
// file, so it mustn't call any of the program's code apart from main.
import csv
import server/scenarios { CommandResult, read_file, run_command }
import ../main

pub data File { path: Text, contents: Text }

pub fn File.new(path: Str, contents: Str) -> File { File { path, contents } }

// A student's deck in the folder that `run_import` reads. The rows go below the usual headings.
pub fn deck(student: Str, rows: Str) -> File {
  File("decks/{student}.csv", "word,meaning,skill,interval_days,due,hint\n{rows}")
}

const minji: [u8] = embed "../../sample/민지.csv"
const junho: [u8] = embed "../../sample/준호.csv"

// The decks in sample/.
pub fn sample_decks() -> List<File> {
  [File("decks/민지.csv", minji.utf8_lossy()), File("decks/준호.csv", junho.utf8_lossy())]
}

pub fn with_files(files: [File], scene: fn()) {
  on_disk: List<(Str, [u8])> = files.map(file => (file.path[..], file.contents.bytes))
  scenarios.run(main.main, autostart: false, files: on_disk, scene)
}

pub fn run_import(
  options: Str = "",
  decks: Str = "decks",
  out: Str = "results",
  start: Str = "2027-03-02",
  limit: Int = 20,
) -> CommandResult {
  run_command("{decks} --out {out} --start {start} --daily-limit {limit} {options}")
}

// What an import prints. The defaults are those of one student whose import was uneventful.
pub data Summary {
  students: Int = 1,
  words: Int,
  shared_spellings: Int = 0,
  boxes: Text = "1,3,7,14,30",
  reviews: Int,
  lacking_a_skill: Int,
  postponed: Int = 0,
  longest_delay: Int = 0,
  lost_hints: Int = 0,
  joins: JoinCounts? = none,
  ignored_columns: Text? = none,
}

pub data JoinCounts { joined: Int, unused: Int }

fn Summary.printed(self) -> Text {
  var text = """
    Students: {@students}
    Words in the class deck: {@words}
    Spellings with several meanings: {@shared_spellings}
    Box intervals in days: {@boxes}
    Reviews: {@reviews}
    Reviews of words that lacked a skill: {@lacking_a_skill}
    Postponed reviews: {@postponed}
    Longest postponement in days: {@longest_delay}
    Lost hints: {@lost_hints}

    """

  if @joins is some(joins) {
    text.add("Joined words: {joins.joined}\nUnused joins: {joins.unused}\n")
  }

  if @ignored_columns is some(names) { text.add("Ignored columns: {names}\n") }
  text
}

pub fn expect_imported(run: CommandResult, summary: Summary) {
  expect run == CommandResult { stdout: summary.printed() }
}

// Expects just these messages, and no results.
pub fn expect_refused(run: CommandResult, exit_code: Int, messages: [Str]) {
  stderr = messages.map(message => "classboxes: {message}\n").join("")
  expect run == CommandResult { exit_code, stderr }
  expect read_file("results/deck.csv") is none
}

// These take a file's name, such as "progress".
pub fn headings_of(name: Str) -> Text { contents_of(name).lines()[0] }

pub fn rows_of(name: Str) -> List<Text> { contents_of(name).lines()[1..].map(line => copy line) }

// The same rows as a program reads them, without their quotes.
pub fn cells_of(name: Str) -> List<List<Text>> {
  rows = csv.rows(contents_of(name), ',') catch e { panic("{name}.csv isn't valid CSV: {e}") }
  rows[1..]
}

pub fn expect_same_files(out: Str, other: Str) {
  for name in ["deck", "progress", "postponements", "lost_hints", "joins"] {
    expect contents_of(name, out) == contents_of(name, other)
  }
}

fn contents_of(name: Str, out: Str = "results") -> Text {
  read_file("{out}/{name}.csv") else panic("{out}/{name}.csv is written")
}
