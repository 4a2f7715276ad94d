// Gives the command wrong or repeated options.
import server/scenarios { read_file, run_command }
import ./harness { File, expect_refused, expect_same_files, run_import, sample_decks, with_files }

test "wrong options are refused" with scenarios {
  with_files(sample_decks() + [File("empty/.hidden", "")], () => {
    expect_refused(run_import(decks: "missing"), 2, ["missing: no such file or folder"])
    expect_refused(run_import(decks: "empty"), 2, ["empty: it has no decks"])
    expect_refused(run_import(out: each("decks", "decks/out")), 2, [
      "--out can't be inside the folder of old decks",
    ])
    expect_refused(run_import(limit: 0), 2, ["--daily-limit: must be at least 1 (see --help)"])
    expect_refused(run_import("--boxes 3,1"), 2, [
      "--boxes must be days that rise from at least 1, such as 1,3,7 (see --help)",
    ])
  })
}

// What it means to give an option twice, once with each value.
table Repeat  | first: Str   | second: Str  | same_as: Str? {
  out         | "unused"     | "twice"      | "once"
  start       | "2027-04-01" | "2027-03-01" | "2027-03-01"
  daily_limit | "9"          | "1"          | "1"
  boxes       | "2,20"       | "1,5"        | "1,5"
  joins       | "a.csv"      | "b.csv"      | none
  days_off    | "tue"        | "wed"        | "tue,wed"
}

fn Repeat.option(self) -> Text { "--" + @name.replace("_", "-") }

test "every option has a rule for being given twice" with scenarios {
  with_files(sample_decks(), () => {
    listed = run_command("--help").stdout.lines().filter_map(line => line.words().first())
    expect listed.filter(word => word.starts_with("--")).join(" ")
      == Repeat.all.map(repeat => repeat.option()).join(" ")
  })
}

test "lists of days off add up, a second sheet is refused, and otherwise the last value counts"
    with scenarios {
  repeat = each(Repeat.all)
  option = repeat.option()
  sheets = ["a.csv", "b.csv"].map(path => File(path, "word,meaning,to_word,to_meaning\n"))
  with_files(sample_decks() + sheets, () => {
    twice = run_import("{option} {repeat.first} {option} {repeat.second}", out: "twice", limit: 2)
    if repeat.same_as is some(value) {
      expect twice == run_import("{option} {value}", out: "once", limit: 2)
      expect_same_files("twice", "once")
    } else {
      expect twice.exit_code == 2 and twice.stderr.contains(option)
      expect read_file("twice/deck.csv") is none
    }
  })
}
