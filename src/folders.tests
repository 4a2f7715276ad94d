import error
import system { FakeDisk }
import unix
import ./fixtures { header }

with Fs, Disk, FileInfo, FileControl = FakeDisk.new(), Process = unix.FakeProcess.new()

fn put(file: Str, contents: Str) {
  io.make_folders("decks")
  io.save("decks/{file}", contents)
}

test "each file is named after its student, and a system's hidden files are left alone" {
  put("\u{1106}\u{1175}\u{11ab}\u{110c}\u{1175}.csv", header + "pear,배,recall,0,,")
  put("J. Kim .CSV", header)
  put(".DS_Store", "\u{0}")
  expect read_decks("decks").map(item => "{item.student} {item.deck.cards.size}")
    == ["J. Kim 0", "민지 1"]
}

test "decks are in the order of their students' names, and not their files'" {
  put("Kim Ara.csv", header)
  put("Kim.csv", header)
  expect read_decks("decks").map(item => item.student) == ["Kim", "Kim Ara"]
}

test "students' names keep their tildes" {
  put("Jun~.csv", header)
  put("Jun～.csv", header)
  expect read_decks("decks").map(item => item.student) == ["Jun~", "Jun～"]
}

test "every file that can't be imported is reported" {
  put(" .csv", header)
  put("Amy.csv", header)
  put("amy.csv", header)
  put("ben.xlsx", "")
  put("cho.csv", header + "pear,배,writing,0,,")
  put("dan", header)
  expect read_decks("decks") fails InvalidFiles {
    problems: [
      " .csv: a deck must be a file named STUDENT.csv",
      "amy.csv: Amy.csv is for the same student",
      "ben.xlsx: a deck must be a file named STUDENT.csv",
      "cho.csv: line 2: skill must be listening, reading or recall",
      "dan: a deck must be a file named STUDENT.csv",
    ],
  }
}

table Prefix | text: Str {
  plain      | ""
  hidden     | "."
  two_dots   | ".."
  metadata   | "._"
}

table Ending | text: Str     | is_deck: Bool {
  csv        | ".csv"        | true
  stand_in   | ".csv.icloud" | true
  lock       | ".csv#"       | false
  swap       | ".csv.swp"    | false
  no_dot     | "csv"         | false
  other      | ".txt.icloud" | false
}

test "a deck is imported or named in a refusal, and only other hidden files are skipped" (
  prefix: Prefix,
  ending: Ending,
  capitals: List<u8>,
) {
  var name = copy "{prefix.text}jun{ending.text}".bytes
  for at in capitals {
    name[Int(at) % name.size] = name[Int(at) % name.size].upper_ascii()
  }

  file = name.into_text() else panic("it's ASCII")
  put(file, header)

  is_skipped = prefix is :metadata or prefix is not :plain and not ending.is_deck
  found = read_decks("decks") catch InvalidFiles(invalid) {
    expect not is_skipped
    expect invalid.problems.size == 1 and invalid.problems[0].starts_with("{file}: ")
    return
  }

  expect found.size == if is_skipped { 0 } else { 1 }
  expect is_skipped or prefix is :plain
}

test "a hidden deck with no name is refused" {
  put(each(".csv", ".csv.icloud"), header)
  expect read_decks("decks") fails InvalidFiles { .. }
}

test "a file name in another encoding is refused, and doesn't become a garbled student" {
  file = system.decode_file_name(concat([[0xb9, 0xe8], ".csv"]))
  put(file, header)
  expect read_decks("decks") fails InvalidFiles {
    problems: ["{file}: its name isn't UTF-8; rename it"],
  }
}

test "a saved folder is never replaced" {
  save_new("out", [("a.csv", "first")])
  expect save_new("out", [("a.csv", "second")]) fails error.Error { code: "exists", .. }
  expect io.read_text("out/a.csv") == "first"
}
