import error
import system { FakeDisk }
import unix
import ./samples { header }

with Fs, Disk, FileInfo, FileControl = FakeDisk.new(), Process = unix.FakeProcess.new()

fn put(file: Str, contents: Str) {
  io.make_folders("decks")
  io.save("decks/{file}", contents)
}

test "each file is named after its student, and hidden files are left alone" {
  put("\u{1106}\u{1175}\u{11ab}\u{110c}\u{1175}.csv", header + "pear,배,recall,0,,")
  put("J. Kim .CSV", header)
  put(".DS_Store", "\u{0}")
  expect read_decks("decks").map(item => "{item.student} {item.deck.cards.size}")
    == ["J. Kim 0", "민지 1"]
}

test "decks are in the order of their students' names, and not their files'" {
  put("Kim Ara.csv", header)
  put("Kim.csv", header)
  expect read_decks("decks").map(item => item.student) == ["Kim", "Kim Ara"]
}

test "every file that can't be imported is reported" {
  put(" .csv", header)
  put("Amy.csv", header)
  put("amy.csv", header)
  put("ben.xlsx", "")
  put("cho.csv", header + "pear,배,writing,0,,")
  put("dan", header)
  expect read_decks("decks") fails InvalidFiles {
    problems: [
      " .csv: a deck must be a file named STUDENT.csv",
      "amy.csv: Amy.csv is for the same student",
      "ben.xlsx: a deck must be a file named STUDENT.csv",
      "cho.csv: line 2: skill must be listening, reading or recall",
      "dan: a deck must be a file named STUDENT.csv",
    ],
  }
}

test "a file name in another encoding is refused, and doesn't become a garbled student" {
  file = system.decode_file_name(concat([[0xb9, 0xe8], ".csv"]))
  put(file, header)
  expect read_decks("decks") fails InvalidFiles {
    problems: ["{file}: its name isn't UTF-8; rename it"],
  }
}

test "a saved folder is never replaced" {
  save_new("out", [("a.csv", "first")])
  expect save_new("out", [("a.csv", "second")]) fails error.Error { code: "exists", .. }
  expect io.read_text("out/a.csv") == "first"
}
