// Reads the folder of old decks and the sheet of joins, and saves the folder of results.
import file_trees
import io
import system
import unicode
import ./decks { Deck }
import ./join_sheets
import ./joins { Joins }
import ./tables
import ./tidying { tidy }

pub data StudentDeck { student: Text, deck: Deck }

// What's wrong with each file that can't be imported, so that a teacher can mend them all at once.
pub data InvalidFiles { problems: List<Text> }

// Returns the decks in order of their students' names. A file is never skipped unless it's hidden,
// since it may be a deck in some other format, whose student would be left out unnoticed.
pub fn read_decks(folder: Path) -> List<StudentDeck> {
  claim never uses files except [files.read]

  var found = List<StudentDeck>(), problems = List<Text>(), file_by_student = Map<Text, Text>()
  for file in io.list_names(folder) {
    if file.starts_with(".") {
      if hidden_deck_problem(file) is some(problem) { problems.push("{file}: {problem}") }
      continue
    }

    // Unzipping an archive from Korean Windows can leave such names.
    if system.raw_name_bytes(file).utf8() is none {
      problems.push("{file}: its name isn't UTF-8; rename it")
      continue
    }

    student = student_name(file) else {
      problems.push("{file}: a deck must be a file named STUDENT.csv")
      continue
    }

    first_file = file_by_student.get_or_insert(unicode.name_key(student), file)
    if first_file != file {
      problems.push("{file}: {first_file} is for the same student")
      continue
    }

    deck = decks.parse(io.read("{folder}/{file}")) catch tables.InvalidTable(invalid) {
      problems.push("{file}: {invalid.message}")
      continue
    }

    found.push(StudentDeck { student, deck })
  }

  if not problems.is_empty() { fail InvalidFiles { problems } }
  found.sorted_by(item => item.student)
}

// Returns none for a hidden file that isn't a student's deck.
fn hidden_deck_problem(file: Str) -> Text? {
  name = file.lower_ascii()
  if name.starts_with("._") {
    none  // That's where a Mac keeps another file's attributes.
  } else if name.ends_with(".csv") {
    "it's hidden; take the dot off the start of its name, or move it out of the folder"
  } else if name.ends_with(".csv.icloud") {
    "it's only iCloud's stand-in; download the deck, or move it out of the folder"
  } else {
    none
  }
}

fn student_name(file: Str) -> Text? {
  (stem, some(extension)) = file.cut_last('.') else return none
  name = tidy(stem)
  if name.is_empty() or not extension.equals_no_case_ascii("csv") { return none }
  name
}

pub fn read_joins(file: Path) -> Joins {
  claim never uses files except [files.read]

  join_sheets.parse(io.read(file))
}

// Creates the folder with all of these files, or not at all. Fails if it already exists.
pub fn save_new(folder: Path, files: [(Text, Text)]) {
  options = system.TreeOptions { max_total_bytes: Size.largest() }
  file_trees.save_tree_with(folder, options, (edit tree) => {
    for (name, contents) in files { tree.add_file(name, fill: add => add(contents)) }
  })
}
