// Writes the import's results as CSV files.
import csv
import ./boxes { Boxes }
import ./class_decks { ClassDeck }
import ./decks { Skill }
import ./students { Student }
import ./words { Word }

// Excel needs this to read Hangul.
const byte_order_mark = "\u{feff}"

// With :words, a spreadsheet would still turn a name such as Jun2 into a date.
const typed_text: csv.ColumnFormat = :codes

// Returns each file's name and contents. The first two are for the class app, and hold each cell
// exactly. The others are for a teacher's spreadsheet, where a hint mustn't run as a formula.
pub fn files(deck: ClassDeck, students: [Student], boxes: Boxes) -> List<(Text, Text)> {
  [
    ("deck.csv", deck_csv(deck)),
    ("progress.csv", progress_csv(deck, students, boxes)),
    ("postponements.csv", byte_order_mark + postponements_csv(deck, students)),
    ("lost_hints.csv", byte_order_mark + lost_hints_csv(deck, students)),
    ("joins.csv", byte_order_mark + joins_csv(deck)),
  ]
}

fn deck_csv(deck: ClassDeck) -> Text {
  var sheet = csv.Writer.for_programs(',')
  sheet.write_row(["word_id", "word", "meaning", "students"])
  for word, entry in deck.entries {
    sheet.write_row(["{entry.id}", entry.spelling, word.meaning, "{entry.student_count}"])
  }

  sheet.take_text()
}

fn progress_csv(deck: ClassDeck, students: [Student], boxes: Boxes) -> Text {
  var sheet = csv.Writer.for_programs(',')
  sheet.write_row(subject_columns + ["box", "interval_days", "due", "missing_skills"])
  for student in students {
    for review in student.reviews {
      sheet.write_row(
        subject(deck, student, review.word) + [
          "{review.box + 1}",
          "{boxes.intervals[review.box]}",
          "{review.due}",
          skill_names(review.missing_skills),
        ]
      )
    }
  }

  sheet.take_text()
}

fn postponements_csv(deck: ClassDeck, students: [Student]) -> Text {
  var sheet = csv.Writer.for_people(',', subject_formats)
  sheet.write_row(subject_columns + ["box", "was_due", "wanted", "new_due", "days", "reason"])
  for student in students {
    for listed in student.postponements {
      review = listed.review
      sheet.write_row(
        subject(deck, student, review.word) + [
          "{review.box + 1}",
          review.earliest_due.map(day => "{day}") else "",
          "{review.wanted}",
          "{review.due}",
          "{review.delay_days()}",
          listed.reason.name(),
        ]
      )
    }
  }

  sheet.take_text()
}

fn lost_hints_csv(deck: ClassDeck, students: [Student]) -> Text {
  var sheet = csv.Writer.for_people(',', subject_formats + [:words, typed_text])
  sheet.write_row(subject_columns + ["skills", "hint"])
  for student in students {
    for lost in student.lost_hints {
      sheet.write_row(subject(deck, student, lost.word) + [skill_names(lost.skills), lost.hint])
    }
  }

  sheet.take_text()
}

fn joins_csv(deck: ClassDeck) -> Text {
  formats: List<csv.ColumnFormat> = [
    typed_text,
    typed_text,
    :general,
    :general,
    typed_text,
    typed_text,
  ]
  var sheet = csv.Writer.for_people(',', formats)
  sheet.write_row(["word", "meaning", "students", "meanings", "to_word", "to_meaning"])
  meanings = deck.count_meanings()
  for word, wording in deck.wordings {
    sheet.write_row([
      wording.spelling,
      word.meaning,
      "{wording.student_count}",
      "{meanings.get(word.spelling_key) else 0}",
      wording.joined_to?.spelling else "",
      wording.joined_to?.meaning else "",
    ])
  }

  sheet.take_text()
}

// A row about a student's word begins with these cells.
const subject_columns: List<Text> = ["student", "word_id", "word", "meaning"]
const subject_formats: List<csv.ColumnFormat> = [typed_text, :general, typed_text, typed_text]

fn subject(deck: ClassDeck, student: Student, word: Word) -> List<Text> {
  entry = deck.entries.get(word) else panic("the class deck has every student's words")
  [student.name, "{entry.id}", entry.spelling, word.meaning]
}

fn skill_names(skills: [Skill]) -> Text {
  Skill.all.filter(skill => skills.has(skill)).map(skill => skill.name).join(" ")
}
