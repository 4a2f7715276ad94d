import ./decks { Deck }
import ./fixtures { cards, date, sheet }
import ./schedules { Policy }

// Imports one student's deck, and returns the named file.
fn file_for(name: Str, rows: [Str], join_rows: [Str] = []) -> Text {
  joins = sheet(join_rows)
  boxes = Boxes.parse("1,7") else panic("those are boxes")
  policy = Policy { boxes, start: date("2027-03-02"), daily_limit: 1 }
  deck = ClassDeck([Deck { cards: cards(rows), ignored_columns: [] }], joins)
  by_name = Map.of_pairs(files(deck, [Student("민지", joins.apply(cards(rows)), policy)], boxes))
  by_name.get(name) else panic("that file is written")
}

// Reads a teacher's file back, since it may have more quotes than it needs.
fn sheet_for(name: Str, rows: [Str], join_rows: [Str] = []) -> List<Text> {
  text =
    file_for(name, rows, join_rows).strip_prefix(byte_order_mark) else panic("Excel needs the mark")
  csv.rows(text, ',').map(row => row.join("|"))
}

const old_rows: List<Str> = [
  "pear,배,recall,2,2027-02-28,",
  "-less,\"없는, 부족한\",recall,9,2027-03-02,=1+1",
  "-less,\"없는, 부족한\",listening,8,2027-03-04,=1+1",
]

test "the app's files hold each cell exactly" {
  expect file_for("deck.csv", old_rows)
    == "word_id,word,meaning,students\r\n1,-less,\"없는, 부족한\",1\r\n2,pear,배,1\r\n"
  expect file_for("progress.csv", old_rows).lines() == [
    "student,word_id,word,meaning,box,interval_days,due,missing_skills",
    "민지,1,-less,\"없는, 부족한\",2,7,2027-03-03,reading",
    "민지,2,pear,배,1,1,2027-03-02,listening reading",
  ]
}

test "the teacher's files have nothing that a spreadsheet would run" {
  expect sheet_for("postponements.csv", old_rows) == [
    "student|word_id|word|meaning|box|was_due|wanted|new_due|days|reason",
    "민지|1|'-less|없는, 부족한|2|2027-03-02|2027-03-02|2027-03-03|1|daily_limit",
    "민지|2|pear|배|1|2027-02-28|2027-02-28|2027-03-02|2|overdue",
  ]
  expect sheet_for("lost_hints.csv", old_rows) == [
    "student|word_id|word|meaning|skills|hint",
    "민지|1|'-less|없는, 부족한|listening recall|'=1+1",
  ]
  expect sheet_for("joins.csv", old_rows) == [
    "word|meaning|students|meanings|to_word|to_meaning",
    "'-less|없는, 부족한|1|1||",
    "pear|배|1|1||",
  ]
}

test "text that a spreadsheet would turn into a date is marked" {
  rows: List<Str> = ["May 5,5월 5일,recall,1,2027-03-01,MAY5"]
  expect sheet_for("postponements.csv", rows)[1]
    == "민지|1|'May 5|'5월 5일|1|2027-03-01|2027-03-01|2027-03-02|1|overdue"
  expect sheet_for("lost_hints.csv", rows)[1] == "민지|1|'May 5|'5월 5일|recall|'MAY5"
  expect sheet_for("joins.csv", rows)[1] == "'May 5|'5월 5일|1|1||"
}

test "joins.csv has each wording and unused join, with the word that it ended in" {
  join_rows: List<Str> = ["pear,배,Pears,", "pears,배,,2배", "Grey,회색,-less,\"없는, 부족한\""]
  expect sheet_for("joins.csv", old_rows, join_rows)[1..] == [
    "'-less|없는, 부족한|1|1||",
    "Grey|회색|0|0|'-less|없는, 부족한",
    "pear|배|1|0|pears|'2배",
    "Pears|배|0|1|pears|'2배",
  ]
}
