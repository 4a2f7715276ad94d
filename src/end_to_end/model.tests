// Compares the whole command with a slow, plain model, which calls none of the program's code.
// It counts days from Monday 2027-03-01, which is day 1.
import time { Date }
import server/scenarios
import ./harness {
  File, JoinCounts, Summary, deck, expect_imported, expect_same_files, rows_of, run_import,
  with_files,
}

const start = 10
const intervals = [2, 4, 8]
const boxes_option = "--boxes 2,4,8"

// There are few words, so that cards often share one. They're in the class deck's order.
table Word  | lower: Str | capital: Str | meaning: Str {
  riverbank | "bank"     | "Bank"       | "둑"
  bank      | "bank"     | "Bank"       | "은행"
  pear      | "pear"     | "Pear"       | "배"
  ship      | "ship"     | "Ship"       | "배"
  tide      | "tide"     | "Tide"       | "조수"
}

type Student = amy | ben
type Skill = listening | reading | recall
type Hint = picture | rhyme
type Interval = Int where 0 <= it <= 9
type Day = Int where 7 <= it <= 14
type Weekday = mon | tue | wed | thu | fri | sat | sun
type DayOff = weekly(Weekday) | once(Day)
type Limit = Int where 1 <= it <= 3

data Study { interval: Interval, due: Day }

data Card {
  student: Student,
  word: Word,
  is_capital: Bool,
  skill: Skill,
  study: Study?,
  hint: Hint?,
}

// A row of the teacher's sheet. It may leave blank the parts of its target that are its own.
data Join { word: Word, target: Word, is_capital: Bool, has_blanks: Bool }

fn date(day: Int) -> Text {
  "{Date.of(2027, 3, 1)?.plus_days(day - 1) else panic("that's a date")}"
}

fn is_off(days_off: [DayOff], day: Int) -> Bool {
  days_off.any(off => match off {
    :weekly(weekday) => Int(weekday) == (day - 1) % 7
    :once(holiday) => holiday == day
  })
}

fn days_off_option(days_off: [DayOff]) -> Text {
  items = days_off.map(off => match off {
    :weekly(weekday) => "{weekday.name}"
    :once(holiday) => date(holiday)
  })

  if items.is_empty() { "" } else { "--days-off {items.join(",")}" }
}

fn deck_files(cards: [Card]) -> List<File> {
  Student.all.map(student => {
    deck(student.name, deck_rows(cards.filter(card => card.student == student)))
  })
}

fn deck_rows(cards: [Card]) -> Text {
  var text = ""
  for card in cards {
    spelling = if card.is_capital { card.word.capital } else { card.word.lower }
    study = if card.study is some(studied) {
      "{studied.interval},{date(studied.due)}"
    } else {
      "0,"
    }

    text.add("{spelling},{card.word.meaning},{card.skill.name},{study},{card.hint?.name else ""}\n")
  }

  text
}

fn sheet_file(joins: [Join]) -> File {
  var text = "word,meaning,to_word,to_meaning\n"
  for join in joins {
    (word, target) = (join.word, join.target)
    to_word = if join.has_blanks and target.lower == word.lower { "" } else { join.typed(target) }
    to_meaning = if join.has_blanks and target.meaning == word.meaning {
      ""
    } else {
      target.meaning
    }

    text.add("{join.typed(word)},{word.meaning},{to_word},{to_meaning}\n")
  }

  File("sheet.csv", text)
}

fn Join.typed(self, word: Word) -> Text {
  if @is_capital { word.capital } else { word.lower }
}

fn moving(joins: [Join]) -> List<Join> { joins.filter(join => join.target != join.word) }

fn end_of(joins: [Join], word: Word) -> Word {
  join = moving(joins).first_where(join => join.word == word) else return word
  end_of(joins, join.target)
}

// Leaves out each row that would give a word a second target or close a loop. src/joins.tests has
// those.
fn without_mistakes(drawn: [Join]) -> List<Join> {
  var joins = List<Join>()
  for join in drawn {
    is_valid = if moving(joins).first_where(other => other.word == join.word) is some(earlier) {
      join.target == earlier.target
    } else {
      end_of(joins, join.target) != join.word
    }

    if is_valid or join.target == join.word { joins.push(join) }
  }

  joins
}

fn of_word(cards: [Card], word: Word) -> List<Card> { cards.filter(card => card.word == word) }

fn words_in(cards: [Card]) -> List<Word> {
  Word.all.filter(word => cards.any(card => card.word == word))
}

// These three take one student's cards for one word.
fn weakest(cards: [Card]) -> Int {
  cards.map(card => Int(card.study?.interval else 0)).min() else panic("a word has a card")
}

fn box(cards: [Card]) -> Int { max(1, intervals.count(days => days <= weakest(cards))) }

fn wanted(cards: [Card]) -> Int {
  var day = start + weakest(cards)
  for card in cards {
    if card.study is some(study) and study.due < day { day = study.due }
  }

  day
}

// Goes through the open days, and fills each with the most urgent of the words that are waiting.
fn due_days(cards: [Card], limit: Int, days_off: [DayOff]) -> Map<Word, Int> {
  var due = Map<Word, Int>()
  for day in start..=start + 7 * 7 {
    if is_off(days_off, day) { continue }
    waiting =
      words_in(cards).filter(word => not due.has(word) and wanted(of_word(cards, word)) <= day)
    most_urgent_first = waiting.sorted_by(word => {
      own = of_word(cards, word)
      studied_intervals = own.filter_map(card => card.study).map(study => Int(study.interval))
      (studied_intervals.min() else Int.max_value(), wanted(own))
    })

    for word in most_urgent_first.first_items(limit) { due[word] = day }
  }

  due
}

// A word's spelling and meaning. These cards are as the students typed them, before any joining.
fn spelled(typed: [Card], joins: [Join], word: Word) -> Text {
  own = of_word(typed, word)
  is_capital = if own.is_empty() {
    naming = moving(joins).filter(join => join.target == word)
      + moving(joins).filter(join => join.word == word)
    naming[0].is_capital
  } else {
    own.count(card => card.is_capital) * 2 > own.size
  }

  "{if is_capital { word.capital } else { word.lower }},{word.meaning}"
}

fn learners(cards: [Card], word: Word) -> Int {
  Student.all.count(student => of_word(cards, word).any(card => card.student == student))
}

data Results {
  deck: List<Text> = [],
  progress: List<Text> = [],
  postponements: List<Text> = [],
  lost_hints: List<Text> = [],
  joins: List<Text> = [],
}

fn expected_results(typed: [Card], joins: [Join], limit: Int, days_off: [DayOff] = []) -> Results {
  everyone = typed.map(card => Card { ..card, word: end_of(joins, card.word) })
  var results = Results {}, word_cells = Map<Word, Text>()
  for at, word in words_in(everyone) {
    word_cells[word] = "{at + 1},{spelled(typed, joins, word)}"
    results.deck.push("{word_cells[word]},{learners(everyone, word)}")
  }

  for word in Word.all {
    end = end_of(joins, word)
    if end == word and of_word(typed, word).is_empty() { continue }
    meanings = words_in(everyone).count(other => other.lower == word.lower)
    target = if end == word { "," } else { spelled(typed, joins, end) }
    results.joins.push("{spelled(typed, joins, word)},{learners(typed, word)},{meanings},{target}")
  }

  for student in Student.all {
    cards = everyone.filter(card => card.student == student)
    due = due_days(cards, limit, days_off)
    for word in words_in(cards) {
      results.add_rows(
        "{student.name},{word_cells[word]}",
        of_word(cards, word),
        due[word],
        days_off,
      )
    }
  }

  results
}

fn Results.add_rows(edit self, subject: Str, cards: [Card], due: Int, days_off: [DayOff]) {
  missing = Skill.all.filter(skill => not cards.any(card => card.skill == skill))
  @progress.push("{subject},{box(cards)},{intervals[box(cards) - 1]},{date(due)},{names(missing)}")

  wanted_day = wanted(cards)
  var waited = List<Int>(), reasons = List<Text>()
  for day in max(wanted_day, start)..due { waited.push(day) }
  if wanted_day < start { reasons.push("overdue") }
  if waited.any(day => not is_off(days_off, day)) { reasons.push("daily_limit") }
  if waited.any(day => is_off(days_off, day)) { reasons.push("day_off") }
  if due > wanted_day {
    was_due = cards.filter_map(card => card.study).map(study => date(study.due)).min() else ""
    dates = "{was_due},{date(wanted_day)},{date(due)}"
    @postponements.push("{subject},{box(cards)},{dates},{due - wanted_day},{reasons.join("_and_")}")
  }

  for hint in Set.of(cards.filter_map(card => card.hint)) {
    skills = Skill.all.filter(skill => cards.any(card => card.skill == skill and card.hint == hint))
    @lost_hints.push("{subject},{names(skills)},{hint.name}")
  }
}

fn names(skills: [Skill]) -> Text { skills.map(skill => skill.name).join(" ") }

// The summary has to agree with the files, which have been checked by then.
fn expected_summary(results: Results, joins: JoinCounts? = none) -> Summary {
  spellings = results.deck.map(row => cell(row, 1).lower_ascii())
  shared = Set.of(spellings).count(spelling => spellings.count(other => other == spelling) > 1)
  delays = results.postponements.filter_map(row => cell(row, 8).to_int())
  Summary {
    students: 2,
    words: results.deck.size,
    shared_spellings: shared,
    boxes: "2,4,8",
    reviews: results.progress.size,
    lacking_a_skill: results.progress.count(row => cell(row, 7) != ""),
    postponed: results.postponements.size,
    longest_delay: delays.max() else 0,
    lost_hints: results.lost_hints.size,
    joins,
  }
}

fn count_joins(cards: [Card], joins: [Join]) -> JoinCounts {
  sent = Word.all.filter(word => end_of(joins, word) != word)
  unused = sent.count(word => of_word(cards, word).is_empty())
  JoinCounts { joined: sent.size - unused, unused }
}

fn cell(row: Str, column: Int) -> Text { row.split(',').get(column) else panic("that's a column") }

fn saved_results() -> Results {
  Results {
    deck: rows_of("deck"),
    progress: rows_of("progress"),
    postponements: rows_of("postponements"),
    lost_hints: rows_of("lost_hints"),
    joins: rows_of("joins"),
  }
}

test "all five files and the summary match the model" (cards: List<Card>, limit: Limit)
    with scenarios {
  expected = expected_results(cards, [], limit)
  with_files(deck_files(cards), () => {
    run = run_import(boxes_option, start: date(start), limit: limit)
    expect_imported(run, expected_summary(expected))
    expect saved_results() == expected
  })
}

test "the results match the model with any joins, and again when joins.csv is given back" (
  cards: List<Card>,
  drawn: List<Join>,
  limit: Limit,
) with scenarios {
  joins = without_mistakes(drawn)
  expected = expected_results(cards, joins, limit)
  with_files(deck_files(cards) + [sheet_file(joins)], () => {
    run = run_import("{boxes_option} --joins sheet.csv", start: date(start), limit: limit)
    expect_imported(run, expected_summary(expected, count_joins(cards, joins)))
    expect saved_results() == expected

    given_back = "{boxes_option} --joins results/joins.csv"
    expect run_import(given_back, out: "again", start: date(start), limit: limit) == run
    expect_same_files("results", "again")
  })
}

test "the results match the model with any days off, which change no box and bring nothing forward" (
  cards: List<Card>,
  drawn: List<Join>,
  limit: Limit,
  lists: List<List<DayOff>>,
) with scenarios {
  joins = without_mistakes(drawn)
  days_off = lists.flat_map(list => list)
  with_files(deck_files(cards) + [sheet_file(joins)], () => {
    each_list = lists.map(list => days_off_option(list)).join(" ")
    options = "{boxes_option} --joins sheet.csv {each_list}"
    run = run_import(options, start: date(start), limit: limit)
    if Weekday.all.all(weekday => days_off.has(:weekly(weekday))) {
      expect run.exit_code == 2
      return
    }

    expected = expected_results(cards, joins, limit, days_off)
    expect_imported(run, expected_summary(expected, count_joins(cards, joins)))
    expect saved_results() == expected

    for at, always_open in expected_results(cards, joins, limit).progress {
      expect cell(expected.progress[at], 4) == cell(always_open, 4)
      expect cell(expected.progress[at], 6) >= cell(always_open, 6)
    }

    // One list gives the same files as several.
    one_list = "{boxes_option} --joins results/joins.csv {days_off_option(days_off)}"
    expect run_import(one_list, out: "again", start: date(start), limit: limit) == run
    expect_same_files("results", "again")
  })
}
