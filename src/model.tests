// Compares the whole command with a slow, plain model, which calls none of the program's code.
// Every date is in March 2027, so the model counts in days of that month.
import server/scenarios { read_file, run_command, write_file }
import ./main

const start = 10
const intervals = [2, 4, 8]

// There are few words, so that cards often share one. They're in the class deck's order.
table Word  | lower: Str | capital: Str | meaning: Str {
  riverbank | "bank"     | "Bank"       | "둑"
  bank      | "bank"     | "Bank"       | "은행"
  pear      | "pear"     | "Pear"       | "배"
  ship      | "ship"     | "Ship"       | "배"
  tide      | "tide"     | "Tide"       | "조수"
}

type Student = amy | ben
type Skill = listening | reading | recall
type Hint = picture | rhyme
type Interval = Int where 0 <= it <= 9
type Day = Int where 7 <= it <= 14
type Limit = Int where 1 <= it <= 3

data Study { interval: Interval, due: Day }

data Card {
  student: Student,
  word: Word,
  is_capital: Bool,
  skill: Skill,
  study: Study?,
  hint: Hint?,
}

fn date(day: Int) -> Text { "2027-03-{day.zero_pad(2)}" }

fn deck_file(cards: [Card]) -> Text {
  var text = "word,meaning,skill,interval_days,due,hint\n"
  for card in cards {
    spelling = if card.is_capital { card.word.capital } else { card.word.lower }
    study = if card.study is some(studied) {
      "{studied.interval},{date(studied.due)}"
    } else {
      "0,"
    }

    text.add("{spelling},{card.word.meaning},{card.skill.name},{study},{card.hint?.name else ""}\n")
  }

  text
}

fn of_word(cards: [Card], word: Word) -> List<Card> { cards.filter(card => card.word == word) }

fn words_in(cards: [Card]) -> List<Word> {
  Word.all.filter(word => cards.any(card => card.word == word))
}

// These three take one student's cards for one word.
fn weakest(cards: [Card]) -> Int {
  cards.map(card => Int(card.study?.interval else 0)).min() else panic("a word has a card")
}

fn box(cards: [Card]) -> Int { max(1, intervals.count(days => days <= weakest(cards))) }

fn wanted(cards: [Card]) -> Int {
  var day = start + weakest(cards)
  for card in cards {
    if card.study is some(study) and study.due < day { day = study.due }
  }

  day
}

// Goes through the days, and fills each with the most urgent of the words that are waiting.
fn due_days(cards: [Card], limit: Int) -> Map<Word, Int> {
  var due = Map<Word, Int>()
  for day in start..=31 {
    waiting =
      words_in(cards).filter(word => not due.has(word) and wanted(of_word(cards, word)) <= day)
    most_urgent_first = waiting.sorted_by(word => {
      own = of_word(cards, word)
      studied_intervals = own.filter_map(card => card.study).map(study => Int(study.interval))
      (studied_intervals.min() else Int.max_value(), wanted(own))
    })

    for word in most_urgent_first.first_items(limit) { due[word] = day }
  }

  due
}

// The cells that name a word in every file.
fn word_cells(everyone: [Card], word: Word) -> Text {
  id = words_in(everyone).count(other => Int(other) <= Int(word))
  "{id},{spelled(everyone, word)}"
}

fn spelled(everyone: [Card], word: Word) -> Text {
  own = of_word(everyone, word)
  is_capital = own.count(card => card.is_capital) * 2 > own.size
  "{if is_capital { word.capital } else { word.lower }},{word.meaning}"
}

data Results {
  deck: List<Text> = [],
  progress: List<Text> = [],
  postponements: List<Text> = [],
  lost_hints: List<Text> = [],
  joins: List<Text> = [],
}

fn expected_results(everyone: [Card], limit: Int) -> Results {
  var results = Results {}
  for word in words_in(everyone) {
    learners =
      Student.all.count(student => of_word(everyone, word).any(card => card.student == student))
    results.deck.push("{word_cells(everyone, word)},{learners}")
    meanings = words_in(everyone).count(other => other.lower == word.lower)
    results.joins.push("{spelled(everyone, word)},{learners},{meanings},,")
  }

  for student in Student.all {
    cards = everyone.filter(card => card.student == student)
    due = due_days(cards, limit)
    for word in words_in(cards) {
      results.add_rows(
        "{student.name},{word_cells(everyone, word)}",
        of_word(cards, word),
        due[word],
      )
    }
  }

  results
}

fn Results.add_rows(edit self, subject: Str, cards: [Card], due: Int) {
  missing = Skill.all.filter(skill => not cards.any(card => card.skill == skill))
  @progress.push("{subject},{box(cards)},{intervals[box(cards) - 1]},{date(due)},{names(missing)}")

  was_due = wanted(cards)
  var reasons = List<Text>()
  if was_due < start { reasons.push("overdue") }
  if due > start and due > was_due { reasons.push("daily_limit") }
  if due > was_due {
    @postponements.push(
      "{subject},{box(cards)},{date(was_due)},{date(due)},{due - was_due},{reasons.join("_and_")}"
    )
  }

  for hint in Set.of(cards.filter_map(card => card.hint)) {
    skills = Skill.all.filter(skill => cards.any(card => card.skill == skill and card.hint == hint))
    @lost_hints.push("{subject},{names(skills)},{hint.name}")
  }
}

fn names(skills: [Skill]) -> Text { skills.map(skill => skill.name).join(" ") }

// The summary has to agree with the files, which have been checked by then.
fn expected_summary(results: Results) -> List<Text> {
  spellings = results.deck.map(row => cell(row, 1).lower_ascii())
  shared = Set.of(spellings).count(spelling => spellings.count(other => other == spelling) > 1)
  delays = results.postponements.filter_map(row => cell(row, 7).to_int())
  [
    "Students: 2",
    "Words in the class deck: {results.deck.size}",
    "Spellings with several meanings: {shared}",
    "Box intervals in days: 2,4,8",
    "Reviews: {results.progress.size}",
    "Reviews of words that lacked a skill: {results.progress.count(row => cell(row, 7) != "")}",
    "Postponed reviews: {results.postponements.size}",
    "Longest postponement in days: {delays.max() else 0}",
    "Lost hints: {results.lost_hints.size}",
  ]
}

fn cell(row: Str, column: Int) -> Text { row.split(',').get(column) else panic("that's a column") }

fn rows_of(file: Str) -> List<Text> {
  text = read_file("out/{file}.csv") else panic("that file is written")
  text.lines()[1..].map(line => copy line)
}

test "all five files and the summary match the model" (cards: List<Card>, limit: Limit)
    with scenarios {
  scenarios.run(main.main, autostart: false, () => {
    for student in Student.all {
      write_file(
        "decks/{student.name}.csv",
        deck_file(cards.filter(card => card.student == student)),
      )
    }

    run = run_command("decks --out out --start {date(start)} --daily-limit {limit} --boxes 2,4,8")
    expect run.exit_code == 0

    expected = expected_results(cards, limit)
    expect Results {
      deck: rows_of("deck"),
      progress: rows_of("progress"),
      postponements: rows_of("postponements"),
      lost_hints: rows_of("lost_hints"),
      joins: rows_of("joins"),
    } == expected

    expect run.stdout == expected_summary(expected).join("\n") + "\n"
  })
}
