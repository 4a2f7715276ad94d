import unicode
import ./fixtures { cards, sheet }

fn deck(rows: [Str]) -> Deck { Deck { cards: cards(rows), ignored_columns: [] } }

fn unjoined(old_decks: [Deck]) -> ClassDeck { ClassDeck(old_decks, Joins.empty()) }

fn outline(class_deck: ClassDeck) -> List<Text> {
  class_deck.entries.map(
    (word, entry) => "{entry.id} {entry.spelling} {word.meaning} {entry.student_count}"
  )
}

test "students share a word, but meanings don't" {
  class_deck = unjoined([
    deck(["pear,배,recall,0,,", "bank,은행,recall,0,,", "bank,은행,reading,0,,"]),
    deck([]),
    deck(["bank,은행,recall,0,,", "ship,배,recall,0,,", "bank,둑,recall,0,,"]),
  ])

  expect outline(class_deck) == ["1 bank 둑 1", "2 bank 은행 2", "3 pear 배 1", "4 ship 배 1"]
  expect class_deck.count_shared_spellings() == 1
}

test "a word is spelled as on most cards, and in lower case if that's a tie" {
  expect outline(unjoined([
    deck(["busan,부산,recall,0,,", "Apple,사과,recall,0,,"]),
    deck(["Busan,부산,recall,0,,", "Busan,부산,reading,0,,", "apple,사과,recall,0,,"]),
  ])) == ["1 apple 사과 2", "2 Busan 부산 2"]
}

test "a phone's capital doesn't win a tie by its curly apostrophe" {
  expect outline(unjoined([deck(["‘Cause,왜냐하면,recall,0,,", "'cause,왜냐하면,reading,0,,"])]))
    == ["1 'cause 왜냐하면 1"]
}

test "a tie in capitals goes to the plain apostrophe" {
  expect outline(unjoined([deck(["o’clock,시,recall,0,,", "o'clock,시,reading,0,,"])]))
    == ["1 o'clock 시 1"]
}

test "an apostrophe of any shape beats a backtick or an accent in a tie" {
  apostrophe = each("'", "’")
  accent = each("`", "´", "\u{ff40}")
  expect outline(unjoined([
    deck(["o{accent}clock,시,recall,0,,", "o{apostrophe}clock,시,reading,0,,"]),
  ])) == ["1 o{apostrophe}clock 시 1"]
}

type Apostrophe = Int where 0 <= it < 7
data Typing { apostrophe: Apostrophe, capitals: [Bool; 3] }

fn Typing.spelling(self) -> Text {
  var spelling: Text = ["'", "‘", "’", "ʼ", "`", "´", "\u{ff40}"][@apostrophe]
  for at, letter in "tÿs".char_list() {
    spelling.push_char(if @capitals[at] { unicode.upper_char(letter) } else { letter })
  }

  spelling
}

fn Typing.count_capitals(self) -> Int { @capitals.count(is_capital => is_capital) }

test "no spelling is more usual than the deck's, or as usual with fewer capitals" (
  typings: List<Typing>,
) {
  rows: List<Text> = typings.map(typing => "{typing.spelling()},뜻,recall,0,,")
  class_deck = unjoined([deck(rows.map(row => row[..]))])
  expect class_deck.entries.size == min(typings.size, 1)
  for _, entry in class_deck.entries {
    shown = typings.first_where(typing => typing.spelling() == entry.spelling)
      else panic("the spelling is from a card")
    for other in typings {
      lead = typings.count(typing => typing == shown) - typings.count(typing => typing == other)
      expect lead > 0 or lead == 0 and shown.count_capitals() <= other.count_capitals()

      // If that's a tie too, the plain apostrophe wins.
      if lead == 0 and shown.count_capitals() == other.count_capitals() and other.apostrophe == 0 {
        expect shown.apostrophe == 0
      }
    }
  }
}

test "joined words are one entry, which counts each student once" {
  old_decks = [
    deck(["bank,은행,recall,0,,", "bank,은행(금융),recall,0,,", "bank,둑,recall,0,,"]),
    deck(["bank,은행(금융),recall,0,,"]),
  ]

  class_deck = ClassDeck(old_decks, sheet(["bank,은행(금융),,은행", "grey,회색,gray,"]))
  expect outline(class_deck) == ["1 bank 둑 1", "2 bank 은행 2"]
}

test "only a target's own cards vote on its spelling, and the sheet spells it if it has none" {
  old_decks = [
    deck(["busan,부산시,recall,0,,", "busan,부산시,reading,0,,", "Busan,부산,recall,0,,"]),
    deck(["seoul,서울시,recall,0,,"]),
  ]

  joins = sheet(["BUSAN,부산시,,부산", "Soul,서울,Seoul,", "seoul,서울시,,서울"])
  expect outline(ClassDeck(old_decks, joins)) == ["1 Busan 부산 1", "2 Seoul 서울 1"]
}
