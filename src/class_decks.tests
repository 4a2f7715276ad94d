import unicode
import ./samples { cards }

fn deck(rows: [Str]) -> Deck { Deck { cards: cards(rows), ignored_columns: [] } }

fn outline(class_deck: ClassDeck) -> List<Text> {
  class_deck.entries.map(
    (word, entry) => "{entry.id} {entry.spelling} {word.meaning} {entry.student_count}"
  )
}

test "students share a word, but meanings don't" {
  class_deck = ClassDeck([
    deck(["pear,배,recall,0,,", "bank,은행,recall,0,,", "bank,은행,reading,0,,"]),
    deck([]),
    deck(["bank,은행,recall,0,,", "ship,배,recall,0,,", "bank,둑,recall,0,,"]),
  ])

  expect outline(class_deck) == ["1 bank 둑 1", "2 bank 은행 2", "3 pear 배 1", "4 ship 배 1"]
  expect class_deck.count_shared_spellings() == 1
}

test "a word is spelled as on most cards, and in lower case if that's a tie" {
  expect outline(ClassDeck([
    deck(["busan,부산,recall,0,,", "Apple,사과,recall,0,,"]),
    deck(["Busan,부산,recall,0,,", "Busan,부산,reading,0,,", "apple,사과,recall,0,,"]),
  ])) == ["1 apple 사과 2", "2 Busan 부산 2"]
}

test "a phone's capital doesn't win a tie by its curly apostrophe" {
  expect outline(ClassDeck([deck(["‘Cause,왜냐하면,recall,0,,", "'cause,왜냐하면,reading,0,,"])]))
    == ["1 'cause 왜냐하면 1"]
}

test "a tie in capitals goes to the plain apostrophe" {
  expect outline(ClassDeck([deck(["o’clock,시,recall,0,,", "o'clock,시,reading,0,,"])]))
    == ["1 o'clock 시 1"]
}

test "an apostrophe of any shape beats a backtick or an accent in a tie" {
  apostrophe = each("'", "’")
  accent = each("`", "´", "\u{ff40}")
  expect outline(ClassDeck([
    deck(["o{accent}clock,시,recall,0,,", "o{apostrophe}clock,시,reading,0,,"]),
  ])) == ["1 o{apostrophe}clock 시 1"]
}

type Apostrophe = Int where 0 <= it < 7
data Typing { apostrophe: Apostrophe, capitals: [Bool; 3] }

fn Typing.spelling(self) -> Text {
  var spelling: Text = ["'", "‘", "’", "ʼ", "`", "´", "\u{ff40}"][@apostrophe]
  for at, letter in "tÿs".char_list() {
    spelling.push_char(if @capitals[at] { unicode.upper_char(letter) } else { letter })
  }

  spelling
}

fn Typing.count_capitals(self) -> Int { @capitals.count(is_capital => is_capital) }

test "no spelling is more usual than the deck's, or as usual with fewer capitals" (
  typings: List<Typing>,
) {
  rows: List<Text> = typings.map(typing => "{typing.spelling()},뜻,recall,0,,")
  class_deck = ClassDeck([deck(rows.map(row => row[..]))])
  expect class_deck.entries.size == min(typings.size, 1)
  for _, entry in class_deck.entries {
    shown = typings.first_where(typing => typing.spelling() == entry.spelling)
      else panic("the spelling is from a card")
    for other in typings {
      lead = typings.count(typing => typing == shown) - typings.count(typing => typing == other)
      expect lead > 0 or lead == 0 and shown.count_capitals() <= other.count_capitals()

      // If that's a tie too, the plain apostrophe wins.
      if lead == 0 and shown.count_capitals() == other.count_capitals() and other.apostrophe == 0 {
        expect shown.apostrophe == 0
      }
    }
  }
}
