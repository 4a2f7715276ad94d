// Follows a teacher's joins, each of which sends all the cards for one word to another.
import ./decks { Card }
import ./words { Word }

// A row of the teacher's sheet. It does nothing if its target is its own word.
pub data Join { line: Int, word: Word, spelling: Text, target: Word, target_spelling: Text }

pub type Mistake = two_targets(line: Int, earlier_line: Int) | in_loop(line: Int)

pub type Joins {
  pub readonly ends: Map<Word, Word>,  // Where each word that's sent to another ends up.
  spellings: Map<Word, Text>,
}

pub fn Joins.empty() -> Joins { Joins { ends: Map(), spellings: Map() } }

pub fn Joins.new(rows: [Join]) -> Joins {
  joining = rows.filter(row => row.target != row.word)
  Joins { ends: find_ends(index_by_word(joining)), spellings: choose_spellings(joining) }
}

// Returns the word itself if it isn't joined.
pub fn Joins.end_of(self, word: Word) -> Word { @ends.get(word) else word }

pub fn Joins.apply(self, cards: [Card]) -> List<Card> {
  cards.map(card => Card { ..card, word: @end_of(card.word) })
}

// Returns how the sheet spells a word that it joins, or a target.
pub fn Joins.spelling_of(self, word: Word) -> Text? { @spellings.get(word) }

fn index_by_word(rows: [Join]) -> Map<Word, Join> {
  var by_word = Map<Word, Join>()
  for row in rows {
    first = by_word.get_or_insert(row.word, row)
    if first.target != row.target { fail Mistake.two_targets(row.line, first.line) }
  }

  by_word
}

// A path stops at any word whose end is known, so a long chain is only followed once.
fn find_ends(by_word: Map<Word, Join>) -> Map<Word, Word> {
  var ends = Map<Word, Word>()
  for first, _ in by_word {
    var word = first, path = Set<Word>()
    while not ends.has(word) and by_word.get(word) is some(join) {
      if not path.add(word) { fail Mistake.in_loop(join.line) }
      word = join.target
    }

    end = ends.get(word) else word
    for passed in path { ends[passed] = end }
  }

  ends
}

// The first row that sends a word straight to a target spells it, even if an earlier row joins it.
fn choose_spellings(rows: [Join]) -> Map<Word, Text> {
  var spellings = Map<Word, Text>()
  for row in rows { _ = spellings.get_or_insert(row.target, row.target_spelling) }
  for row in rows { _ = spellings.get_or_insert(row.word, row.spelling) }
  spellings
}
