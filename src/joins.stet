// Follows a teacher's joins, each of which sends all the cards for one word to another.
import ./decks { Card }
import ./words { Word }

// A row of the teacher's sheet. It does nothing if its target is its own word.
pub data Join { line: Int, word: Word, spelling: Text, target: Word, target_spelling: Text }

pub type Mistake = two_targets(line: Int, earlier_line: Int) | in_loop(line: Int)

pub type Joins {
  pub readonly ends: Map<Word, Word>,  // Where each word that's sent to another ends up.
  spellings: Map<Word, Text>,
}

pub fn Joins.empty() -> Joins { Joins { ends: Map(), spellings: Map() } }

pub fn Joins.new(rows: [Join]) -> Joins {
  claim if succeeds {
    every word: Word { leads_to(rows, word, result.end_of(word)) }
  }

  // Different words become one exactly when the rows lead them to the same word.
  claim if succeeds {
    every word: Word {
      every other: Word {
        (result.end_of(word) == result.end_of(other))
          == any end: Word { leads_to(rows, word, end) and leads_to(rows, other, end) }
      }
    }
  }

  // No word moves unless a row sends it, and no row is overruled by another.
  claim if succeeds {
    every word, _ in result.ends { rows.any(row => row.sends(word)) }
  }

  claim if succeeds { has_one_target_each(rows) }

  prove every word: Word {
    every end: Word {
      every other: Word {
        if leads_to(rows, word, end) and leads_to(rows, word, other) { end == other }
      }
    }
  } by {
    has_one_end(rows, word, end, other)
  }

  Joins { ends: find_ends(rows), spellings: choose_spellings(rows) }
}

// Returns the word itself if it isn't joined.
pub fn Joins.end_of(self, word: Word) -> Word { @ends.get(word) else word }

pub fn Joins.apply(self, cards: [Card]) -> List<Card> {
  // Only a card's word changes, so what's proved of a word's cards holds for all that are joined.
  claim result.size == cards.size
  claim every at, card in cards { result[at] == Card { ..card, word: @end_of(card.word) } }

  cards.map(card => Card { ..card, word: @end_of(card.word) })
}

// Returns how the sheet spells a word that it joins, or a target.
pub fn Joins.spelling_of(self, word: Word) -> Text? { @spellings.get(word) }

fn index_by_word(rows: [Join]) -> Map<Word, Join> {
  claim if succeeds {
    every row in rows {
      row.target == row.word or result.get(row.word)?.target == row.target
    }
  }

  claim if succeeds {
    every word, join in result { rows.has(join) and join.sends(word) }
  }

  var by_word = Map<Word, Join>()
  for row in rows {
    if row.target == row.word { continue }
    first = by_word.get_or_insert(row.word, row)
    if first.target != row.target { fail Mistake.two_targets(row.line, first.line) }
  }

  by_word
}

// A path stops at any word whose end is known, so a long chain is only followed once.
fn find_ends(rows: [Join]) -> Map<Word, Word> {
  claim if succeeds {
    every word, end in result {
      leads_to(rows, word, end) and rows.any(row => row.sends(word))
    }
  }

  claim if succeeds {
    every row in rows { row.target == row.word or result.has(row.word) }
  }

  claim if succeeds { has_one_target_each(rows) }

  by_word = index_by_word(rows)
  var ends = Map<Word, Word>()
  for at, row in rows {
    invariant every done in rows[..at] { not by_word.has(done.word) or ends.has(done.word) }
    invariant every done, end in ends { by_word.has(done) and leads_to(rows, done, end) }

    var word = row.word, path = Set<Word>()
    while not ends.has(word) and by_word.get(word) is some(join) {
      invariant word == row.word or path.has(row.word)
      invariant every passed in path {
        by_word.has(passed) and every end: Word {
          if leads_to(rows, word, end) { leads_to(rows, passed, end) }
        }
      }

      if not path.add(word) { fail Mistake.in_loop(join.line) }
      proof leads_on(rows, word)
      word = join.target
    }

    end = ends.get(word) else word
    proof is_reached(rows, word, Steps { count: 0 })
    prove leads_to(rows, word, end)
    spec known = ends
    for passed in path {
      invariant every done, _ in known { ends.has(done) }
      invariant every done, its_end in ends { by_word.has(done) and leads_to(rows, done, its_end) }
      invariant every done in path { _rest.has(done) or ends.has(done) }

      ends[passed] = end
    }
  }

  ends
}

// The first row that sends a word straight to a target spells it, even if an earlier row joins it.
fn choose_spellings(rows: [Join]) -> Map<Word, Text> {
  var spellings = Map<Word, Text>()
  joining = rows.filter(row => row.target != row.word)
  for row in joining { _ = spellings.get_or_insert(row.target, row.target_spelling) }
  for row in joining { _ = spellings.get_or_insert(row.word, row.spelling) }
  spellings
}

pub spec fn Join.sends(self, word: Word) -> Bool { @word == word and @target != word }

pub spec fn has_one_target_each(rows: [Join]) -> Bool {
  every row in rows { row.target == row.word or next(rows, row.word) == row.target }
}

// Following the rows from the word comes to the end, which no row sends any further.
pub spec fn leads_to(rows: [Join], word: Word, end: Word) -> Bool {
  next(rows, end) == end and any steps: Steps { follow(rows, word, steps.count) == end }
}

spec data Steps { count: Int }

spec fn next(rows: [Join], word: Word) -> Word {
  rows.first_where(row => row.sends(word))?.target else word
}

spec fn follow(rows: [Join], word: Word, steps: Int) -> Word {
  if steps <= 0 { word } else { follow(rows, next(rows, word), steps - 1) }
}

proof fn leads_on(rows: [Join], word: Word) {
  claim every end: Word {
    if leads_to(rows, next(rows, word), end) { leads_to(rows, word, end) }
  }

  prove every steps: Steps {
    any more: Steps {
      follow(rows, word, more.count) == follow(rows, next(rows, word), steps.count)
    }
  } by {
    is_reached(rows, word, Steps { count: max(steps.count, 0) + 1 })
  }
}

proof fn is_reached(rows: [Join], word: Word, steps: Steps) {
  claim any same: Steps {
    follow(rows, word, same.count) == follow(rows, word, steps.count)
  }
}

proof fn has_one_end(rows: [Join], word: Word, end: Word, other: Word) {
  claim if leads_to(rows, word, end) and leads_to(rows, word, other) { end == other }

  prove every steps: Steps {
    every more: Steps { stays_put(rows, word, steps.count, more.count) }
  } by {
    stays_at_end(rows, word, steps.count, more.count)
  }
}

// Once a walk has come to an end, more steps take it no further.
spec fn stays_put(rows: [Join], word: Word, steps: Int, more: Int) -> Bool {
  end = follow(rows, word, steps)
  more < steps or next(rows, end) != end or follow(rows, word, more) == end
}

proof fn stays_at_end(rows: [Join], word: Word, steps: Int, more: Int) {
  claim stays_put(rows, word, steps, more)

  if more > 0 { stays_at_end(rows, next(rows, word), steps - 1, more - 1) }
}
