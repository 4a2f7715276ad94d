// Unifies the students' word lists into the one deck that the class shares.
import unicode
import ./decks { Deck }
import ./words { Word }

pub data Entry { id: Int, spelling: Text, student_count: Int }

// The words are in alphabetical order, and numbered from 1.
pub type ClassDeck { pub readonly entries: Map<Word, Entry> }
  // The app knows a word by its id, so two meanings never share one.
  claim every word, entry in @entries {
    every other_word, other in @entries { word == other_word or entry.id != other.id }
  }

type Usage { students: Set<Int> = Set(), cards_by_spelling: Map<Text, Int> = Map() }

pub fn ClassDeck.new(old_decks: [Deck]) -> ClassDeck {
  claim every deck in old_decks {
    every card in deck.cards { result.entries.has(card.word) }
  }

  claim every word, _ in result.entries { is_on_a_card(word, old_decks) }

  usage_by_word = count_usage(old_decks)
  sorted_words = usage_by_word.keys().sorted()
  var entries = Map<Word, Entry>()
  for at, word in sorted_words {
    invariant every done in sorted_words[..at] { entries.has(done) }
    invariant every done, entry in entries {
      1 <= entry.id <= at and sorted_words[entry.id - 1] == done
    }

    usage = usage_by_word[word]
    entries[word] = Entry {
      id: at + 1,
      spelling: usage.usual_spelling(),
      student_count: usage.students.size,
    }
  }

  ClassDeck { entries }
}

fn count_usage(old_decks: [Deck]) -> Map<Word, Usage> {
  claim every deck in old_decks {
    every card in deck.cards { result.has(card.word) }
  }

  claim every word, _ in result { is_on_a_card(word, old_decks) }

  var usage_by_word = Map<Word, Usage>()
  for student, deck in old_decks {
    for card in deck.cards {
      edit usage = usage_by_word.get_or_insert(card.word, Usage {})
      usage.students.add(student)
      usage.cards_by_spelling.increment(card.spelling)
    }
  }

  usage_by_word
}

pub spec fn is_on_a_card(word: Word, old_decks: [Deck]) -> Bool {
  old_decks.any(deck => deck.cards.any(card => card.word == word))
}

// A tie goes to the fewest capitals, since phones add stray ones, then to the fewest accents typed
// for an apostrophe, and then to the fewest bytes, which favors what's on a plain keyboard.
fn Usage.usual_spelling(self) -> Text {
  ranked = @cards_by_spelling.map((spelling, count) => {
    capitals = spelling.char_list().count(c => unicode.is_upper(c))
    accents = spelling.char_list().count(c => c is '`' | '´' | '\u{ff40}')
    (count, -capitals, -accents, -spelling.size, spelling)
  })

  (_, _, _, _, spelling) = ranked.max() else panic("a word comes from a card")
  spelling
}

// Returns how many spellings have more than one meaning.
pub fn ClassDeck.count_shared_spellings(self) -> Int {
  @count_meanings().count((_, count) => count > 1)
}

// Returns how many words there are for each spelling's key.
pub fn ClassDeck.count_meanings(self) -> Map<Text, Int> {
  var meanings = Map<Text, Int>()
  for word, _ in @entries { meanings.increment(word.spelling_key) }
  meanings
}
