// Unifies the students' word lists into the one deck that the class shares.
import unicode
import ./decks { Deck }
import ./joins { Joins }
import ./words { Word }

pub data Entry { id: Int, spelling: Text, student_count: Int }

// A word before any joining. No student has it if it's only in an unused join.
pub data Wording { spelling: Text, student_count: Int, joined_to: Target? }
pub data Target { spelling: Text, meaning: Text }

// Both maps are in alphabetical order, and the entries are numbered from 1.
pub type ClassDeck {
  pub readonly entries: Map<Word, Entry>,
  pub readonly wordings: Map<Word, Wording>,
}
  // The app knows a word by its id, so two meanings never share one.
  claim every word, entry in @entries {
    every other_word, other in @entries { word == other_word or entry.id != other.id }
  }

type Usage { students: Set<Int> = Set(), cards_by_spelling: Map<Text, Int> = Map() }

pub fn ClassDeck.new(old_decks: [Deck], joins: Joins) -> ClassDeck {
  claim every deck in old_decks {
    every card in deck.cards { result.entries.has(joins.end_of(card.word)) }
  }

  claim every word, _ in result.entries {
    old_decks.any(deck => deck.cards.any(card => joins.end_of(card.word) == word))
  }

  usage_by_word = count_usage(old_decks)
  students_by_end = gather_students(usage_by_word, joins)
  sorted_words = students_by_end.keys().sorted()
  var entries = Map<Word, Entry>()
  for at, word in sorted_words {
    invariant every done in sorted_words[..at] { entries.has(done) }
    invariant every done, entry in entries {
      1 <= entry.id <= at and sorted_words[entry.id - 1] == done
    }

    entries[word] = Entry {
      id: at + 1,
      spelling: spell(word, usage_by_word, joins),
      student_count: students_by_end[word].size,
    }
  }

  ClassDeck { entries, wordings: list_wordings(usage_by_word, joins) }
}

fn count_usage(old_decks: [Deck]) -> Map<Word, Usage> {
  claim every deck in old_decks {
    every card in deck.cards { result.has(card.word) }
  }

  claim every word, _ in result { is_on_a_card(word, old_decks) }

  var usage_by_word = Map<Word, Usage>()
  for student, deck in old_decks {
    for card in deck.cards {
      edit usage = usage_by_word.get_or_insert(card.word, Usage {})
      usage.students.add(student)
      usage.cards_by_spelling.increment(card.spelling)
    }
  }

  usage_by_word
}

fn gather_students(usage_by_word: Map<Word, Usage>, joins: Joins) -> Map<Word, Set<Int>> {
  claim every word, _ in usage_by_word { result.has(joins.end_of(word)) }
  claim every end, _ in result {
    any word, _ in usage_by_word { joins.end_of(word) == end }
  }

  var students_by_end = Map<Word, Set<Int>>()
  for word, usage in usage_by_word {
    students_by_end.get_or_insert(joins.end_of(word), Set()).add_all(usage.students)
  }

  students_by_end
}

fn list_wordings(usage_by_word: Map<Word, Usage>, joins: Joins) -> Map<Word, Wording> {
  unused = joins.ends.keys().filter(word => not usage_by_word.has(word))
  var wordings = Map<Word, Wording>()
  for word in (usage_by_word.keys() + unused).sorted() {
    wordings[word] = Wording {
      spelling: spell(word, usage_by_word, joins),
      student_count: usage_by_word.get(word)?.students.size else 0,
      joined_to: joins.ends.get(word)
        .map(end => Target { spelling: spell(end, usage_by_word, joins), meaning: end.meaning }),
    }
  }

  wordings
}

// Only a word's own cards vote, so that a misspelling can't outvote the word that it's joined to.
fn spell(word: Word, usage_by_word: Map<Word, Usage>, joins: Joins) -> Text {
  if usage_by_word.get(word) is some(usage) { return usage.usual_spelling() }
  joins.spelling_of(word) else panic("a word on no card comes from the sheet")
}

pub spec fn is_on_a_card(word: Word, old_decks: [Deck]) -> Bool {
  old_decks.any(deck => deck.cards.any(card => card.word == word))
}

// A tie goes to the fewest capitals, since phones add stray ones, then to the fewest accents typed
// for an apostrophe, and then to the fewest bytes, which favors what's on a plain keyboard.
fn Usage.usual_spelling(self) -> Text {
  ranked = @cards_by_spelling.map((spelling, count) => {
    capitals = spelling.char_list().count(c => unicode.is_upper(c))
    accents = spelling.char_list().count(c => c is '`' | '´' | '\u{ff40}')
    (count, -capitals, -accents, -spelling.size, spelling)
  })

  (_, _, _, _, spelling) = ranked.max() else panic("a word comes from a card")
  spelling
}

// Returns how many spellings have more than one meaning.
pub fn ClassDeck.count_shared_spellings(self) -> Int {
  @count_meanings().count((_, count) => count > 1)
}

// Returns how many words there are for each spelling's key.
pub fn ClassDeck.count_meanings(self) -> Map<Text, Int> {
  var meanings = Map<Text, Int>()
  for word, _ in @entries { meanings.increment(word.spelling_key) }
  meanings
}
