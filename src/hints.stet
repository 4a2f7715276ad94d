// Collects a student's personal hints, which the class app has no place for.
import ./decks { Card, Skill }
import ./words { Word }

// A hint that's on several of a word's cards is listed once, with their skills.
pub data LostHint { word: Word, hint: Text, skills: List<Skill> }

pub fn collect(cards: [Card]) -> List<LostHint> {
  claim every card in cards {
    card.hint.is_empty() or result.any(lost => lost.is_from(card))
  }

  var skills_by_hint = Map<(Word, Text), List<Skill>>()
  for at, card in cards {
    invariant every done in cards[..at] {
      done.hint.is_empty()
        or skills_by_hint.get((done.word, done.hint)) is some(skills) and skills.has(done.skill)
    }

    if card.hint.is_empty() { continue }
    skills_by_hint.get_or_insert((card.word, card.hint), []).push_unique(card.skill)
  }

  skills_by_hint.map(((word, hint), skills) => LostHint { word, hint, skills })
}

pub spec fn LostHint.is_from(self, card: Card) -> Bool {
  @word == card.word and @hint == card.hint and @skills.has(card.skill)
}
