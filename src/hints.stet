// Collects a student's personal hints, which the class app has no place for.
import ./decks { Card, Skill }
import ./words { Word }

// A hint that's on several of a word's cards is listed once, with their skills.
pub data LostHint { word: Word, hint: Text, skills: List<Skill> }

pub fn collect(cards: [Card]) -> List<LostHint> {
  claim every card in cards {
    card.hint.is_empty() or result.any(lost => lost.is_from(card))
  }

  claim every lost in result { lost.is_genuine(cards) }
  claim every lost in result { result.count(other => other.repeats(lost)) == 1 }

  var skills_by_hint = Map<(Word, Text), List<Skill>>()
  for at, card in cards {
    invariant every done in cards[..at] {
      done.hint.is_empty()
        or skills_by_hint.get((done.word, done.hint)) is some(skills) and skills.has(done.skill)
    }

    invariant every (word, hint), skills in skills_by_hint {
      LostHint { word, hint, skills }.is_genuine(cards)
    }

    if card.hint.is_empty() { continue }
    skills_by_hint.get_or_insert((card.word, card.hint), []).push_unique(card.skill)
  }

  skills_by_hint.map(((word, hint), skills) => LostHint { word, hint, skills })
}

pub spec fn LostHint.is_from(self, card: Card) -> Bool {
  @word == card.word and @hint == card.hint and @skills.has(card.skill)
}

// The hint is on a card of this word for each skill that's listed, and at least one is.
pub spec fn LostHint.is_genuine(self, cards: [Card]) -> Bool {
  not @hint.is_empty() and not @skills.is_empty() and every skill in @skills {
    any card in cards {
      card.word == @word and card.hint == @hint and card.skill == skill
    }
  }
}

pub spec fn LostHint.repeats(self, other: LostHint) -> Bool {
  @word == other.word and @hint == other.hint
}
