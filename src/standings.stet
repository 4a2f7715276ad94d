// Merges a student's separate cards for a word into one standing.
import time { Date }
import ./decks { Card, Days, Skill }
import ./words { Word }

pub data Standing {
  weakest_days: Days,
  // These two are none if no card for the word was ever studied.
  weakest_studied_days: Days?,
  earliest_due: Date?,
  missing_skills: List<Skill>,
}

pub fn merge(cards: [Card]) -> Map<Word, Standing> {
  claim every card in cards { result.has(card.word) }
  claim every word, standing in result { standing.is_for(word, cards) }
  claim result.size <= cards.size

  var standings = Map<Word, Standing>()
  for at, card in cards {
    invariant every done in cards[..at] { standings.has(done.word) }
    invariant every word, standing in standings { standing.is_for(word, cards[..at]) }

    edit standing = standings.get_or_insert(card.word, Standing {
      weakest_days: card.earned_days,
      weakest_studied_days: none,
      earliest_due: none,
      missing_skills: Skill.all,
    })

    standing.weakest_days = min(standing.weakest_days, card.earned_days)
    standing.missing_skills.retain(skill => skill != card.skill)
    if card.due is some(due) {
      standing.weakest_studied_days =
        min(standing.weakest_studied_days else card.earned_days, card.earned_days)
      standing.earliest_due = min(standing.earliest_due else due, due)
    }
  }

  standings
}

// Every card for the word counts, even a second one for the same skill. But the standing is no
// weaker than its weakest card, and no earlier than its earliest.
pub spec fn Standing.is_for(self, word: Word, cards: [Card]) -> Bool {
  every card in cards {
    if card.word == word { @covers(card) }
  }
    and any card in cards { card.word == word and card.earned_days == @weakest_days }
    and any card in cards { card.word == word and card.due == @earliest_due }
    and if @weakest_studied_days is some(days) {
      any card in cards {
        card.word == word and card.due is not none and card.earned_days == days
      }
    }
}

pub spec fn Standing.covers(self, card: Card) -> Bool {
  @weakest_days <= card.earned_days
    and if card.due is some(due) { @earliest_due is some(earliest) and earliest <= due }
    and if card.due is not none {
      @weakest_studied_days is some(days) and days <= card.earned_days
    }
}

// Returns the day on which the word would be reviewed if nothing put it off. That's when its first
// card falls due, but a mistyped year can't hide it for longer than its weakest card earned.
pub fn Standing.wanted_day(self, start: Date) -> Date {
  claim if @earliest_due is some(due) { result <= due }
  claim time.days_between(start, result) <= @weakest_days
  claim if @earliest_due is some(due) {
    result == due or time.days_between(start, result) == @weakest_days
  } else {
    result == start
  }

  due = @earliest_due else return start
  if start.plus_days(@weakest_days) is some(latest) { min(due, latest) } else { due }
}
