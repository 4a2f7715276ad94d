// Everything that the import works out for one student.
import time
import ./days_off { DaysOff }
import ./decks { Card }
import ./hints { LostHint }
import ./postponements { Postponement }
import ./schedules { Policy, Review }

// Each list is in the class deck's order. Other modules can't build or change a Student, so the
// reports only get what `Student.new` has claimed.
pub type Student {
  pub readonly name: Text,
  pub readonly reviews: List<Review>,
  pub readonly postponements: List<Postponement>,
  pub readonly lost_hints: List<LostHint>,
}

pub fn Student.new(name: Str, cards: [Card], policy: Policy) -> Student {
  claim if succeeds { result.name == name }

  // Cards are only refused for dates near the last open days of the year 9999.
  claim if schedules.fits_in_calendar(cards, policy) { succeeds }

  // No word or hint is left behind.
  claim if succeeds {
    every card in cards {
      result.reviews.count(review => review.word == card.word) == 1
        and (card.hint.is_empty() or result.lost_hints.any(lost => lost.is_from(card)))
    }
  }

  // No hint is made up, moved to another word or listed twice.
  claim if succeeds {
    every lost in result.lost_hints {
      lost.is_genuine(cards) and result.lost_hints.count(other => other.repeats(lost)) == 1
    }
  }

  claim if succeeds {
    every review in result.reviews { review.has_earned_box(cards, policy.boxes) }
  }

  claim if succeeds {
    every review in result.reviews { review.is_wanted_when_needed(cards, policy.start) }
  }

  claim if succeeds {
    schedules.is_within_limit(result.reviews, policy.daily_limit)
  }

  claim if succeeds {
    every review in result.reviews { not policy.days_off.has(review.due) }
  }

  claim if succeeds {
    every review in result.reviews { review.is_on_first_free_day(result.reviews, policy) }
  }

  claim if succeeds {
    every review in result.reviews {
      review.only_waits_for_weaker(result.reviews, cards, policy.start)
    }
  }

  // Words aren't pulled forward into a pileup. A word only comes up before all of its old dates if
  // one of its cards has by then gone as long as it earned.
  claim if succeeds {
    every review in result.reviews {
      any card in cards {
        card.word == review.word
          and (card.due is some(card_due) and card_due <= review.due
            or card.earned_days <= time.days_between(policy.start, review.due))
      }
    }
  }

  // Whichever card comes up later than it used to, its word is on the list.
  claim if succeeds {
    every card in cards {
      every review in result.reviews {
        if review.word == card.word and card.due is some(card_due) and card_due < review.due {
          result.postponements.any(listed => listed.review == review)
        }
      }
    }
  }

  // The list has each review that was put off once, with its true reason, and nothing else.
  claim if succeeds {
    result.postponements.map(listed => listed.review)
      == result.reviews.filter(review => review.due > review.wanted)
  }

  claim if succeeds {
    every listed in result.postponements { listed.has_true_reason(policy) }
  }

  // A teacher can find each listed `earliest_due` in the student's deck.
  claim if succeeds {
    every listed in result.postponements { listed.review.has_true_earliest_due(cards) }
  }

  reviews = schedules.schedule(cards, policy).sorted_by(review => review.word)
  Student {
    name,
    reviews,
    postponements: postponements.list(reviews, policy),
    lost_hints: hints.collect(cards).sorted_by(lost => lost.word),
  }
}

// Days off never change a word's box, or make its review earlier than it would be without them.
pub proof fn days_off_only_delay(name: Str, cards: [Card], policy: Policy) {
  spec always_open = Policy { ..policy, days_off: DaysOff.empty() }
  claim if Student(name, cards, policy) returns student
      and Student(name, cards, always_open) returns usual {
    every review in student.reviews {
      any other in usual.reviews {
        other.word == review.word and other.box == review.box and other.due <= review.due
      }
    }
  }

  schedules.days_off_only_delay(cards, policy)
}
