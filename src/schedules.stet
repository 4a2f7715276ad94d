// Gives each of a student's words a box and a first review in the class app.
import time { Date }
import ./boxes { Boxes }
import ./calendars { Calendar, DailyLimit, open_days_left }
import ./days_off { DaysOff }
import ./decks { Card, Skill }
import ./standings { Standing }
import ./words { Word }

pub data Policy {
  boxes: Boxes,
  start: Date,
  daily_limit: DailyLimit,
  days_off: DaysOff = DaysOff.empty(),
}

pub data Review {
  word: Word,
  box: Size,            // This counts from 0.
  earliest_due: Date?,  // The earliest date on its cards, if any has one.
  wanted: Date,         // The day that it would have had if nothing put it off.
  due: Date,
  missing_skills: List<Skill>,
}

// How many calendar days the review was put off by.
pub fn Review.delay_days(self) -> Int { time.days_between(@wanted, @due) }

pub fn schedule(cards: [Card], policy: Policy) -> List<Review> {
  claim if fits_in_calendar(cards, policy) { succeeds }

  // Each word arrives exactly once.
  claim if succeeds {
    every card in cards { result.count(review => review.word == card.word) == 1 }
  }

  claim if succeeds {
    every review in result { review.has_earned_box(cards, policy.boxes) }
  }

  claim if succeeds { is_within_limit(result, policy.daily_limit) }
  claim if succeeds {
    every review in result { not policy.days_off.has(review.due) }
  }

  claim if succeeds {
    every review in result { review.is_on_first_free_day(result, policy) }
  }

  claim if succeeds {
    every review in result { review.is_wanted_when_needed(cards, policy.start) }
  }

  claim if succeeds {
    every review in result { review.has_true_earliest_due(cards) }
  }

  claim if succeeds {
    every review in result { review.only_waits_for_weaker(result, cards, policy.start) }
  }

  // The last two claims serve `days_off_only_delay`. The words choose their days in turn, in an
  // order that days off have no part in.
  claim if succeeds {
    follows_queue(result, queue_words(cards, policy.start), policy.start)
      and result.size == queue_words(cards, policy.start).size
  }

  claim if succeeds { are_booked_in_turn(result, policy) }

  queue = queue_words(cards, policy.start)
  var calendar = Calendar(policy.daily_limit, policy.days_off), reviews = List<Review>()
  for at, entry in queue {
    // Each review uses up at most one of the open days that are spare at the calendar's end.
    invariant if fits_in_calendar(cards, policy) { calendar.has_spare_days(cards.size - at) }

    invariant every day: Date { load(reviews, day) == calendar.count(day) }
    invariant every word: Word {
      reviews.count(review => review.word == word) == queue[..at].count(done => done.key == word)
    }

    invariant every review in reviews { review.is_wanted_when_needed(cards, policy.start) }
    invariant every review in reviews {
      max(review.wanted, policy.start) <= review.due
        and calendar.is_full(max(review.wanted, policy.start), review.due)
    }

    invariant every review in reviews {
      every later in at..queue.size { is_as_weak(review.word, queue[later].key, cards) }
    }

    invariant every review in reviews { review.only_waits_for_weaker(reviews, cards, policy.start) }

    invariant are_booked_in_turn(reviews, policy)

    wanted = entry.value.wanted_day(policy.start)
    proof if fits_in_calendar(cards, policy) {
      if entry.value.earliest_due is some(due) {
        calendars.fewer_days_are_left_later(wanted, due, policy.days_off)
      }

      calendars.full_days_end(calendar, cards.size - at, max(wanted, policy.start))
    }

    reviews.push(Review {
      word: entry.key,
      box: policy.boxes.earned_box(entry.value.weakest_days),
      earliest_due: entry.value.earliest_due,
      wanted,
      due: calendar.book(max(wanted, policy.start)),
      missing_skills: entry.value.missing_skills,
    })
  }

  reviews
}

fn queue_words(cards: [Card], start: Date) -> List<MapEntry<Word, Standing>> {
  claim every card in cards { result.count(entry => entry.key == card.word) == 1 }
  claim every entry in result { entry.value.is_for(entry.key, cards) }
  claim result.size <= cards.size
  claim every later in 0..result.size {
    every earlier in 0..later { is_as_weak(result[earlier].key, result[later].key, cards) }
  }

  var queue = standings.merge(cards).entry_list()
  queue.sort_by(entry => priority(entry.key, entry.value, start))
  queue
}

// Words with a lower key choose their day first. A delay harms a weak word most, but a card that
// was never studied has nothing to forget.
fn priority(word: Word, standing: Standing, start: Date) -> (Bool, Int, Date, Word) {
  studied_days = standing.weakest_studied_days
  (studied_days is none, studied_days else 0, standing.wanted_day(start), word)
}

// After the start and every old date, the calendar still has an open day for each card.
pub spec fn fits_in_calendar(cards: [Card], policy: Policy) -> Bool {
  open_days_left(policy.start, policy.days_off) >= cards.size and every card in cards {
    if card.due is some(due) { open_days_left(due, policy.days_off) >= cards.size }
  }
}

spec fn load(reviews: [Review], day: Date) -> Int { reviews.count(review => review.due == day) }

pub spec fn is_within_limit(reviews: [Review], limit: Int) -> Bool {
  every day: Date { load(reviews, day) <= limit }
}

// The review is neither early nor in the past, and it isn't put off past an open day that has room
// for it. This goes by the finished schedule, so it still holds once the reviews have been sorted.
pub spec fn Review.is_on_first_free_day(self, reviews: [Review], policy: Policy) -> Bool {
  max(@wanted, policy.start) <= @due and every day: Date {
    if max(@wanted, policy.start) <= day < @due {
      policy.days_off.has(day) or load(reviews, day) == policy.daily_limit
    }
  }
}

// The days that the review is put off past all went to words that are at least as weak.
pub spec fn Review.only_waits_for_weaker(
  self,
  reviews: [Review],
  cards: [Card],
  start: Date,
) -> Bool {
  every other in reviews {
    if max(@wanted, start) <= other.due < @due { is_as_weak(other.word, @word, cards) }
  }
}

// For each studied card of the other word, this word has one that earned no more.
pub spec fn is_as_weak(word: Word, other: Word, cards: [Card]) -> Bool {
  every theirs in cards {
    if theirs.word == other and theirs.due is not none {
      any own in cards {
        own.word == word and own.due is not none and own.earned_days <= theirs.earned_days
      }
    }
  }
}

// Each of the word's cards has earned its box, unless that's the first, and one of them has earned
// no higher box.
pub spec fn Review.has_earned_box(self, cards: [Card], boxes: Boxes) -> Bool {
  @box < boxes.intervals.size
    and every card in cards {
      if card.word == @word { @box == 0 or boxes.intervals[@box] <= card.earned_days }
    }
    and any card in cards {
      card.word == @word and every higher in @box + 1..boxes.intervals.size {
        boxes.intervals[higher] > card.earned_days
      }
    }
}

// The word is wanted as soon as one of its cards needs a review, and no sooner. A card needs one on
// its old date, or once the days that it earned have passed since the start.
pub spec fn Review.is_wanted_when_needed(self, cards: [Card], start: Date) -> Bool {
  days_after_start = time.days_between(start, @wanted)
  every card in cards {
    if card.word == @word {
      days_after_start <= card.earned_days and if card.due is some(due) { @wanted <= due }
    }
  }
    and any card in cards {
      card.word == @word and (card.due == @wanted or card.earned_days == days_after_start)
    }
}

// The date is that of one of the word's cards, and none of them has an earlier one. It's only
// missing if they all lack a date.
pub spec fn Review.has_true_earliest_due(self, cards: [Card]) -> Bool {
  any card in cards { card.word == @word and card.due == @earliest_due } and every card in cards {
    if card.word == @word and card.due is some(due) {
      @earliest_due is some(earliest) and earliest <= due
    }
  }
}

// The rest of this file is the proof about days off. It compares two schedules turn by turn, so its
// terms describe the reviews in the order in which they were booked.

// Compared with an academy that's always open, no word changes its box or comes up sooner, even by
// taking a place that another word has left.
pub proof fn days_off_only_delay(cards: [Card], policy: Policy) {
  spec always_open = Policy { ..policy, days_off: DaysOff.empty() }
  claim if schedule(cards, policy) returns reviews and schedule(cards, always_open) returns usual {
    every review in reviews {
      any other in usual {
        other.word == review.word and other.box == review.box and other.due <= review.due
      }
    }
  }

  if schedule(cards, policy) returns reviews and schedule(cards, always_open) returns usual {
    open_days_fill_sooner(reviews, usual, policy, always_open, reviews.size)
    prove every at, review in reviews {
      usual[at].word == review.word and usual[at].box == review.box and usual[at].due <= review.due
    }
  }
}

// After each turn, every open day is at least as full as it would be with no days off. So a word
// never finds room that it wouldn't have had.
proof fn open_days_fill_sooner(
  reviews: [Review],
  usual: [Review],
  policy: Policy,
  always_open: Policy,
  turns: Int,
) {
  require 0 <= turns <= reviews.size, usual.size == reviews.size
  require always_open.start == policy.start, always_open.daily_limit == policy.daily_limit
  require every day: Date { not always_open.days_off.has(day) }
  require every at, review in reviews { usual[at].wanted == review.wanted }
  require are_booked_in_turn(reviews, policy), are_booked_in_turn(usual, always_open)
  decreases turns
  claim every day: Date {
    policy.days_off.has(day) or load(usual[..turns], day) <= load(reviews[..turns], day)
  }

  claim every at in 0..turns { usual[at].due <= reviews[at].due }

  if turns > 0 {
    open_days_fill_sooner(reviews, usual, policy, always_open, turns - 1)
  }
}

// The reviews are for the queue's words, in its order, and are wanted on their days.
spec fn follows_queue(reviews: [Review], queue: [MapEntry<Word, Standing>], start: Date) -> Bool {
  reviews.size <= queue.size and every at, review in reviews {
    review.word == queue[at].key and review.wanted == queue[at].value.wanted_day(start)
  }
}

// Each review has the first day that those before it left room on.
spec fn are_booked_in_turn(reviews: [Review], policy: Policy) -> Bool {
  every at, review in reviews { review.takes_first_room(reviews[..at], policy) }
}

// `is_on_first_free_day` only says that the days which a review passed were full in the end. The
// proof needs to know which days had room at the review's own turn.
spec fn Review.takes_first_room(self, earlier: [Review], policy: Policy) -> Bool {
  max(@wanted, policy.start) <= @due and has_room(earlier, @due, policy) and every day: Date {
    if max(@wanted, policy.start) <= day < @due { not has_room(earlier, day, policy) }
  }
}

spec fn has_room(reviews: [Review], day: Date, policy: Policy) -> Bool {
  not policy.days_off.has(day) and load(reviews, day) < policy.daily_limit
}
