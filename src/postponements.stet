// Lists the reviews that come after the day they were wanted. Such a review may still be sooner
// than it was in the old deck, since a word can be wanted before its old date.
import time { Date }
import ./schedules { Policy, Review }

pub data Reason { is_overdue: Bool, passed_full_day: Bool, passed_day_off: Bool }
pub data Postponement { review: Review, reason: Reason }

pub fn list(reviews: [Review], policy: Policy) -> List<Postponement> {
  claim result.map(listed => listed.review) == reviews.filter(review => review.due > review.wanted)
  claim every listed in result { listed.has_true_reason(policy) }

  reviews
    .filter(review => review.due > review.wanted)
    .map(review => Postponement { review, reason: reason_for(review, policy) })
}

fn reason_for(review: Review, policy: Policy) -> Reason {
  claim Postponement { review, reason: result }.has_true_reason(policy)

  from = max(review.wanted, policy.start)
  closed_days = policy.days_off.count(from, review.due)
  Reason {
    is_overdue: review.wanted < policy.start,
    passed_full_day: closed_days < time.days_between(from, review.due),
    passed_day_off: closed_days > 0,
  }
}

pub fn Reason.name(self) -> Text {
  var parts = List<Str>()
  if @is_overdue { parts.push("overdue") }
  if @passed_full_day { parts.push("daily_limit") }
  if @passed_day_off { parts.push("day_off") }
  parts.join("_and_")
}

// The reason names the backlog exactly when the word was wanted before the start. From the start
// on, it names the daily limit exactly when the word waited through an open day, and a day off
// exactly when it waited through one.
pub spec fn Postponement.has_true_reason(self, policy: Policy) -> Bool {
  from = max(@review.wanted, policy.start)
  @reason.is_overdue == (@review.wanted < policy.start)
    and @reason.passed_full_day
      == (any day: Date { from <= day < @review.due and not policy.days_off.has(day) })
    and @reason.passed_day_off
      == (any day: Date { from <= day < @review.due and policy.days_off.has(day) })
}
