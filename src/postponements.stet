// Lists the reviews that come later than they would have in the old deck.
import time { Date }
import ./schedules { Review }

pub type Reason = overdue | daily_limit | overdue_and_daily_limit
pub data Postponement { review: Review, reason: Reason }

pub fn list(reviews: [Review], start: Date) -> List<Postponement> {
  claim every review in reviews {
    result.any(listed => listed.review == review) == (review.due > review.wanted)
  }

  claim result.map(listed => listed.review) == reviews.filter(review => review.due > review.wanted)
  claim every listed in result { listed.has_true_reason(start) }

  reviews
    .filter(review => review.due > review.wanted)
    .map(review => Postponement { review, reason: reason_for(review, start) })
}

fn reason_for(review: Review, start: Date) -> Reason {
  if review.wanted >= start { return :daily_limit }
  if review.due == start { :overdue } else { :overdue_and_daily_limit }
}

// The reason names the backlog exactly when the word was wanted before the start, and the daily
// limit exactly when the word missed the first day that it could have had.
pub spec fn Postponement.has_true_reason(self, start: Date) -> Bool {
  (@reason is :overdue | :overdue_and_daily_limit) == (@review.wanted < start)
    and (@reason is :daily_limit | :overdue_and_daily_limit)
      == (@review.due != max(@review.wanted, start))
}
