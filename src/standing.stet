// A subscriber's bounce score, and whether they get mail.
import json { Json }
import sql { Row }
import ./outcome { Outcome }

// The bounce score at which a subscriber is suspended.
pub type Threshold = Int where it >= 1
pub type Score = Int where it >= 0

pub type Status = active | suspended | unsubscribed
pub Status is Json, Row

pub data Standing { status: Status = :active, bounce_score: Score = 0 }
pub Standing is Row

// Suspends a subscriber whose score has reached the threshold. An active one may be past it
// already, if the operator has lowered it.
pub fn Standing.held_to(self, threshold: Threshold) -> Standing {
  claim result.bounce_score == @bounce_score
  claim (result.status is :active) == (@status is :active and @bounce_score < threshold)

  if @status is :active and @bounce_score >= threshold {
    return Standing { ..self, status: :suspended }
  }

  self
}

// Returns their standing once an attempt to send them a copy has ended.
pub fn Standing.after(self, outcome: Outcome, threshold: Threshold) -> Standing {
  // A bounce adds one, and nothing else changes the score.
  claim result.bounce_score == @bounce_score + (if outcome is :bounced { 1 } else { 0 })

  // An active subscriber is suspended exactly when their score has reached the threshold.
  claim if @status is :active {
    result.status == (if result.bounce_score >= threshold { Status.suspended } else { :active })
  }

  // Someone who has been suspended, or has left, isn't put back on the list by a late answer.
  claim if @status is not :active { result.status == @status }

  // A deferral, a refused post or a broken relay never costs anyone their place.
  claim if outcome is not :bounced and @bounce_score < threshold { result == self }

  match outcome {
    :bounced => @after_bounce(threshold)
    :accepted | :deferred | :refused | :unknown => @held_to(threshold)
  }
}

// Returns their standing once a copy has bounced, whether the relay said so or a report did.
pub fn Standing.after_bounce(self, threshold: Threshold) -> Standing {
  Standing { ..self, bounce_score: @bounce_score + 1 }.held_to(threshold)
}
