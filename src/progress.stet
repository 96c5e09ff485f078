// The life of a delivery, which is one subscriber's copy of one post.
import json { Json }
import sql { Row }
import ./outcome { Outcome }
import ./return_effect { Ending }

// An attempt can only start from `waiting`. It's saved as `sending` before the relay is called.
pub type Status =
  | waiting
  | sending
  | accepted
  | bounced    // Its subscriber's mailbox was refused for good, by the relay or in a report.
  | refused    // The relay refused it for good, for any other reason.
  | in_review  // Nobody knows whether its last attempt arrived.
  | confirmed  // A moderator found that it did.
  | dropped    // A moderator chose not to send it again.
  | given_up   // Its last try was deferred too.
  | skipped    // Its subscriber was suspended or had left when its turn came.
  | returned   // A report says that it failed, for a reason other than the mailbox.

pub Status is Json, Row

type Count = Int where it >= 0

// `attempts` counts those that have begun. `due_at` is when the courier next has to look at it.
pub data Progress { status: Status, attempts: Count, deferrals: Count, due_at: Moment? }
pub Progress is Row

pub type Event =
  | start
  | postpone  // Another copy is on its way to the same subscriber.
  | skip
  | end(Outcome)
  | review(Decision)
  | report(Ending)  // A report by mail says that the copy failed.

// What a moderator may do with a delivery in review. One that was refused or given up can be
// resent too.
pub type Decision = confirm | drop | resend
pub Decision is Json

// The gap after the first deferral, the second and so on. They add up to three and a half days.
const gaps: [Duration] = [5m, 10m, 20m, 40m, 80m, 160m, 320m, 640m, 1280m, 2560m]

const postponement = 2s

pub proof fn gaps_grow() {
  claim gaps[0] > 0s
  claim every i in 1..gaps.size { gaps[i] > gaps[i - 1] }
}

// Returns the progress after an event, or none if that event can't happen to it now.
pub fn Progress.after(self, event: Event, now: Moment) -> Progress? {
  // A copy that the relay took is never sent again. It can only come back, and that's final.
  claim if @status is :accepted | :confirmed | :dropped {
    (result is not none) == (event is :report(_))
  }

  claim if @status is :bounced | :returned { result is none }

  // Only a moderator or a report takes a delivery out of review, and they always can.
  claim if @status is :in_review { (result is not none) == (event is :review(_) | :report(_)) }

  // A report only ends a delivery that the relay may have taken, and does so as it says.
  claim if event is :report(ending) and result is some(next) {
    @status is :accepted | :in_review | :confirmed | :dropped
      and next.status == (if ending is :bounced { Status.bounced } else { :returned })
  }

  // A refused delivery stays so until a moderator resends it, which they always can.
  claim if @status is :refused { (result is not none) == (event is :review(:resend)) }

  // An attempt starts only from `waiting`, and is counted.
  claim if result is some(next) and next.status is :sending {
    @status is :waiting and event is :start and next.attempts == @attempts + 1
  }

  // Once an attempt has started, only its deferral or a moderator's resend leads to another.
  claim if result is some(next) and next.status is :waiting and @status is not :waiting {
    (@status is :sending and event is :end(:deferred))
      or (@status is :in_review | :given_up | :refused and event is :review(:resend))
  }

  // Every attempt can be started and ended, and an unknown outcome goes to review.
  claim if @status is :waiting and event is :start {
    result is some(next) and next.status is :sending
  }

  claim if @status is :sending and event is :end(outcome) {
    result is some(next)
      and (next.status is :accepted) == (outcome is :accepted)
      and (next.status is :bounced) == (outcome is :bounced)
      and (next.status is :refused) == (outcome is :refused)
      and (next.status is :in_review) == (outcome is :unknown)
  }

  // Each of the first ten deferrals is tried again after the next gap, and the eleventh isn't.
  claim if @status is :sending and event is :end(:deferred) and result is some(next) {
    next.deferrals == @deferrals + 1
      and (if next.deferrals <= 10 {
        next.status is :waiting and next.due_at == some(now + gaps[@deferrals])
      } else {
        next.status is :given_up
      })
  }

  // Only a moderator's resend gives a delivery its tries back.
  claim if result is some(next) and event is not :review(:resend) { next.deferrals >= @deferrals }
  claim if result is some(next) and event is :review(:resend) { next.deferrals == 0 }

  // A delivery is only skipped if the courier says so, and one that's postponed still waits its
  // turn.
  claim if result is some(next) { (next.status is :skipped) == (event is :skip) }
  claim if @status is :waiting and event is :postpone {
    result is some(next) and next.status is :waiting
  }

  // Only the relay's own answer makes a delivery accepted or refused, and only a report makes it
  // returned. Either can make it bounced.
  claim if result is some(next) and next.status is :accepted | :refused { event is :end(_) }
  claim if result is some(next) and next.status is :returned { event is :report(:returned) }
  claim if result is some(next) and next.status is :bounced {
    event is :end(:bounced) | :report(:bounced)
  }

  // A review ends as the moderator decided.
  claim if event is :review(decision) and result is some(next) {
    (next.status is :confirmed) == (decision is :confirm)
      and (next.status is :dropped) == (decision is :drop)
      and (next.status is :waiting) == (decision is :resend)
  }

  // The courier never loses sight of a delivery that it hasn't finished with.
  claim if result is some(next) and next.status is :waiting | :sending {
    next.due_at is not none or (@status is :waiting and @due_at is none)
  }

  match (@status, event) {
    // It stays due, so that it's found again if the server dies during the attempt.
    (:waiting, :start) => Progress { ..self, status: :sending, attempts: @attempts + 1 }
    (:waiting, :postpone) => Progress { ..self, due_at: now + postponement }
    (:waiting, :skip) => @ended_as(:skipped)
    (:sending, :end(:accepted)) => @ended_as(:accepted)
    (:sending, :end(:bounced)) => @ended_as(:bounced)
    (:sending, :end(:refused)) => @ended_as(:refused)
    (:sending, :end(:unknown)) => @ended_as(:in_review)
    (:sending, :end(:deferred)) => @deferred(now)
    (:in_review, :review(:confirm)) => @ended_as(:confirmed)
    (:in_review, :review(:drop)) => @ended_as(:dropped)
    (:in_review | :given_up | :refused, :review(:resend)) => {
      Progress { ..self, status: :waiting, deferrals: 0, due_at: now }
    }
    (:accepted | :in_review | :confirmed | :dropped, :report(:bounced)) => @ended_as(:bounced)
    (:accepted | :in_review | :confirmed | :dropped, :report(:returned)) => @ended_as(:returned)
    else => none
  }
}

fn Progress.ended_as(self, status: Status) -> Progress { Progress { ..self, status, due_at: none } }

fn Progress.deferred(self, now: Moment) -> Progress {
  counted = Progress { ..self, deferrals: @deferrals + 1 }
  gap = gaps.get(@deferrals) else return counted.ended_as(:given_up)
  Progress { ..counted, status: :waiting, due_at: now + gap }
}
