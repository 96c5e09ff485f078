const now = Moment.epoch()
const fresh = Progress { status: :waiting, attempts: 0, deferrals: 0, due_at: now }

fn Progress.tried(self, outcome: Outcome) -> Progress {
  (@after(:start, now)?.after(:end(outcome), now)) else panic("it isn't waiting")
}

test "a copy that's always deferred gets eleven tries, with gaps that double" {
  var progress = fresh, gap = 5m
  for _ in 0..10 {
    progress = progress.tried(:deferred)
    expect progress.status is :waiting and progress.due_at == some(now + gap)
    gap = gap * 2
  }

  expect progress.tried(:deferred)
    == Progress { status: :given_up, attempts: 11, deferrals: 11, due_at: none }
}

test "a refused copy has no next try, and a resend gives it all of its tries back" {
  refused = fresh.tried(:deferred).tried(:refused)
  expect refused == Progress { status: :refused, attempts: 2, deferrals: 1, due_at: none }
  expect refused.after(:review(:resend), now) == some(Progress { ..fresh, attempts: 2 })
  expect refused.after(each(:start, :review(:confirm), :review(:drop)), now) is none
}

test "only a resend repeats an attempt that may have arrived" (events: List<Event>) {
  var progress = fresh, may_have_arrived = false
  for event in events {
    progress = progress.after(event, now) else continue
    if event is :start {
      expect not may_have_arrived
      may_have_arrived = true
    }

    if event is :end(:deferred) | :review(:resend) { may_have_arrived = false }
    expect (progress.due_at is not none) == (progress.status is :waiting | :sending)
  }
}
