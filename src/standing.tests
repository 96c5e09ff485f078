test "the score counts the bounces, and suspends at the threshold" (outcomes: List<Outcome>) {
  threshold = each(1..=4)
  var standing = Standing {}
  for outcome in outcomes { standing = standing.after(outcome, threshold) }

  bounces = outcomes.count(outcome => outcome is :bounced)
  expect standing.bounce_score == bounces
  expect (standing.status is :suspended) == (bounces >= threshold)
}

test "a lowered threshold suspends only those who have reached it" {
  expect Standing { bounce_score: 3 }.held_to(2) == Standing { status: :suspended, bounce_score: 3 }
  expect Standing { bounce_score: 1 }.held_to(2) == Standing { bounce_score: 1 }
}

test "someone who left while a copy was on its way stays unsubscribed" {
  expect Standing { status: :unsubscribed }.after(:bounced, 1).status is :unsubscribed
}
