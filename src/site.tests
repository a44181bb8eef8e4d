fn Site.hear(edit self, from: SiteId, body: Body) -> Body? {
  @receive(Message { from, to: :only(@id), body })?.body
}

fn present(joined: Attempt, streak: Streak = 0, is_leading: Bool = false) -> Body {
  :present(joined, Rank { is_leading, streak })
}

// Site 1 of five, which has voted yes and then timed out.
fn calling_site(weights: [Weight] = [1, 1, 1, 1, 1], policy: Policy = :prefer_abort) -> Site {
  var site = Site(1, Weights(weights), :yes, policy)
  _ = site.hear(coordinator, :vote_request)
  _ = site.time_out()
  site
}

// The same site, standing for attempt 8.
fn candidate(weights: [Weight] = [1, 1, 1, 1, 1], policy: Policy = :prefer_abort) -> Site {
  var site = calling_site(weights, policy)
  for (from, joined) in [(1, 1), (2, 7), (3, 4)] { _ = site.hear(from, present(joined)) }
  _ = site.time_out()
  site
}

test "a stand-in follows the highest attempt, in whatever order it hears, even when outnumbered" {
  (direction, other) =
    each((Direction.commit, Direction.abort), (Direction.abort, Direction.commit))
  highest_from = each(0..5)
  var site = candidate()
  for from in 0..5 {
    stamp = if from == highest_from {
      Stamp { direction, attempt: 7 }
    } else {
      Stamp { direction: other, attempt: 6 }
    }

    expect site.hear(from, :report(8, :tentative(stamp))) is none
  }

  expect site.time_out()?.body == :proposal(Stamp { direction, attempt: 8 })
}

test "a stand-in proposes abort if nobody reports an attempt, and ignores stale or repeated reports" {
  var site = candidate()
  for (from, attempt) in [(1, 8), (2, 8), (2, 8), (3, 7)] {
    expect site.hear(from, :report(attempt, :voted_yes)) is none
  }

  var unelected = copy site
  expect unelected.time_out()?.body == :roll_call
  expect site.hear(4, :report(8, :voted_yes)) is none
  expect site.time_out()?.body == :proposal(Stamp { direction: :abort, attempt: 8 })
}

test "a site doesn't stand without a majority, or if a lower-numbered site answered" {
  var site = calling_site()
  for from in each([1, 2][..], [0, 1, 2][..]) { _ = site.hear(from, present(1)) }
  expect site.time_out()?.body == :roll_call
}

test "a longer streak beats a lower number, and a site that's already leading beats both" {
  var site = calling_site()
  for from in 0..3 { _ = site.hear(from, present(1)) }
  _ = site.time_out()

  // This site's streak is now 1, and site 0's is 0.
  (rival, question) = each(
    (present(1, streak: 1), Body.candidacy(2)),
    (present(1, streak: 2), Body.roll_call),
    (present(1, is_leading: true), Body.roll_call),
  )
  for (from, answer) in [(0, present(1)), (1, present(1, streak: 1)), (2, rival)] {
    _ = site.hear(from, answer)
  }

  expect site.time_out()?.body == question
}

// Whom that site nominates once all five have answered it, one of them with this answer.
fn nominee_among(weights: [Weight], rival: SiteId, answer: Body) -> SiteId? {
  var site = calling_site(weights)
  for from in 0..5 {
    _ = site.hear(from, if from == rival { answer } else { present(1) })
  }

  :calling_roll(roll) = site.role else panic("it stopped calling the roll")
  roll.nominee()
}

test "weight breaks a tie of streaks, and the number only a tie of weights" {
  expect nominee_among([1, 1, 2, 3, 3], 0, present(1)) == 3
  expect nominee_among([1, 1, 2, 3, 3], 2, present(1, streak: 1)) == 2
  expect nominee_among([1, 1, 2, 3, 3], 2, present(1, is_leading: true)) == 2
}

test "no site waits for an observer, whatever its streak, and even while it coordinates" {
  answer = each(present(1), present(1, streak: 9), present(1, is_leading: true))
  expect nominee_among([0, 1, 1, 1, 1], 0, answer) == 1
}

test "an observer keeps calling the roll, though its streak is the longest" {
  var site = calling_site([0, 0, 1, 1, 1])
  for streak in 0..3 {
    _ = site.hear(1, present(1, streak))
    for from in 2..5 { _ = site.hear(from, present(1)) }
    expect site.time_out()?.body == :roll_call and site.streak == streak + 1
  }
}

test "a streak ends with a crash, or with a question that no majority answers" {
  var site = candidate()
  expect site.hear(0, :roll_call) == present(1, streak: 1, is_leading: true)
  if each(true, false) { site.crash() } else { _ = site.time_out() }
  expect site.hear(0, :roll_call) == present(1, streak: 0)
}

test "a site that has backed a candidate ignores rivals and earlier attempts, even after a crash" {
  var site = calling_site()
  expect site.hear(2, :candidacy(3)) == :report(3, :voted_yes)
  site.crash()
  expect site.hear(3, :candidacy(3)) is none
  expect site.hear(0, :proposal(Stamp { direction: :commit, attempt: 1 })) is none
  expect site.state == :undecided(:voted_yes)
}

test "a site that times out before voting aborts, and never votes yes afterward" {
  var site = Site(1, Weights.equal(3), :yes, :prefer_abort)
  expect site.time_out()?.body == :veto
  expect site.hear(coordinator, :vote_request) == :outcome(:abort)
}

test "a backer reports whether it has voted, and not how it would" {
  var site = Site(1, Weights.equal(3), each(Vote.all), :prefer_abort)
  expect site.hear(2, :candidacy(2)) == :report(2, :not_voted)
  expect calling_site().hear(2, :candidacy(2)) == :report(2, :voted_yes)
}

test "a candidate remembers a backer that hadn't voted, but not one from another attempt" {
  attempt = each(7, 8)
  var site = candidate()
  _ = site.hear(3, :report(attempt, :not_voted))
  _ = site.hear(4, :report(8, :voted_yes))
  expect site.role is :standing(election)
    and election.nonvoters.answered == [false, false, false, attempt == 8, false]
}

// What the candidate proposes if this is all that it hears from `odd_one`, and the other four
// report that they voted yes. Sites 0 and 4 are observers.
fn proposal_given(policy: Policy, odd_one: SiteId, answer: Body) -> Direction {
  var site = candidate([0, 1, 1, 1, 0], policy)
  for from in 0..5 {
    expect site.hear(from, if from == odd_one { answer } else { :report(8, :voted_yes) }) is none
  }

  some(:proposal(stamp)) = site.time_out()?.body else panic("it didn't propose")
  stamp.direction
}

test "backed by every site after its yes, a stand-in proposes what it prefers" {
  expect proposal_given(:prefer_commit, 0, :report(8, :voted_yes)) == :commit
  expect proposal_given(:prefer_abort, 0, :report(8, :voted_yes)) == :abort
}

test "one that prefers commit still follows an attempt that it hears of" {
  stamp = Stamp { direction: each(Direction.all), attempt: 7 }
  expect proposal_given(:prefer_commit, each(0..5), :report(8, :tentative(stamp)))
    == stamp.direction
}

test "it proposes abort if any site's report is missing or stale, or comes before that site's vote" {
  answer = each(present(1), Body.report(7, :voted_yes), Body.report(8, :not_voted))
  expect proposal_given(:prefer_commit, each(0..5), answer) == :abort
}

test "it names each backer that hadn't voted once, however often and in whatever order they report" {
  var site = candidate(policy: :prefer_commit)
  for from in [4, 0, 4] { _ = site.hear(from, :report(8, :not_voted)) }
  _ = site.hear(2, :report(7, :not_voted))
  for from in 1..4 { _ = site.hear(from, :report(8, :voted_yes)) }
  expect site.time_out()?.body == :proposal(Stamp { direction: :abort, attempt: 8 })
  expect site.role is :proposing(proposal) and proposal.basis == :missing_votes([0, 4])
}
