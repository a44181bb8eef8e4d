// What one site does toward a decision. Nothing here is compiled.
//
// Calling the roll, standing and proposing have the same shape: the site puts a question to
// everyone, and counts their answers. Here that's called a poll.
import ../messages { Attempt, Body, Message, Rank }
import ../site { Contender, Site }
import ../tally { Tally }
import ../weights { Weights }

// Only a roll call has a `highest_attempt` and a `favorite`.
pub spec data Poll {
  question: Body,
  answers: Tally,
  highest_attempt: Int = 0,
  favorite: Contender? = none,
}

pub spec fn poll_of(site: Site) -> Poll? {
  if site.state is :decided(_, _) { return none }
  match site.role {
    :idle | :following(_) | :collecting_votes(_) => none
    :calling_roll(roll) => Poll {
      question: :roll_call,
      answers: roll.present,
      highest_attempt: roll.highest_attempt,
      favorite: roll.favorite,
    }
    :standing(election) => Poll {
      question: :candidacy(election.attempt),
      answers: election.backers,
    }
    :proposing(proposal) => Poll {
      question: :proposal(proposal.stamp),
      answers: proposal.acknowledged,
    }
  }
}

pub spec fn is_decided(site: Site) -> Bool { site.state is :decided(_, _) }

pub spec fn is_collecting_votes(site: Site) -> Bool {
  not is_decided(site) and site.role is :collecting_votes(_)
}

pub spec fn is_leading(site: Site) -> Bool {
  poll_of(site) is some(poll) and poll.question is not :roll_call
}

pub spec fn as_contender(site: Site) -> Contender {
  Contender {
    id: site.id,
    weight: site.weights.at(site.id),
    rank: Rank { is_leading: is_leading(site), streak: site.streak },
  }
}

// Whether a roll call would rather nominate `a` than `b`.
pub spec fn is_preferred(a: Contender, b: Contender) -> Bool {
  if (a.weight > 0) != (b.weight > 0) { return a.weight > 0 }
  wins_tie = a.weight > b.weight or (a.weight == b.weight and a.id < b.id)
  (a.rank.is_leading and not b.rank.is_leading)
    or (a.rank.is_leading == b.rank.is_leading
      and (a.rank.streak > b.rank.streak or (a.rank.streak == b.rank.streak and wins_tie)))
}

pub spec fn is_answer(question: Body, body: Body) -> Bool {
  match (question, body) {
    (_, :outcome(_)) => true
    (:roll_call, :present(_, _)) => true
    (:candidacy(attempt), :report(answered, _)) => answered == attempt
    (:proposal(stamp), :acknowledgment(answered)) => answered == stamp.attempt
    else => false
  }
}

// Whether a site has to answer this question if it arrives now.
pub spec fn must_answer(site: Site, question: Body) -> Bool {
  match question {
    :roll_call => true
    :candidacy(attempt) => site.joined < attempt
    :proposal(stamp) => site.joined <= stamp.attempt
    else => false
  }
}

// A candidacy or a proposal is a bid to lead an attempt. Only a bid can interrupt another site's
// poll.
pub spec fn bid_in(body: Body) -> Attempt? {
  match body {
    :candidacy(attempt) => attempt
    :proposal(stamp) => stamp.attempt
    else => none
  }
}

// The most rounds that this message and the responses to it can last.
pub spec fn lifetime(body: Body) -> Int {
  match body {
    :vote_request => 5
    :yes_vote => 4
    :proposal(_) => 3
    :roll_call | :candidacy(_) | :acknowledgment(_) => 2
    :veto | :present(_, _) | :report(_, _) | :outcome(_) => 1
  }
}

// All that progress needs of a site that receives a message.
pub spec fn is_responsive(before: Site, message: Message, after: Site, response: Message?) -> Bool {
  after.id == before.id
    and after.weights == before.weights
    and after.streak == before.streak
    and (if is_decided(before) { after == before })
    and (if is_collecting_votes(after) { is_collecting_votes(before) })
    and (after.joined == before.joined
      or (must_answer(before, message.body) and bid_in(message.body) == after.joined))
    and is_fit_response(before, message, response)
    and (is_collecting_votes(before) or keeps_polling(before, message, after))
}

pub spec fn is_fit_response(site: Site, message: Message, response: Message?) -> Bool {
  sent = response else return not must_answer(site, message.body)
  lifetime(sent.body) < lifetime(message.body)
    and (if must_answer(site, message.body) {
      sent.to == :only(message.from) and is_answer(message.body, sent.body)
    })
    and (if sent.body is :present(joined, rank) {
      joined == site.joined and rank == as_contender(site).rank and not is_decided(site)
    })
    and (bid_in(sent.body) is none or is_collecting_votes(site))
}

// A site goes on with its poll until it decides or hears a rival's bid, and no message starts one.
pub spec fn keeps_polling(before: Site, message: Message, after: Site) -> Bool {
  earlier = poll_of(before) else return poll_of(after) is none
  if poll_of(after) is some(poll) {
    counts(before.weights, earlier, message, poll)
  } else {
    is_decided(after) or (bid_in(message.body) is not none and message.from != before.id)
  }
}

// A poll counts each answer and nothing else. A proposal that gets a majority is over.
pub spec fn counts(weights: Weights, before: Poll, message: Message, after: Poll) -> Bool {
  if not is_answer(before.question, message.body) { return after == before }
  after.question == before.question
    and after.answers.weights == before.answers.weights
    and message.body is not :outcome(_)
    and message.from < before.answers.answered.size
    and after.answers.answered == before.answers.answered.with_item_at(message.from, true)
    and (if message.body is :present(joined, rank) and before.favorite is some(favorite) {
      newcomer = Contender { id: message.from, weight: weights.at(message.from), rank }

      after.highest_attempt == max(before.highest_attempt, joined)
        and after.favorite == if is_preferred(newcomer, favorite) { newcomer } else { favorite }
    })
    and not (after.question is :proposal(_) and after.answers.is_majority())
}

// A site that times out decides, or else starts its next poll.
pub spec fn takes_initiative(before: Site, after: Site) -> Bool {
  if is_decided(before) { return after == before }
  if after.id != before.id or after.weights != before.weights or after.joined != before.joined {
    return false
  }

  poll = poll_of(after) else return is_decided(after) and after.streak == before.streak
  after.streak == next_streak(before)
    and (if poll.question is :roll_call { poll.favorite == as_contender(after) })
    and poll.answers.weights == after.weights
    and (every has_answered in poll.answers.answered { not has_answered })
    and is_next_question(before.id, poll_of(before), poll.question)
}

pub spec fn next_streak(site: Site) -> Int {
  poll = poll_of(site) else return site.streak
  if poll.answers.is_majority() { site.streak + 1 } else { 0 }
}

pub spec fn is_next_question(id: Int, previous: Poll?, question: Body) -> Bool {
  poll = previous else return question is :roll_call
  match poll.question {
    :roll_call if poll.answers.is_majority() and poll.favorite?.id == id =>
      question is :candidacy(attempt) and attempt > poll.highest_attempt
    :candidacy(attempt) if poll.answers.is_majority() =>
      question is :proposal(stamp) and stamp.attempt == attempt
    else => question is :roll_call
  }
}

// Whether a site that has just timed out has sent out its poll's question, and nothing else.
pub spec fn announces(site: Site, response: Message?) -> Bool {
  if poll_of(site) is some(poll) {
    response == Message { from: site.id, to: :everyone, body: poll.question }
  } else {
    response is none or response?.body is some(:veto)
  }
}
