// What one site does toward a decision. Nothing here is compiled.
//
// Calling the roll, standing and proposing have the same shape: the site puts a question to
// everyone, and counts their answers. Here that's called a poll.
import ../messages { Body, Message }
import ../site { Site }
import ../tally { Tally }

pub spec data Poll { question: Body, answers: Tally }

pub spec fn poll_of(site: Site) -> Poll? {
  if site.state is :decided(_, _) { return none }
  match site.role {
    :idle | :following(_) | :collecting_votes(_) => none
    :calling_roll(roll) => Poll { question: :roll_call, answers: roll.present }
    :standing(election) => Poll {
      question: :candidacy(election.attempt),
      answers: election.backers,
    }
    :proposing(proposal) => Poll {
      question: :proposal(proposal.stamp),
      answers: proposal.acknowledged,
    }
  }
}

pub spec fn is_decided(site: Site) -> Bool { site.state is :decided(_, _) }

pub spec fn is_collecting_votes(site: Site) -> Bool {
  not is_decided(site) and site.role is :collecting_votes(_)
}

pub spec fn is_answer(question: Body, body: Body) -> Bool {
  match (question, body) {
    (_, :outcome(_)) => true
    (:roll_call, :present(_)) => true
    (:candidacy(attempt), :report(answered, _)) => answered == attempt
    (:proposal(stamp), :acknowledgment(answered)) => answered == stamp.attempt
    else => false
  }
}

// Whether a site has to answer this question if it arrives now.
pub spec fn must_answer(site: Site, question: Body) -> Bool {
  match question {
    :roll_call => true
    :candidacy(attempt) => site.joined < attempt
    :proposal(stamp) => site.joined <= stamp.attempt
    else => false
  }
}

// A site answers what it's asked, and counts the answers to its own poll and nothing else.
pub spec fn is_responsive(before: Site, message: Message, after: Site, response: Message?) -> Bool {
  (if is_decided(before) { after == before })
    and (if is_collecting_votes(after) { is_collecting_votes(before) })
    and (if must_answer(before, message.body) {
      response is some(answer)
        and answer.to == :only(message.from)
        and is_answer(message.body, answer.body)
    })
    and if poll_of(after) is some(poll) and not is_collecting_votes(before) {
      poll_of(before) is some(earlier) and counts(earlier, message, poll)
    }
}

pub spec fn counts(before: Poll, message: Message, after: Poll) -> Bool {
  after.question == before.question
    and if is_answer(before.question, message.body) {
      message.body is not :outcome(_)
        and message.from < before.answers.answered.size
        and after.answers.answered == before.answers.answered.with_item_at(message.from, true)
    } else {
      after.answers == before.answers
    }
}

// A site that times out decides, or else starts a new poll.
pub spec fn takes_initiative(before: Site, after: Site) -> Bool {
  (if is_decided(before) { after == before })
    and (is_decided(after)
      or (poll_of(after) is some(poll)
        and poll.answers.answered.size == after.site_count
        and every has_answered in poll.answers.answered { not has_answered }))
}

// Whether a site that has just timed out has sent out its poll's question, and nothing else.
pub spec fn announces(site: Site, response: Message?) -> Bool {
  if poll_of(site) is some(poll) {
    response == Message { from: site.id, to: :everyone, body: poll.question }
  } else {
    response is none or response?.body is some(:veto)
  }
}
