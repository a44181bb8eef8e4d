// Why every phase ends, with any majority decided. Nothing here is compiled.
//
// A phase may start with the sites in any state, since earlier partitions left them with stale
// polls. After each round of timeouts, call the steadiest site of a connected majority the
// frontrunner. It may be doing nothing yet, unlike a site that's leading, which is standing or
// proposing. A frontrunner stays one for as long as a majority answers it, and for good once it has
// decided. Each round of timeouts, once its messages have run out, rules out more:
//
//   1. A roll call is answered by the caller's whole group, so only the frontrunner can nominate
//      itself.
//   2. Only the frontrunner stands.
//   3. Only the frontrunner proposes, so nobody interrupts it. Its roll call learns every attempt,
//      and nominates it.
//   4. If it stands, it's for a higher attempt than any in its group, and so it's elected.
//   5. If it proposes, the whole group acknowledges that, and so it decides. It stays the
//      frontrunner.
//   6. It's past calling the roll.
//   7. It's past standing, and so it decides.
//   8. The rest of its group call the roll, and are told the outcome.
import ../cluster { Cluster }
import ../messages { Body, Message }
import ../phases { Phase }
import ../safety/conduct { with_response }
import ../site { Site }
import ../tally { Tally }
import ../weights { Weights }
import ./groups { is_as_steady, nobody, only_one_majority, steadiest, tally_of_group }
import ./mail { Mail }
import ./polls {
  Poll, as_contender, bid_in, is_collecting_votes, is_decided, is_leading, is_preferred,
  is_responsive, must_answer, poll_of, takes_initiative,
}

// One for each step of the list above.
pub const most_timeouts = 8

// How many rounds of timeouts a phase has had, and its frontrunner since the last of them.
pub spec data Stage { timeouts: Int = 0, frontrunner: Int = nobody }

// A phase, between two of its events.
pub spec data Scene {
  phase: Phase,
  weights: Weights,
  timeouts: Int,
  frontrunner: Int,
  sites: [Site],
  mail: Mail,
}

pub spec fn between_rounds(cluster: Cluster, phase: Phase, stage: Stage) -> Scene {
  mail = Mail { messages: cluster.in_flight, position: 0, next_site: 0 }
  Scene {
    phase,
    weights: cluster.weights,
    timeouts: stage.timeouts,
    frontrunner: stage.frontrunner,
    sites: cluster.sites,
    mail,
  }
}

// The stage that begins once the sites have timed out, and have become `after`.
pub spec fn Scene.next_stage(self, after: [Site]) -> Stage {
  has_decided = @timeouts > 0 and 0 <= @frontrunner < after.size and is_decided(after[@frontrunner])
  frontrunner = if has_decided {
    @frontrunner
  } else {
    steadiest(@phase, @weights, after, after.size)
  }

  Stage { timeouts: @timeouts + 1, frontrunner }
}

// The same scene, with the network at another point in its round.
pub spec fn Scene.at(self, position: Int, next_site: Int) -> Scene {
  Scene { ..self, mail: Mail { messages: @mail.messages, position, next_site } }
}

// What holds between any two events. The numbers of timeouts below are those in the list above.
pub spec fn Scene.is_on_course(self) -> Bool {
  opaque
  @sites.size == @phase.group_of.size == @weights.site_count()
    and (every id, site in @sites { site.id == id and site.weights == @weights })
    and if @timeouts > 0 {
      (@frontrunner == nobody or @phase.is_running(@frontrunner))
        and (@frontrunner == nobody
          or is_decided(@sites[@frontrunner])
          or @is_frontrunner_steadiest())
        and (every message in @mail.messages { @is_message_on_course(message) })
        and every id in 0..@sites.size {
          if @phase.is_running(id) { @is_site_on_course(id) }
        }
    }
}

pub spec fn Scene.is_frontrunner_steadiest(self) -> Bool {
  every id in 0..@sites.size {
    if @phase.are_together(id, @frontrunner) { is_as_steady(@weights, @sites, @frontrunner, id) }
  }
}

pub spec fn Scene.is_message_on_course(self, message: Message) -> Bool {
  if message.from >= @sites.size { return false }
  sender = @sites[message.from]
  is_from_frontrunner = message.from == @frontrunner
  (if message.body is :present(_, rank) {
    rank.streak == sender.streak
      and (if is_from_frontrunner { @timeouts < 8 and @is_frontrunner_steadiest() })
      and if rank.is_leading {
        (is_from_frontrunner or @timeouts < 3) and (is_leading(sender) or poll_of(sender) is none)
      }
  })
    and if bid_in(message.body) is not none and @timeouts >= 3 {
      is_from_frontrunner
        and @timeouts < 8
        and (is_decided(sender)
          or (poll_of(sender) is some(poll) and poll.question == message.body))
    }
}

pub spec fn Scene.is_site_on_course(self, id: Int) -> Bool {
  0 <= id < @sites.size
    and not is_collecting_votes(@sites[id])
    and @phase.is_in_majority(@weights, id) == @phase.are_together(id, @frontrunner)
    and if poll_of(@sites[id]) is some(poll) {
      poll.answers.weights == @weights
        and poll.answers.answered.size == @sites.size
        and not (poll.question is :proposal(_) and poll.answers.is_majority())
        and is_timely(poll.question, id == @frontrunner, @timeouts)
        and (if poll.favorite is some(favorite) and favorite != as_contender(@sites[id]) {
          favorite.id != id
            and is_preferred(favorite, as_contender(@sites[id]))
            and not @is_surveying(id, poll)
        })
        and (every peer in 0..@sites.size { @is_peer_on_course(id, poll, peer) })
        and if @is_surveying(id, poll) {
          every message in @mail.messages {
            if message.body is :present(joined, _)
                and message.from < @sites.size
                and @phase.are_together(id, message.from) {
              @sites[message.from].joined <= joined
            }
          }
        }
    } else {
      is_frontrunners_peer = @phase.is_in_majority(@weights, id) and id != @frontrunner
      is_decided(@sites[id]) or @timeouts < 3 or (is_frontrunners_peer and @timeouts < 8)
    }
}

// Whether a site may still be asking this question, after so many rounds of timeouts.
pub spec fn is_timely(question: Body, is_frontrunner: Bool, timeouts: Int) -> Bool {
  match question {
    :roll_call => not is_frontrunner or timeouts < 6
    :candidacy(_) => timeouts < if is_frontrunner { 7 } else { 2 }
    else => timeouts < if is_frontrunner { 8 } else { 3 }
  }
}

// Whether nothing from before the phase can stop the whole group from answering this question.
pub spec fn is_fresh(question: Body, timeouts: Int) -> Bool {
  match question {
    :roll_call => true
    :candidacy(_) => timeouts >= 4
    else => timeouts >= 5
  }
}

// Whether this is a frontrunner's roll call that no rival can put out of date.
pub spec fn Scene.is_surveying(self, id: Int, poll: Poll) -> Bool {
  poll.question is :roll_call and id == @frontrunner and @timeouts >= 3
}

pub spec fn Scene.is_peer_on_course(self, id: Int, poll: Poll, peer: Int) -> Bool {
  if not (0 <= peer < @sites.size == poll.answers.answered.size) { return false }
  has_answered = poll.answers.answered[peer]
  if not @phase.are_together(id, peer) { return not has_answered }
  (if is_fresh(poll.question, @timeouts) { @will_hear_from(id, poll, peer) })
    and (if is_fresh(poll.question, @timeouts) and bid_in(poll.question) is some(attempt) {
      @sites[peer].joined <= attempt
    })
    and (if has_answered and @is_surveying(id, poll) {
      @sites[peer].joined <= poll.highest_attempt
    })
    and if has_answered and peer == @frontrunner {
      @timeouts < 8 and (id == @frontrunner or poll.favorite?.id != id)
    }
}

// Whether a peer's answer has been counted, is on its way, or is sure to be sent.
pub spec fn Scene.will_hear_from(self, id: Int, poll: Poll, peer: Int) -> Bool {
  0 <= peer < @sites.size
    and poll.answers.answered.size == @sites.size
    and (poll.answers.answered[peer]
      or @mail.carries_answer(peer, id, poll.question)
      or (@mail.carries(id, peer, poll.question) and must_answer(@sites[peer], poll.question)))
}

// The scene once the next site has received its message, and has become `after`.
pub spec fn Scene.delivered(self, after: Site, response: Message?) -> Scene {
  Mail { messages, position, next_site } = @mail
  mail = Mail { messages: with_response(messages, response), position, next_site: next_site + 1 }
  Scene { ..self, sites: @sites.with_item_at(next_site, after), mail }
}

pub proof fn after_delivery(scene: Scene, after: Site, response: Message?) {
  require scene.is_on_course()
  require 0 <= scene.mail.position < scene.mail.messages.size,
    0 <= scene.mail.next_site < scene.sites.size

  spec to = scene.mail.next_site
  spec message = scene.mail.messages[scene.mail.position]

  require scene.mail.is_due(scene.mail.position, message.from, to),
    scene.phase.are_together(message.from, to)
  require is_responsive(scene.sites[to], message, after, response)
  require if response is some(sent) { sent.from == to }

  claim scene.delivered(after, response).is_on_course()
}

// The network may pass over any message that can't arrive.
pub proof fn after_skipping(scene: Scene, position: Int, next_site: Int) {
  require scene.is_on_course()

  spec later = scene.at(position, next_site)

  require every at, message in scene.mail.messages {
    every to in 0..scene.sites.size {
      if scene.mail.is_due(at, message.from, to) and scene.phase.are_together(message.from, to) {
        later.mail.is_due(at, message.from, to)
      }
    }
  }

  claim later.is_on_course()
}

pub proof fn after_discarding(scene: Scene) {
  spec messages = scene.mail.messages
  spec count = scene.mail.position

  require scene.is_on_course(), 0 <= count <= messages.size, scene.mail.next_site == 0

  claim Scene {
    ..scene,
    mail: Mail { messages: messages[count..], position: 0, next_site: 0 },
  }.is_on_course()
}

// Whether the running sites before `end` have timed out, and their questions are what's in flight.
pub spec fn have_timed_out(before: [Site], cluster: Cluster, phase: Phase, end: Int) -> Bool {
  cluster.sites.size == before.size
    and (every message in cluster.in_flight {
      message.from < end
        and message.from < before.size
        and phase.is_running(message.from)
        and (message.body is :veto
          or (poll_of(cluster.sites[message.from]) is some(poll) and poll.question == message.body))
    })
    and every id, site in cluster.sites {
      if id < end and phase.is_running(id) {
        takes_initiative(before[id], site)
          and if poll_of(site) is some(poll) {
            cluster.in_flight.has(Message { from: site.id, to: :everyone, body: poll.question })
          }
      } else {
        site == before[id]
      }
    }
}

pub proof fn after_timeouts(scene: Scene, after: Cluster) {
  require scene.is_on_course(), scene.mail.messages.size == 0, scene.timeouts >= 0
  require have_timed_out(scene.sites, after, scene.phase, scene.sites.size)
  require after.weights == scene.weights

  spec later = between_rounds(after, scene.phase, scene.next_stage(after.sites))
  claim later.is_on_course()

  if later.frontrunner != nobody {
    only_one_majority(scene.phase, scene.weights, later.frontrunner)
  }

  if scene.timeouts > 0 and scene.frontrunner != nobody {
    polls_are_complete(scene, scene.frontrunner)

    // A frontrunner is only replaced if it's interrupted or its poll was stale, and then it calls
    // the roll.
    prove if is_leading(after.sites[scene.frontrunner]) or scene.timeouts >= 5 {
      later.frontrunner == scene.frontrunner
    }
  }

  prove every id in 0..scene.sites.size {
    if scene.phase.is_running(id) { later.is_site_on_course(id) }
  } by {
    if scene.timeouts > 0 { polls_are_complete(scene, id) }
    prove takes_initiative(scene.sites[id], after.sites[id])
    prove later.phase.is_in_majority(later.weights, id)
      == later.phase.are_together(id, later.frontrunner)
    if poll_of(after.sites[id]) is some(poll) {
      prove poll.answers.weights == later.weights
      prove poll.answers.answered.size == later.sites.size
      prove not poll.answers.is_majority()
      prove is_timely(poll.question, id == later.frontrunner, later.timeouts)
      prove every peer in 0..later.sites.size { later.is_peer_on_course(id, poll, peer) }
    }
  }

  prove every message in after.in_flight { later.is_message_on_course(message) }
}

// With nothing left in flight, a fresh poll has heard from the site's whole group and no others.
pub proof fn polls_are_complete(scene: Scene, id: Int) {
  require scene.is_on_course(), scene.mail.messages.size == 0, scene.timeouts > 0
  require 0 <= id < scene.sites.size, scene.phase.is_running(id)
  claim if poll_of(scene.sites[id]) is some(poll) and is_fresh(poll.question, scene.timeouts) {
    poll.answers.answered.size == scene.sites.size
      and (every peer, has_answered in poll.answers.answered {
        has_answered == scene.phase.are_together(id, peer)
      })
      and poll.answers.is_majority() == scene.phase.is_in_majority(scene.weights, id)
  }

  if poll_of(scene.sites[id]) is some(poll) and is_fresh(poll.question, scene.timeouts) {
    // The last fact follows from the tally being exactly the group.
    tally_of_group(scene.phase, poll.answers, id)
  }
}

// By the last round of timeouts, each running site has decided, or else it can't find a majority.
pub proof fn ends_settled(scene: Scene) {
  require scene.is_on_course(), scene.mail.messages.size == 0
  claim every id, site in scene.sites {
    if scene.timeouts >= most_timeouts and scene.phase.is_running(id) {
      is_decided(site) or (site.role is :calling_roll(roll) and not roll.present.is_majority())
    }
  } by {
    polls_are_complete(scene, id)
  }
}
