// Why a majority that stays connected decides. Nothing here is compiled.
//
// Once the sites have timed out in a phase, every roll call was made under that phase's partition.
// So when the messages run out, each has been answered by the caller's whole group.
import ../cluster { Cluster }
import ../messages { Message }
import ../network { Phase }
import ../safety/conduct { with_response }
import ../site { Site }
import ./mail { Mail }
import ./polls {
  Poll, is_collecting_votes, is_decided, is_responsive, must_answer, poll_of, takes_initiative,
}

// A phase, between two of its events. `timeouts` counts its rounds of timeouts so far.
pub spec data Scene { phase: Phase, timeouts: Int, sites: [Site], mail: Mail }

pub spec fn between_rounds(cluster: Cluster, phase: Phase, timeouts: Int) -> Scene {
  mail = Mail { messages: cluster.in_flight, position: 0, next_site: 0 }
  Scene { phase, timeouts, sites: cluster.sites, mail }
}

// The same scene, with the network at another point in its round.
pub spec fn Scene.at(self, position: Int, next_site: Int) -> Scene {
  Scene { ..self, mail: Mail { messages: @mail.messages, position, next_site } }
}

pub spec fn Scene.is_on_course(self) -> Bool {
  opaque
  @sites.size == @phase.group_of.size
    and if @timeouts > 0 {
      every id in 0..@sites.size {
        if @phase.is_running(id) { @is_site_on_course(id) }
      }
    }
}

pub spec fn Scene.is_site_on_course(self, id: Int) -> Bool {
  0 <= id < @sites.size
    and not is_collecting_votes(@sites[id])
    and if poll_of(@sites[id]) is some(poll) and poll.question is :roll_call {
      every peer in 0..@sites.size {
        if @phase.are_together(id, peer) { @will_hear_from(id, poll, peer) }
      }
    }
}

// Whether a peer's answer has been counted, is on its way, or is sure to be sent.
pub spec fn Scene.will_hear_from(self, id: Int, poll: Poll, peer: Int) -> Bool {
  0 <= peer < @sites.size
    and poll.answers.answered.size == @sites.size
    and (poll.answers.answered[peer]
      or @mail.carries_answer(peer, id, poll.question)
      or (@mail.carries(id, peer, poll.question) and must_answer(@sites[peer], poll.question)))
}

// The scene once the next site has received its message, and has become `after`.
pub spec fn Scene.delivered(self, after: Site, response: Message?) -> Scene {
  Mail { messages, position, next_site } = @mail
  mail = Mail { messages: with_response(messages, response), position, next_site: next_site + 1 }
  Scene { ..self, sites: @sites.with_item_at(next_site, after), mail }
}

pub proof fn after_delivery(scene: Scene, after: Site, response: Message?) {
  require scene.is_on_course()
  require 0 <= scene.mail.position < scene.mail.messages.size,
    0 <= scene.mail.next_site < scene.sites.size

  spec to = scene.mail.next_site
  spec message = scene.mail.messages[scene.mail.position]

  require scene.mail.is_due(scene.mail.position, message.from, to),
    scene.phase.are_together(message.from, to)
  require is_responsive(scene.sites[to], message, after, response)
  require if response is some(sent) { sent.from == to }

  claim scene.delivered(after, response).is_on_course()
}

// The network may pass over any message that can't arrive.
pub proof fn after_skipping(scene: Scene, position: Int, next_site: Int) {
  require scene.is_on_course()

  spec later = scene.at(position, next_site)

  require every at, message in scene.mail.messages {
    every to in 0..scene.sites.size {
      if scene.mail.is_due(at, message.from, to) and scene.phase.are_together(message.from, to) {
        later.mail.is_due(at, message.from, to)
      }
    }
  }

  claim later.is_on_course()
}

pub proof fn after_discarding(scene: Scene) {
  spec messages = scene.mail.messages
  spec count = scene.mail.position

  require scene.is_on_course(), 0 <= count <= messages.size, scene.mail.next_site == 0

  claim Scene {
    ..scene,
    mail: Mail { messages: messages[count..], position: 0, next_site: 0 },
  }.is_on_course()

  prove every at in count..messages.size { messages[count..][at - count] == messages[at] }
}

// Whether the running sites before `end` have timed out, and their questions are in flight.
pub spec fn have_timed_out(before: [Site], cluster: Cluster, phase: Phase, end: Int) -> Bool {
  cluster.sites.size == before.size and every id, site in cluster.sites {
    if id < end and phase.is_running(id) {
      takes_initiative(before[id], site)
        and if poll_of(site) is some(poll) {
          cluster.in_flight.has(Message { from: site.id, to: :everyone, body: poll.question })
        }
    } else {
      site == before[id]
    }
  }
}

pub proof fn after_timeouts(scene: Scene, after: Cluster) {
  require scene.is_on_course(), scene.mail.messages.size == 0
  require have_timed_out(scene.sites, after, scene.phase, scene.sites.size)
  claim between_rounds(after, scene.phase, scene.timeouts + 1).is_on_course()
}

// With nothing left in flight, a site that's calling the roll in a majority has heard from one.
pub proof fn roll_calls_find_majorities(scene: Scene, id: Int) {
  require scene.is_on_course(), scene.mail.messages.size == 0, scene.timeouts > 0
  require 0 <= id < scene.sites.size, scene.phase.is_in_majority(id)
  claim if poll_of(scene.sites[id]) is some(poll) and poll.question is :roll_call {
    poll.answers.is_majority()
  }

  if poll_of(scene.sites[id]) is some(poll) and poll.question is :roll_call {
    counts_whole_group(poll.answers.answered, scene.phase.group_of, scene.phase.group_of[id])
  }
}

proof fn counts_whole_group(answered: [Bool], group_of: [Size?], group: Size?) {
  require answered.size == group_of.size
  require every peer, other in group_of {
    if other == group { answered[peer] }
  }

  claim answered.count(has_answered => has_answered) >= group_of.count(other => other == group)
}
