// The simulated network. It runs in rounds: either every message in flight arrives or is lost, or,
// if there are none, every running site times out. So timers are slower than messages.
import ./cluster { Cluster }
import ./messages { Message }
import ./phases { Phase }
import ./progress/course { Stage, between_rounds, have_timed_out, most_timeouts }
import ./progress/polls { lifetime }
import ./rounds { Act, Round, is_true_history }
import ./site { Site, attempt_after, streak_after }
import ./tally { SiteId }

// No phase lasts longer than this. README.md promises the number, so it's written out, and the
// claim says where it comes from.
pub const most_rounds = 37

claim most_rounds == last_round(most_timeouts)

// The round by which the messages run out. Those from before the phase last up to five rounds, and
// a round of timeouts sends some that last three more.
spec fn last_round(timeouts: Int) -> Int { 5 + 4 * timeouts }

pub fn run_phase(edit cluster: Cluster, phase: Phase) -> List<Round> {
  require phase.group_of.size == cluster.sites.size

  // Every phase ends, however many sites there are and whatever came before it.
  claim terminates
  claim result.size <= most_rounds
  claim if phase.max_rounds is some(limit) { result.size <= limit }

  // Nor does it end by a panic, unless an attempt number, a streak or a count of losses overflows.
  claim never panics except [attempt_after, streak_after, Round.count_loss]

  // Unless the phase is cut short, every site in a connected majority decides.
  claim result.size == phase.max_rounds or every id, site in cluster.sites {
    if phase.is_in_majority(cluster.weights, id) { site.state is :decided(_, _) }
  }

  // A message never crosses a partition.
  claim before Cluster.deliver(current, position, to) {
    position < current.in_flight.size and phase.are_together(current.in_flight[position].from, to)
  }

  // A site that's down does nothing, and forgets only what it was counting. No other site crashes.
  claim before Cluster.time_out(_, id) { phase.is_running(id) }
  claim before Cluster.crash(_, id) { not phase.is_running(id) }
  claim cluster.sites.size == phase.group_of.size and every id, before in old cluster.sites {
    phase.is_running(id) or cluster.sites[id] == Site { ..before, role: :idle, streak: 0 }
  }

  // The rounds show each site entering its new state, and no decision that wasn't made.
  claim is_true_history(result, old cluster.sites, cluster.sites)

  for id, group in phase.group_of {
    invariant cluster.sites.size == phase.group_of.size
    invariant every other, before in old cluster.sites {
      cluster.sites[other]
        == if other < id and not phase.is_running(other) {
          Site { ..before, role: :idle, streak: 0 }
        } else {
          before
        }
    }

    if group is none { cluster.crash(id) }
  }

  var rounds = List<Round>(), has_timed_out = false
  spec start = cluster.sites
  spec var stage = Stage {}
  while rounds.size != phase.max_rounds {
    invariant phase.spares_down_sites(start, cluster.sites)
    invariant is_true_history(rounds, start, cluster.sites)
    invariant 0 <= stage.timeouts <= most_timeouts and has_timed_out == (stage.timeouts > 0)
    invariant rounds.size <= last_round(stage.timeouts) and every message in cluster.in_flight {
      rounds.size + lifetime(message.body) <= last_round(stage.timeouts)
    }

    invariant if phase.max_rounds is some(limit) { rounds.size <= limit }
    invariant between_rounds(cluster, phase, stage).is_on_course()
    decreases most_rounds - rounds.size

    spec scene = between_rounds(cluster, phase, stage)
    if not cluster.in_flight.is_empty() {
      rounds.push(deliver_all(edit cluster, phase, proof_only(stage)))
    } else if is_settled(cluster, phase, has_timed_out) {
      prove every id, site in cluster.sites {
        if phase.is_in_majority(cluster.weights, id) { site.state is :decided(_, _) }
      } by {
        if has_timed_out { course.polls_are_complete(scene, id) }
      }

      break
    } else {
      prove stage.timeouts < most_timeouts by { course.ends_settled(scene) }
      rounds.push(time_out_all(edit cluster, phase))
      has_timed_out = true
      proof course.after_timeouts(scene, cluster)
      spec stage = scene.next_stage(cluster.sites)
    }
  }

  rounds
}

// Whether every running site has decided or is blocked. A roll call from before this phase's first
// timeout doesn't show that a site is blocked, since it was taken under another partition.
fn is_settled(cluster: Cluster, phase: Phase, has_timed_out: Bool) -> Bool {
  cluster.sites.all(site => {
    lacks_majority = site.role is :calling_roll(roll) and not roll.present.is_majority()
    not phase.is_up(site.id) or site.decision() is not none or (has_timed_out and lacks_majority)
  })
}

fn deliver_all(edit cluster: Cluster, phase: Phase, stage: ProofOnly<Stage>) -> Round {
  proved require phase.group_of.size == cluster.sites.size
  proved require between_rounds(cluster, phase, stage).is_on_course()
  claim between_rounds(cluster, phase, stage).is_on_course()
  claim phase.spares_down_sites(old cluster.sites, cluster.sites)
  claim is_true_history([result], old cluster.sites, cluster.sites)

  // A lost message stays lost: all that's left in flight was sent in this round.
  claim are_new(cluster.in_flight, 0, old cluster.in_flight)

  var round = Round {}

  // Responses join the end of the list, and wait for the next round.
  count = cluster.in_flight.size
  for position in 0..count {
    // The progress argument holds partway through a round too.
    invariant between_rounds(cluster, phase, stage).at(position, 0).is_on_course()
    invariant is_true_history([round], old cluster.sites, cluster.sites)
    invariant phase.spares_down_sites(old cluster.sites, cluster.sites)
    invariant (old cluster.in_flight).is_prefix_of(cluster.in_flight),
      are_new(cluster.in_flight, count, old cluster.in_flight)

    message = cluster.in_flight[position]
    (first, end) = if message.to is :only(id) { (id, id + 1) } else { (0, cluster.sites.size) }
    proof course.after_skipping(
      between_rounds(cluster, phase, stage).at(position, 0),
      position,
      first,
    )
    for to in first..end {
      // And it holds between one recipient of a message and the next.
      invariant between_rounds(cluster, phase, stage).at(position, to).is_on_course()
      invariant is_true_history([round], old cluster.sites, cluster.sites)

      spec scene = between_rounds(cluster, phase, stage).at(position, to)
      if phase.connects(message.from, to) {
        had_decided = cluster.sites[to].decision() is not none
        sent = cluster.deliver(position, to)
        round.record(cluster.sites[to], had_decided, sent)
        proof course.after_delivery(scene, cluster.sites[to], sent)
      } else {
        round.count_loss()
        proof course.after_skipping(scene, position, to + 1)
      }
    }

    spec scene = between_rounds(cluster, phase, stage).at(position, end)
    proof course.after_skipping(scene, position + 1, 0)
  }

  proof course.after_discarding(between_rounds(cluster, phase, stage).at(count, 0))
  cluster.discard_oldest(count)
  round
}

// Whether each message from `first` on was sent in this round, in response to one of `causes`.
spec fn are_new(messages: [Message], first: Size, causes: [Message]) -> Bool {
  every at in first..messages.size {
    (any Cluster.deliver returned response { response == messages[at] })
      and any cause in causes { lifetime(messages[at].body) < lifetime(cause.body) }
  }
}

fn time_out_all(edit cluster: Cluster, phase: Phase) -> Round {
  // No site times out while any message is in flight.
  proved require phase.group_of.size == cluster.sites.size, cluster.in_flight.is_empty()
  claim have_timed_out(old cluster.sites, cluster, phase, cluster.sites.size)
  claim is_true_history([result], old cluster.sites, cluster.sites)

  var round = Round {}
  for id in 0..cluster.sites.size {
    invariant have_timed_out(old cluster.sites, cluster, phase, id)
    invariant is_true_history([round], old cluster.sites, cluster.sites)

    if not phase.is_up(id) { continue }
    had_decided = cluster.sites[id].decision() is not none
    spec earlier = round
    spec previous = cluster.sites[id].state
    sent = cluster.time_out(id)
    round.record(cluster.sites[id], had_decided, sent)

    // These two steps split up the invariant about the record, which is otherwise slow to prove.
    // The round shows this site entering any new state, and what it shows of the others is
    // unchanged.
    prove cluster.sites[id].state == previous or round.shows_entering(id, cluster.sites[id].state)
    prove every other: SiteId {
      every act: Act {
        other == id or round.shows(other, act) == earlier.shows(other, act)
      }
    }
  }

  round
}
