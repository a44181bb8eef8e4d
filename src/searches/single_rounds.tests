// Holds the rounds of drawn runs to the network's rules.
import ../cluster { Cluster }
import ../network { run_phase }
import ../phases { Phase }
import ../rounds { Round }
import ../site { Site }
import ../support/clusters { phase }
import ../support/drawn { Drawer }
import ../support/plain { PlainNetwork }
import ../tally { SiteId }

test "the network agrees with a plain version" (seed: u32) {
  run = Drawer(seed).run()
  var cluster = run.start()
  var plain = PlainNetwork(run.votes, run.weights(), run.policy)
  for each_phase in run.phases {
    losses = run_phase(edit cluster, each_phase).map(round => Int(round.lost))
    expect losses == plain.run(each_phase).map(round => round.lost)
    expect cluster.sites == plain.sites and cluster.in_flight == plain.in_flight
  }
}

test "a message never crosses a partition" (seed: u32) {
  for watched in watch_rounds(seed) {
    WatchedRound { before, group_of, round, after } = watched
    if before.in_flight.is_empty() { continue }
    var cut_off = 0
    for id, group in group_of {
      senders = senders_to(before, id)
      near = senders.filter(from => group is not none and group_of[from] == group)
      cut_off += senders.size - near.size

      // A site that no message can reach stays as it was, and none answers or obeys a far site.
      if near.is_empty() and group is not none { expect after.sites[id] == before.sites[id] }
      for response in after.in_flight.filter(message => message.from == id) {
        expect not near.is_empty()
        if response.to is :only(to) { expect near.has(to) }
      }

      if before.sites[id].decision() is none
          and after.sites[id].state is :decided(_, :told_by(from)) {
        expect near.has(from)
      }
    }

    expect round.lost == cut_off
  }
}

test "a lost message stays lost, even if the partition heals at once" (seed: u32) {
  for watched in watch_rounds(seed) {
    expect not watched.before.in_flight.any(message => watched.after.in_flight.has(message))

    // Once a round has lost everything, sites that are reconnected have nothing to hear.
    var cluster = copy watched.after
    site_count = cluster.sites.size
    _ = run_phase(edit cluster, phase(".".repeat(site_count), 1))
    expect cluster.in_flight.is_empty()
    for round in run_phase(edit cluster, phase("a".repeat(site_count), 1)) {
      expect round.acts.all((act, _) => act is :called_roll | :decided(:abort, :timed_out))
    }
  }
}

test "a site that's down does nothing, and forgets only what it was counting" (seed: u32) {
  for watched in watch_rounds(seed) {
    for id, group in watched.group_of {
      if group is not none { continue }
      expect watched.after.sites[id] == Site { ..watched.before.sites[id], role: :idle, streak: 0 }
      expect watched.after.in_flight.all(message => message.from != id)
      expect watched.round.acts.all((_, ids) => not ids.has(id))
    }
  }
}

data WatchedRound { before: Cluster, group_of: List<Size?>, round: Round, after: Cluster }

// Draws a run, and plays it one round at a time.
fn watch_rounds(seed: u32) -> List<WatchedRound> {
  run = Drawer(seed).run()
  var cluster = run.start(), watched = List<WatchedRound>()
  for each_phase in run.phases {
    group_of = each_phase.group_of
    for _ in 0..(each_phase.max_rounds else 12) {
      before = copy cluster
      rounds = run_phase(edit cluster, Phase { group_of, max_rounds: 1 })
      watched.push(WatchedRound {
        before,
        group_of,
        round: rounds.first() else Round {},
        after: cluster,
      })
    }
  }

  watched
}

// The senders of the messages in flight for a site.
fn senders_to(cluster: Cluster, id: SiteId) -> List<SiteId> {
  cluster.in_flight.filter(message => message.is_for(id)).map(message => message.from)
}
