// A plain version of the network, written from NOTES.md. It drives the real sites, but shares no
// code with cluster.stet or network.stet, and it keeps a full record of what each site did.
import ../messages { Attempt, Message, Stance }
import ../phases { Phase }
import ../site { Policy, Site, Vote, vote_request }
import ../tally { SiteId }
import ../weights { Weights }

// A site heard a message or timed out.
pub data Event { before: Site, after: Site, sent: Message? }

pub data PlainRound { events: List<Event> = [], lost: Int = 0 }

pub data PlainNetwork { sites: List<Site>, in_flight: List<Message>, arrived: List<Message> = [] }

pub fn PlainNetwork.new(votes: [Vote], weights: Weights, policy: Policy) -> PlainNetwork {
  sites = List.filled_by(votes.size, id => Site(id, weights, votes[id], policy))
  PlainNetwork { sites, in_flight: [vote_request()] }
}

pub fn PlainNetwork.run(edit self, phase: Phase) -> List<PlainRound> {
  for edit site in @sites {
    if phase.group_of[site.id] is none { site = Site { ..site, role: :idle, streak: 0 } }
  }

  var rounds = List<PlainRound>(), has_timed_out = false
  for _ in 0..(phase.max_rounds else 1000) {
    running = @sites.filter(site => phase.group_of[site.id] is not none)
    undecided = running.filter(site => site.state is not :decided(_, _))
    is_over = undecided.all(site => has_timed_out and cannot_find_majority(site))
    if @in_flight.is_empty() and is_over { break }

    has_timed_out = has_timed_out or @in_flight.is_empty()
    round = if @in_flight.is_empty() { @time_out(running) } else { @deliver(phase) }
    @in_flight = round.events.filter_map(event => event.sent)
    rounds.push(round)
  }

  rounds
}

// For each site, its report for this attempt, or none if that hasn't reached the candidate.
pub fn PlainNetwork.reports_to(self, candidate: SiteId, attempt: Attempt) -> List<Stance?> {
  var reports: List<Stance?> = List.filled(@sites.size, none)
  for message in @arrived {
    :report(answered, report) = message.body else continue
    if message.to == :only(candidate) and answered == attempt { reports[message.from] = report }
  }

  reports
}

fn cannot_find_majority(site: Site) -> Bool {
  :calling_roll(roll) = site.role else return false
  var present = 0, absent = 0
  for id, weight in site.weights.by_site.value {
    if roll.present.answered[id] { present += weight } else { absent += weight }
  }

  present <= absent
}

fn PlainNetwork.time_out(edit self, running: [Site]) -> PlainRound {
  var round = PlainRound {}
  for before in running {
    sent = @sites[before.id].time_out()
    round.events.push(Event { before, after: @sites[before.id], sent })
  }

  round
}

fn PlainNetwork.deliver(edit self, phase: Phase) -> PlainRound {
  var round = PlainRound {}
  for message in @in_flight {
    for to in 0..@sites.size {
      if message.to is :only(recipient) and recipient != to { continue }
      match (phase.group_of[message.from], phase.group_of[to]) {
        (some(group), some(other)) if group == other => {
          before = @sites[to]
          sent = @sites[to].receive(message)
          @arrived.push(Message { ..message, to: :only(to) })
          round.events.push(Event { before, after: @sites[to], sent })
        }
        else => round.lost += 1
      }
    }
  }

  round
}
