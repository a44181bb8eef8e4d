// The record of what the sites did in each round, and what it takes for that record to be true.
import ./messages { Attempt, Direction, Message, Stamp }
import ./site { Basis, Grounds, Site, State }
import ./tally { SiteId }

// Something that a site did.
pub type Act =
  | voted_yes
  | called_roll
  | answered_roll
  | stood(Attempt)
  | backed(candidate: SiteId, Attempt, reported: Stamp?)
  | proposed(Stamp, Basis)
  | stamped(Stamp)
  | decided(Direction, Grounds)
  | repeated_outcome

pub data Round {
  acts: Map<Act, Set<SiteId>> = Map(),
  lost: Size = 0,  // A message counts once for each recipient that it missed.
}

// Records what a site has just done, on hearing a message or on timing out.
pub fn Round.record(edit self, site: Site, had_decided: Bool, sent: Message?) {
  if not had_decided and site.state is :decided(direction, grounds) {
    @add(site.id, :decided(direction, grounds))
  } else if sent is some(message) {
    @add(site.id, act_behind(site, message))
  }
}

pub fn Round.count_loss(edit self) { @lost += 1 }

fn Round.add(edit self, id: SiteId, act: Act) {
  claim every other: SiteId {
    every other_act: Act {
      @shows(other, other_act)
        == ((old self).shows(other, other_act) or (other == id and other_act == act))
    }
  }

  _ = @acts.get_or_insert_by(act, () => Set()).add(id)
}

// What a site did, given the message that it has just sent.
fn act_behind(site: Site, sent: Message) -> Act {
  match (sent.body, sent.to, site.role, site.state) {
    (:yes_vote, _, _, _) => :voted_yes
    (:roll_call, _, _, _) => :called_roll
    (:present(_, _), _, _, _) => :answered_roll
    (:candidacy(attempt), _, _, _) => :stood(attempt)
    (:report(attempt, report), :only(candidate), _, _) =>
      :backed(candidate, attempt, report.stamp())
    (:proposal(stamp), _, :proposing(proposal), _) => :proposed(stamp, proposal.basis)
    (:acknowledgment(_), _, _, :undecided(:tentative(stamp))) => :stamped(stamp)
    (:outcome(_), _, _, _) => :repeated_outcome
    else => panic("a site sent a message that doesn't fit its state")
  }
}

pub spec fn Round.shows(self, id: SiteId, act: Act) -> Bool {
  @acts.get(act) is some(ids) and ids.has(id)
}

// Whether the round shows a site entering this state.
pub spec fn Round.shows_entering(self, id: SiteId, state: State) -> Bool {
  match state {
    :undecided(:not_voted) => false
    :undecided(:voted_yes) => @shows(id, :voted_yes)
    :undecided(:tentative(stamp)) => @shows(id, :stamped(stamp))
    :decided(direction, grounds) => @shows(id, :decided(direction, grounds))
  }
}

// Whether the rounds show each site that changed entering its new state, and no other decision.
pub spec fn is_true_history(rounds: [Round], before: [Site], after: [Site]) -> Bool {
  after.size == before.size and every id, site in after {
    if site.state == before[id].state {
      shows_no_decision_but(rounds, id, none)
    } else {
      before[id].state is not :decided(_, _)
        and (any round in rounds { round.shows_entering(id, site.state) })
        and shows_no_decision_but(rounds, id, site.state)
    }
  }
}

spec fn shows_no_decision_but(rounds: [Round], id: SiteId, state: State?) -> Bool {
  every round in rounds {
    every act: Act {
      if act is :decided(direction, grounds) and round.shows(id, act) {
        state == State.decided(direction, grounds)
      }
    }
  }
}
