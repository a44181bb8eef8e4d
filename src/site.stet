// The rules that each site follows. A site knows only its own state and the messages that reach it,
// and it sends at most one message in response to each event.
import ./messages { Attempt, Body, Direction, Message, Stamp }
import ./tally { SiteId, Tally }

pub const coordinator: SiteId = 0
pub const first_attempt: Attempt = 1

pub type Vote = yes | no

// Why a site decided as it did.
pub type Grounds = voted_no | majority(Attempt) | told_by(SiteId)

pub type State = not_voted | voted_yes | tentative(Stamp) | decided(Direction, Grounds)

// What a site is busy with.
pub type Role = idle | following(SiteId) | collecting_votes(Tally) | proposing(Proposal)

pub data Proposal { stamp: Stamp, acknowledged: Tally }

pub data Site { id: SiteId, site_count: Size, vote: Vote, state: State, role: Role }

pub fn Site.new(id: SiteId, site_count: Size, vote: Vote) -> Site {
  role: Role = if id == coordinator {
    :collecting_votes(Tally(site_count))
  } else {
    :following(coordinator)
  }

  Site { id, site_count, vote, state: :not_voted, role }
}

// The message that starts the transaction.
pub fn vote_request() -> Message {
  Message { from: coordinator, to: :everyone, body: :vote_request }
}

pub fn Site.decision(self) -> Direction? {
  if @state is :decided(direction, _) { direction } else { none }
}

pub fn Site.receive(edit self, message: Message) -> Message? {
  if @state is :decided(_, _) { return none }

  match message.body {
    :vote_request => @cast_vote()
    :yes_vote => @count_vote(message.from)
    :proposal(stamp) => @accept(message.from, stamp)
    :acknowledgment(attempt) => @count_acknowledgment(message.from, attempt)
    :outcome(direction) => {
      @decide(direction, :told_by(message.from))
      none
    }
  }
}

fn Site.cast_vote(edit self) -> Message? {
  if @state is not :not_voted { return none }
  if @vote is :no { return @announce(:abort, :voted_no) }
  @state = :voted_yes
  @reply(coordinator, :yes_vote)
}

fn Site.count_vote(edit self, voter: SiteId) -> Message? {
  :collecting_votes(votes) = edit @role else return none
  votes.add(voter)
  if not votes.is_everyone() { return none }
  @propose(Stamp { direction: :commit, attempt: first_attempt })
}

fn Site.propose(edit self, stamp: Stamp) -> Message {
  @role = :proposing(Proposal { stamp, acknowledged: Tally(@site_count) })
  @broadcast(:proposal(stamp))
}

fn Site.accept(edit self, leader: SiteId, stamp: Stamp) -> Message? {
  @state = :tentative(stamp)
  @reply(leader, :acknowledgment(stamp.attempt))
}

fn Site.count_acknowledgment(edit self, from: SiteId, attempt: Attempt) -> Message? {
  :proposing(proposal) = edit @role else return none
  if attempt != proposal.stamp.attempt { return none }
  proposal.acknowledged.add(from)
  if not proposal.acknowledged.is_majority() { return none }
  @announce(proposal.stamp.direction, :majority(attempt))
}

fn Site.decide(edit self, direction: Direction, grounds: Grounds) {
  @state = :decided(direction, grounds)
  @role = :idle
}

fn Site.announce(edit self, direction: Direction, grounds: Grounds) -> Message {
  @decide(direction, grounds)
  @broadcast(:outcome(direction))
}

fn Site.reply(self, to: SiteId, body: Body) -> Message {
  Message { from: @id, to: :only(to), body }
}

fn Site.broadcast(self, body: Body) -> Message { Message { from: @id, to: :everyone, body } }
