// The rules that each site follows. A site knows only its own state and the messages that reach it,
// and it sends at most one message in response to each event.
//
// The coordinator collects votes, proposes commit, and decides once a majority has acknowledged
// that. A site that times out calls the roll. If a majority answers, the one with the longest
// streak stands for a new attempt, collects reports until it times out again, and goes on as the
// coordinator would. A leader is the coordinator or such a stand-in. An observer never stands, but
// does all else that a site does.
import ./messages { Attempt, Body, Direction, Message, Rank, Stamp, Stance, Streak, is_as_late }
import ./progress/polls { announces, is_responsive, takes_initiative }
import ./tally { SiteId, Tally }
import ./weights { Weight, Weights }

pub const coordinator: SiteId = 0
pub const first_attempt: Attempt = 1

pub type Vote = yes | no

// What a stand-in proposes if every site has backed it, having voted yes and heard of no attempt.
pub type Policy = prefer_abort | prefer_commit

// Why a site decided as it did.
pub type Grounds = voted_no | timed_out | majority(Attempt) | told_by(SiteId)

pub type State = undecided(Stance) | decided(Direction, Grounds)

// What a site is busy with.
pub type Role =
  | idle
  | following(SiteId)
  | collecting_votes(Tally)
  | calling_roll(RollCall)
  | standing(Election)
  | proposing(Proposal)

pub data Contender { id: SiteId, weight: Weight, rank: Rank }

// `favorite` is the best contender so far, among the caller and the sites that have answered.
pub data RollCall { present: Tally, highest_attempt: Attempt, favorite: Contender }

// `latest` is the stamp with the highest attempt that any of the backers reported.
// `nonvoters` are those that reported that they hadn't voted.
pub data Election { attempt: Attempt, backers: Tally, latest: Stamp?, nonvoters: Tally }

// Why a leader proposes what it does. The direction follows from this, and so do the printed words.
pub type Basis =
  | all_voted_yes  // It's the coordinator, and has every vote.
  | latest_report(Stamp)
  | all_backed                   // It prefers commit, and every site backed it after voting yes.
  | missing_votes(List<SiteId>)  // The same, except that these sites hadn't voted.
  | no_attempt                   // None was reported, and it prefers abort or lacks a report.

fn Basis.direction(self) -> Direction {
  match self {
    :all_voted_yes | :all_backed => :commit
    :latest_report(stamp) => stamp.direction
    :missing_votes(_) | :no_attempt => :abort
  }
}

pub data Proposal { stamp: Stamp, basis: Basis, acknowledged: Tally }

// Everything but the role and the streak survives a crash.
pub data Site {
  id: SiteId,
  weights: Weights,
  policy: Policy,
  vote: Vote,
  state: State,
  joined: Attempt = first_attempt,      // The site takes no part in attempts before this one.
  last_stood: Attempt = first_attempt,  // It never stands twice for the same attempt.
  role: Role,
  streak: Streak = 0,
}

pub fn Site.new(id: SiteId, weights: Weights, vote: Vote, policy: Policy) -> Site {
  role: Role = if id == coordinator {
    :collecting_votes(Tally(weights))
  } else {
    :following(coordinator)
  }

  Site { id, weights, policy, vote, state: :undecided(:not_voted), role }
}

// The message that starts the transaction.
pub fn vote_request() -> Message {
  Message { from: coordinator, to: :everyone, body: :vote_request }
}

pub fn Site.decision(self) -> Direction? {
  if @state is :decided(direction, _) { direction } else { none }
}

// Whether a site's change of state is one that can be seen: it decides, once and for all, or else
// it sends the message that goes with its new state.
pub spec fn is_open_change(before: State, after: State, response: Message?) -> Bool {
  after == before
    or (before is not :decided(_, _) and match after {
      :undecided(:not_voted) => false
      :undecided(:voted_yes) => response?.body is some(:yes_vote)
      :undecided(:tentative(_)) => response?.body is some(:acknowledgment(_))
      :decided(_, _) => true
    })
}

// Whether a site that has just sent this has either just decided, or is in a state that explains
// it.
pub spec fn is_explained(before: State, after: Site, response: Message?) -> Bool {
  sent = response else return true
  (before is not :decided(_, _) and after.state is :decided(_, _)) or match sent.body {
    :vote_request | :veto => false
    :report(_, _) => sent.to is :only(_)
    :proposal(_) => after.role is :proposing(_)
    :acknowledgment(_) => after.state is :undecided(:tentative(_))
    else => true
  }
}

pub fn Site.receive(edit self, message: Message) -> Message? {
  claim if old @state is :decided(_, _) { @state == old @state }
  claim is_open_change(old @state, @state, result), is_explained(old @state, self, result)
  claim is_responsive(old self, message, self, result)

  // A site acknowledges an attempt only by entering the tentative state that was proposed in it.
  claim if result is some(sent) and sent.body is :acknowledgment(attempt) {
    message.body is :proposal(stamp)
      and stamp.attempt == attempt
      and @state == :undecided(:tentative(stamp))
  }

  // A site reports the state that it's in.
  claim if result?.body is some(:report(_, reported)) { @state == :undecided(reported) }

  // A candidate takes in every report for its attempt, and nothing else changes what it has heard.
  claim if old @role is :standing(election) and old @state is not :decided(_, _) {
    if message.body is :report(attempt, reported) and attempt == election.attempt {
      @role is :standing(after) and takes_in(election, message.from, reported, after)
    } else {
      @role == old @role or @role is :idle | :following(_)
    }
  }

  // No message starts an election or ends in a stand-in's proposal. Only a timeout does.
  claim if @role is :standing(_) { old @role is :standing(_) }
  claim if result?.body is some(:proposal(stamp)) { stamp.attempt == first_attempt }

  stance = match @state {
    :undecided(current) => current
    :decided(direction, _) => return @repeat_outcome(message, direction)
  }

  match message.body {
    :vote_request => @cast_vote()
    :yes_vote => @count_vote(message.from)
    :veto => @adopt(message.from, :abort)
    :roll_call => @reply(message.from, :present(@joined, @rank()))
    :present(attempt, rank) => {
      @count_present(@contender(message.from, rank), attempt)
      none
    }
    :candidacy(attempt) => @back(message.from, attempt, stance)
    :report(attempt, reported) => {
      @count_report(message.from, attempt, reported)
      none
    }
    :proposal(stamp) => @accept(message.from, stamp)
    :acknowledgment(attempt) => @count_acknowledgment(message.from, attempt)
    :outcome(direction) => @adopt(message.from, direction)
  }
}

// Whether `after` has one more backer, and the latest of the stamps that have been reported, and
// knows just which backers hadn't voted.
spec fn takes_in(before: Election, from: SiteId, reported: Stance, after: Election) -> Bool {
  stamp: Stamp? = if reported is :tentative(held) { held } else { none }
  after.attempt == before.attempt
    and after.backers.answered == before.backers.answered.with_item_at(from, true)
    and (after.latest == before.latest or after.latest == stamp)
    and is_as_late(after.latest, before.latest)
    and is_as_late(after.latest, stamp)
    and after.nonvoters.answered
      == if reported is :not_voted {
        before.nonvoters.answered.with_item_at(from, true)
      } else {
        before.nonvoters.answered
      }
}

// The site has heard nothing for a while. A timeout that comes too soon can only delay the
// decision.
pub fn Site.time_out(edit self) -> Message? {
  claim if old @state is :decided(_, _) { @state == old @state }
  claim is_open_change(old @state, @state, result), is_explained(old @state, self, result)
  claim takes_initiative(old self, self), announces(self, result)

  // An election starts with no backers, and nothing heard.
  claim if @role is :standing(election) and @state is not :decided(_, _) {
    election.backers.count == 0 and election.latest is none and election.nonvoters.count == 0
  }

  // Only a stand-in that a majority has backed proposes, and it goes by the reports that it heard.
  claim if result?.body is some(:proposal(stamp)) {
    old @role is :standing(election)
      and election.backers.is_majority()
      and stamp.attempt == election.attempt
      and @role is :proposing(proposal)
      and follows_reports(old @policy, election, stamp.direction, proposal.basis)
  }

  if @state is :decided(_, _) { return none }

  // Commit hasn't been proposed, and now it can't be.
  if @state is :undecided(:not_voted) or @role is :collecting_votes(_) { return @veto(:timed_out) }

  if @role.answers() is some(answers) {
    @streak = if answers.is_majority() { streak_after(@streak) } else { 0 }
  }

  if @role is :calling_roll(roll) and roll.nominee() == @id {
    return @stand(attempt_after(max(roll.highest_attempt, @last_stood)))
  }

  // A stand-in doesn't act on the first majority to report, since a slower site may know of a later
  // attempt.
  if @role is :standing(election) and election.backers.is_majority() {
    return @propose(election.attempt, @basis_for(election))
  }

  favorite = @contender(@id, Rank { is_leading: false, streak: @streak })
  @role = :calling_roll(RollCall { present: Tally(@weights), highest_attempt: @joined, favorite })
  @broadcast(:roll_call)
}

// What a stand-in has to propose, and the reason that it has to give. The first case that fits
// wins.
spec fn follows_reports(
  policy: Policy,
  election: Election,
  direction: Direction,
  basis: Basis,
) -> Bool {
  may_prefer_commit = policy is :prefer_commit
    and every has_backed in election.backers.answered { has_backed }
  if election.latest is some(latest) {
    direction == latest.direction and basis == :latest_report(latest)
  } else if not may_prefer_commit {
    direction is :abort and basis is :no_attempt
  } else if election.nonvoters.count == 0 {
    direction is :commit and basis is :all_backed
  } else {
    direction is :abort
      and basis is :missing_votes(named)
      and every id: SiteId { named.has(id) == election.nonvoters.includes(id) }
  }
}

// If no backer has a stamp, nobody has committed. But a site that's missing may have aborted, and
// one that hadn't voted may yet vote no, and aborts if it times out first.
fn Site.basis_for(self, election: Election) -> Basis {
  if election.latest is some(latest) { return :latest_report(latest) }
  if @policy is :prefer_abort or not election.backers.is_everyone() { return :no_attempt }
  if election.nonvoters.count == 0 { return :all_backed }
  :missing_votes(election.nonvoters.members())
}

pub fn Site.crash(edit self) {
  @role = :idle
  @streak = 0
}

// The site that should stand. Having just one keeps candidates from interrupting each other
// forever.
pub fn RollCall.nominee(self) -> SiteId? {
  if @present.is_majority() { @favorite.id } else { none }
}

// Observers rank last. Every majority has a site that isn't one, so they're never nominated.
//
// A site that's already leading is left to finish. Otherwise the longest streak wins, so that a
// site that comes and goes falls behind those that stay connected, and can't keep them waiting.
fn Contender.outranks(self, other: Contender) -> Bool {
  if @is_observer() != other.is_observer() { return other.is_observer() }
  if @rank.is_leading != other.rank.is_leading { return @rank.is_leading }
  if @rank.streak != other.rank.streak { return @rank.streak > other.rank.streak }
  if @weight != other.weight { return @weight > other.weight }
  @id < other.id
}

fn Contender.is_observer(self) -> Bool { @weight == 0 }

fn Site.contender(self, id: SiteId, rank: Rank) -> Contender {
  Contender { id, weight: @weights.by_site[id], rank }
}

fn Site.rank(self) -> Rank {
  Rank { is_leading: @role is :standing(_) | :proposing(_), streak: @streak }
}

// Who has answered the site's roll call, candidacy or proposal.
fn Role.answers(self) -> read Tally? {
  match self {
    :idle | :following(_) | :collecting_votes(_) => none
    :calling_roll(roll) => roll.present
    :standing(election) => election.backers
    :proposing(proposal) => proposal.acknowledged
  }
}

pub fn streak_after(streak: Streak) -> Streak { streak + 1 }

fn Site.cast_vote(edit self) -> Message? {
  if @state is not :undecided(:not_voted) { return none }
  if @vote is :no { return @veto(:voted_no) }
  @state = :undecided(:voted_yes)
  @reply(coordinator, :yes_vote)
}

fn Site.count_vote(edit self, voter: SiteId) -> Message? {
  :collecting_votes(votes) = edit @role else return none
  votes.add(voter)
  if not votes.is_everyone() { return none }
  @propose(first_attempt, :all_voted_yes)
}

fn Site.count_present(edit self, contender: Contender, joined: Attempt) {
  :calling_roll(roll) = edit @role else return
  roll.present.add(contender.id)
  if contender.outranks(roll.favorite) { roll.favorite = contender }
  roll.highest_attempt = max(roll.highest_attempt, joined)
}

pub fn attempt_after(attempt: Attempt) -> Attempt { attempt + 1 }

fn Site.stand(edit self, attempt: Attempt) -> Message {
  @last_stood = attempt
  nobody = Tally(@weights)
  @role = :standing(Election { attempt, backers: nobody, latest: none, nonvoters: nobody })
  @broadcast(:candidacy(attempt))
}

// A site backs at most one candidate for each attempt, so no attempt has two stand-ins.
fn Site.back(edit self, candidate: SiteId, attempt: Attempt, stance: Stance) -> Message? {
  if attempt <= @joined { return none }
  @join(candidate, attempt)
  @reply(candidate, :report(attempt, stance))
}

fn Site.join(edit self, leader: SiteId, attempt: Attempt) {
  @joined = attempt
  if leader != @id { @role = :following(leader) }
}

fn Site.count_report(edit self, from: SiteId, attempt: Attempt, reported: Stance) {
  :standing(election) = edit @role else return
  if attempt != election.attempt { return }
  election.backers.add(from)
  election.latest = later_of(election.latest, reported.stamp())
  if reported is :not_voted { election.nonvoters.add(from) }
}

fn later_of(known: Stamp?, reported: Stamp?) -> Stamp? {
  current = known else return reported
  if reported is some(stamp) and stamp.attempt > current.attempt { stamp } else { current }
}

fn Site.propose(edit self, attempt: Attempt, take basis: Basis) -> Message {
  stamp = Stamp { direction: basis.direction(), attempt }
  @role = :proposing(Proposal { stamp, basis, acknowledged: Tally(@weights) })
  @broadcast(:proposal(stamp))
}

fn Site.accept(edit self, leader: SiteId, stamp: Stamp) -> Message? {
  if stamp.attempt < @joined { return none }
  @join(leader, stamp.attempt)
  @state = :undecided(:tentative(stamp))
  @reply(leader, :acknowledgment(stamp.attempt))
}

fn Site.count_acknowledgment(edit self, from: SiteId, attempt: Attempt) -> Message? {
  :proposing(proposal) = edit @role else return none
  if attempt != proposal.stamp.attempt { return none }
  proposal.acknowledged.add(from)
  if not proposal.acknowledged.is_majority() { return none }
  direction = proposal.stamp.direction
  @decide(direction, :majority(attempt))
  @broadcast(:outcome(direction))
}

fn Site.decide(edit self, direction: Direction, grounds: Grounds) {
  @state = :decided(direction, grounds)
  @role = :idle
}

fn Site.veto(edit self, grounds: Grounds) -> Message {
  @decide(:abort, grounds)
  @broadcast(:veto)
}

fn Site.adopt(edit self, from: SiteId, direction: Direction) -> Message? {
  @decide(direction, :told_by(from))
  none
}

// A site that has decided answers any request with the outcome.
fn Site.repeat_outcome(self, message: Message, direction: Direction) -> Message? {
  is_request = message.body is :vote_request | :roll_call | :candidacy(_) | :proposal(_)
  if is_request { @reply(message.from, :outcome(direction)) } else { none }
}

fn Site.reply(self, to: SiteId, body: Body) -> Message {
  Message { from: @id, to: :only(to), body }
}

fn Site.broadcast(self, body: Body) -> Message { Message { from: @id, to: :everyone, body } }
