// Counts and weighs the sites that have answered a question, each of them once.
import ./weights { Weights, heavy_sets_overlap }

// A site's position among the sites, from 0. People see it numbered from 1.
pub type SiteId = Size

pub type Tally {
  pub readonly weights: Weights,
  pub readonly answered: List<Bool>,
  pub readonly count: Size,
  pub readonly weight: Int,
}
  claim @answered.size == @weights.by_site.size
  claim @count == @answered.count(has_answered => has_answered)
  claim @weight == @weights.held_by(@answered)

pub fn Tally.new(weights: Weights) -> Tally {
  Tally { weights, answered: List.filled(weights.site_count(), false), count: 0, weight: 0 }
}

pub fn Tally.add(edit self, site: SiteId) {
  require site < @answered.size
  claim @answered == (old @answered).with_item_at(site, true), @weights == old @weights
  claim @weight == old @weight + if (old @answered)[site] { 0 } else { @weights.at(site) }
  claim @count > 0

  if @answered[site] { return }
  prove @weight + @weights.at(site) == @weights.held_by(@answered.with_item_at(site, true))
  @answered[site] = true
  @count += 1
  @weight += @weights.by_site[site]
}

pub fn Tally.is_majority(self) -> Bool {
  claim result == (2 * @weight > @weights.total)

  @weight >= @weights.majority()
}

pub fn Tally.is_everyone(self) -> Bool {
  claim result == every has_answered in @answered { has_answered }

  @count == @answered.size
}

// The sites that have been added.
pub fn Tally.members(self) -> List<SiteId> {
  claim every id: SiteId { result.has(id) == @includes(id) }

  @sites_marked(true)
}

// The sites that haven't been added.
pub fn Tally.missing(self) -> List<SiteId> { @sites_marked(false) }

pub spec fn Tally.includes(self, id: SiteId) -> Bool { @answered.get(id) == true }

fn Tally.sites_marked(self, have_answered: Bool) -> List<SiteId> {
  claim every id: SiteId { result.has(id) == (@answered.get(id) == have_answered) }

  var ids = List<SiteId>()
  for id, answered in @answered {
    if answered == have_answered { ids.push(id) }
  }

  ids
}

// Any two majorities have a site in common.
pub proof fn majorities_overlap(a: Tally, b: Tally) {
  require a.weights == b.weights, a.is_majority(), b.is_majority()
  claim any site in 0..a.answered.size { a.answered[site] and b.answered[site] }

  heavy_sets_overlap(a.weights, a.answered, b.answered)
}

test "a repeated answer counts once, and half isn't a majority" {
  var tally = Tally(Weights.equal(4))
  for site in [0, 3, 3] { tally.add(site) }
  expect not tally.is_majority()
  tally.add(1)
  expect tally.is_majority() and not tally.is_everyone()
  tally.add(2)
  expect tally.is_everyone()
}

test "a majority goes by weight, but everyone means every site" {
  var tally = Tally(Weights([3, 2, 1, 0]))
  for site in [0, 0] { tally.add(site) }
  expect tally.weight == 3 and not tally.is_majority()
  for site in [1, 2] { tally.add(site) }
  expect tally.is_majority() and not tally.is_everyone()
  tally.add(3)
  expect tally.weight == 6 and tally.is_everyone()
}
