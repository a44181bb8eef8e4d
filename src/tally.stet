// Counts the sites that have answered a question, each of them once.

// A site's position among the sites, from 0. People see it numbered from 1.
pub type SiteId = Size

pub type Tally { pub readonly answered: List<Bool>, pub readonly count: Size }
  claim @count == @answered.count(has_answered => has_answered)

// The smallest number of sites that's more than half of them.
pub fn majority_of(site_count: Size) -> Size { site_count / 2 + 1 }

pub fn Tally.new(site_count: Size) -> Tally {
  Tally { answered: List.filled(site_count, false), count: 0 }
}

pub fn Tally.add(edit self, site: SiteId) {
  require site < @answered.size
  claim @answered == (old @answered).with_item_at(site, true)

  if @answered[site] { return }
  @answered[site] = true
  @count += 1
}

pub fn Tally.is_majority(self) -> Bool {
  claim result == (2 * @count > @answered.size)

  @count >= majority_of(@answered.size)
}

pub fn Tally.is_everyone(self) -> Bool {
  claim result == every has_answered in @answered { has_answered }

  @count == @answered.size
}

// Any two majorities have a site in common.
pub proof fn majorities_overlap(a: Tally, b: Tally) {
  require a.answered.size == b.answered.size, a.is_majority(), b.is_majority()
  claim any site in 0..a.answered.size { a.answered[site] and b.answered[site] }
}

expect [1, 2, 3, 4, 5].map(size => majority_of(size)) == [1, 2, 2, 3, 3]

test "a repeated answer counts once, and half isn't a majority" {
  var tally = Tally(4)
  for site in [0, 3, 3] { tally.add(site) }
  expect not tally.is_majority()
  tally.add(1)
  expect tally.is_majority() and not tally.is_everyone()
  tally.add(2)
  expect tally.is_everyone()
}
