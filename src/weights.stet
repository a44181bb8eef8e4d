// How much each site counts toward a majority.

pub const max_weight = 1_000_000

// A site of weight 0 is an observer.
pub type Weight = Int where 0 <= it <= max_weight

// Every site and every tally has these, so they share one list.
pub type Weights { pub readonly by_site: Frozen<List<Weight>>, pub readonly total: Int }
  claim @total == @by_site.sum(), @total > 0

pub fn Weights.new(by_site: [Weight]) -> Weights {
  require by_site.any(weight => weight > 0)
  claim result.by_site.value == by_site

  Weights { by_site: Frozen.of(copy by_site), total: by_site.sum(weight => Int(weight)) }
}

// Every site weighs 1.
pub fn Weights.equal(site_count: Size) -> Weights { Weights(List.filled(site_count, 1)) }

pub fn Weights.site_count(self) -> Size { @by_site.size }

// The least weight that's more than half of the total.
pub fn Weights.majority(self) -> Int { @total / 2 + 1 }

// Claims use this for a site's weight, since it has a value for any number.
pub spec fn Weights.at(self, id: Int) -> Weight { @by_site.get(id) else 0 }

// The weight of the sites that are marked as members.
pub spec fn Weights.held_by(self, members: [Bool]) -> Int {
  claim 0 <= result <= @total

  range_list(0, @by_site.size).sum(id => @share(members, id))
}

spec fn Weights.share(self, members: [Bool], id: Int) -> Int {
  if members.get(id) == true { @at(id) } else { 0 }
}

// Two sets that each hold more than half of the weight have a site in common.
pub proof fn heavy_sets_overlap(weights: Weights, a: [Bool], b: [Bool]) {
  require a.size == b.size == weights.site_count()
  require 2 * weights.held_by(a) > weights.total, 2 * weights.held_by(b) > weights.total
  claim any id in 0..a.size { a[id] and b[id] }

  if every id in 0..a.size { not (a[id] and b[id]) } { apart_within(weights, a, b, a.size) }
}

proof fn apart_within(weights: Weights, a: [Bool], b: [Bool], end: Int) {
  require 0 <= end <= a.size, a.size == b.size == weights.site_count()
  require every id in 0..a.size { not (a[id] and b[id]) }
  claim range_list(0, end).sum(id => weights.share(a, id))
      + range_list(0, end).sum(id => weights.share(b, id))
    <= weights.by_site[..end].sum()

  if end > 0 { apart_within(weights, a, b, end - 1) }
}

expect [1, 2, 3, 4, 5].map(size => Weights.equal(size).majority()) == [1, 2, 2, 3, 3]
expect Weights([2, 1, 1, 1]).majority() == 3
expect Weights([0, max_weight, 0]).majority() == 500_001
