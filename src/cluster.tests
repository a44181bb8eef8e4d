import ./messages { Stamp }

// Delivers the oldest message to those of these sites that it's for, and discards it.
fn Cluster.pass_on(edit self, reached: [SiteId]) {
  for id in reached {
    if @in_flight[0].is_for(id) { _ = @deliver(0, id) }
  }

  @discard_oldest(1)
}

fn Cluster.drain(edit self, reached: [SiteId]) {
  while not @in_flight.is_empty() { @pass_on(reached) }
}

test "with no failures, the transaction commits exactly when every vote is yes" (
  first: Vote,
  others: List<Vote>,
) {
  votes = [first] + others
  var cluster = Cluster(votes)
  cluster.drain(List.filled_by(votes.size, id => id))
  for site in cluster.sites {
    expect site.decision() == if votes.has(:no) { :abort } else { :commit }
  }
}

test "the coordinator commits only once a majority is in tentative commit" {
  var cluster = Cluster([:yes, :yes, :yes])
  for _ in 0..4 { cluster.pass_on([0, 1, 2]) }  // The request, and three votes.

  var alone = copy cluster
  alone.drain([0])
  expect alone.sites[0].state == :tentative(Stamp { direction: :commit, attempt: 1 })

  cluster.drain([0, 1])
  expect cluster.sites.map(site => site.decision()) == [:commit, :commit, none]
}
