import ./fixtures { episode }

test "pasting an overlapping history adds only what's new, and keeps the old ids" {
  var history = History()
  expect history.add([episode(2, 1), episode(3, 2), episode(3, 2)]) == 2
  expect history.add([episode(1, 0), episode(2, 1), episode(2, 1, screen: "Phone")]) == 2
  expect history.viewings.map(it => (it.id, it.episode?.number else 0))
    == [(0, 2), (1, 3), (2, 1), (3, 2)]
}

test "a repeat may have another length, and the first one's is kept" {
  var history = History()
  cut_short = Viewing { ..episode(1, 0), seconds: 60 }
  expect history.add([cut_short, episode(1, 0)]) == 1
  expect history.add([episode(1, 0)]) == 0
  expect history.viewings == [cut_short]
}
