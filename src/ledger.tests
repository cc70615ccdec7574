import ./samples { hours_edit }

fn by(author: Str, number: Int) -> Entry { :change(hours_edit(author, number, time: 1, "9-5")) }

test "the exchange at the top of gossip.stet goes as it says" {
  var north = Ledger(), south = Ledger()
  for entry in [by("ann", 1), by("bo", 1), by("bo", 2)] { north.record(entry) }
  south.record(by("ann", 1))

  first_ask = copy south.summary
  expect north.compare(peer: 1, first_ask) == [:edits("bo")]
  expect north.bookmarks[1] == [Bookmark { their_version: 1, caught_up_through: 2 }]

  for entry in [by("bo", 1), by("bo", 2)] { south.record(entry) }
  expect north.compare(peer: 1, south.summary) == []
  expect north.bookmarks[1].last() == Bookmark { their_version: 3, caught_up_through: 3 }
  expect north.compare(peer: 1, first_ask) == [:edits("bo")]
}
