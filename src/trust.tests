import ./spans { Cutoff }

fn by(moderator: Str, revision: Int, after: Cutoff?) -> Notice {
  Notice { moderator, contributor: "bot", revision, span: after.map(number => Span(number)) }
}

// Returns which of an author's first four edits are distrusted after these notices.
fn distrusted(notices: [Notice], author: Str = "bot") -> List<Int> {
  var trust = Trust()
  for notice in notices { trust.hear(notice) }
  [1, 2, 3, 4].filter(number => trust.distrusts(EditId { author, number }))
}

test "a notice covers one contributor's edits after its number" {
  expect distrusted([]) == []
  expect distrusted([by("lin", 1, 2)]) == [3, 4]
  expect distrusted([by("lin", 1, 0)]) == [1, 2, 3, 4]
  expect distrusted([by("lin", 1, 0)], author: "ann") == []
}

test "the newest revision counts, in whichever order they arrive" {
  issued = by("lin", 1, 1)
  narrowed = by("lin", 2, 3)
  lifted = by("lin", 3, none)
  expect distrusted([issued, narrowed]) == [4]
  expect distrusted([narrowed, issued]) == [4]
  expect distrusted([issued, lifted, narrowed, issued]) == []
}

test "one moderator's lift leaves another's notice in force" {
  expect distrusted([by("lin", 1, 1), by("wu", 1, 3)]) == [2, 3, 4]
  expect distrusted([by("lin", 1, 1), by("wu", 1, 3), by("lin", 2, none)]) == [4]
}

test "a notice that ends covers its last number, and none past it" {
  ended = Notice { moderator: "lin", contributor: "bot", revision: 1, span: Span(1, through: 2) }
  expect distrusted([ended]) == [2]
  expect distrusted([ended, by("wu", 1, 3)]) == [2, 4]
}

test "a coverage that was kept says what was distrusted then, whatever is heard later" {
  ids = List.filled_by(900, i => EditId { author: "c{i % 300}", number: i / 300 + 1 })
  var trust = Trust(), kept = List<(Frozen<Coverage>, List<EditId>)>()
  for revision in 0..1500 {
    span: Span? = if revision % 7 == 0 { none } else { Span(revision % 7 % 3, through: 3) }
    moderator = "m{revision / 300 % 2}"
    trust.hear(Notice { moderator, contributor: "c{revision % 300}", revision: revision + 1, span })
    if revision % 100 == 0 {
      kept.push((trust.coverage, ids.filter(id => trust.distrusts(id))))
    }
  }

  for (covered, expected) in kept { expect ids.filter(id => covered.has(id)) == expected }
}
