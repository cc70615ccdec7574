import ./trust { Notice }

type Few = Int where 0 <= it <= 30

fn revision_of(contributor: Int, revision: Int) -> Entry {
  :notice(Notice { moderator: "lin", contributor: "{contributor}", revision, span: none })
}

test "a copy says what had been heard then, whatever is recorded later" (heard: List<Few>) {
  var summary = Summary(), revisions = Map<Int, Int>(), copies = List<(Summary, Map<Int, Int>)>()
  for contributor in heard {
    revisions.increment(contributor)
    summary.record(revision_of(contributor, revisions[contributor]))
    copies.push((summary, revisions))
  }

  for (earlier, then) in copies {
    changed = revisions.keys().filter(each => then.get(each) != revisions[each])
    topics = changed.map(each => revision_of(each, 1).topic())
    for since in [0, earlier.version] { expect summary.compare(earlier, since).lacking == topics }
    expect earlier.compare(summary, since: 0).lacking.is_empty()
  }
}
