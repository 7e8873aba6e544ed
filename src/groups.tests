import ./values { Nanos }

fn member(benchmark: Name, last_good: Revision, first_bad: Revision, after: Nanos = 120) -> Member {
  range = Range { last_good, first_bad }
  Member { benchmark, step: Step { before: 100, after, range, measured: [first_bad], next: none } }
}

fn summary(members: [Member]) -> List<Text> {
  group(members).map(found => "{found.range} {found.members.map(it => it.benchmark).join(",")}")
}

expect summary([]) == []

test "overlapping steps share a group, whose range covers them all" {
  expect summary([member("a", 10, 20), member("b", 15, 30, after: 150)]) == ["11..30 b,a"]
}

test "ranges that only touch are apart" {
  expect summary([member("b", 20, 30), member("a", 10, 20)]) == ["11..20 a", "21..30 b"]
}

test "a wide range doesn't join two steps that can't have the same cause" {
  members = [member("a", 10, 20), member("wide", 0, 100), member("b", 50, 60)]
  expect summary(members) == ["11..20 a", "1..100 b,wide"]
}

fn Member.wanting(take self, next: Suggestion) -> Member {
  Member { ..self, step: Step { ..@step, next } }
}

test "a group follows its largest step that has an untested revision" {
  settled = member("settled", 14, 15, after: 200)
  rerun = member("rerun", 13, 15, after: 190).wanting(:rerun(14))
  large = member("large", 10, 30, after: 180).wanting(:untested(20))
  small = member("small", 0, 40).wanting(:untested(7))

  expect group([settled])[0].next() is none
  expect group([settled, rerun])[0].next() == :rerun(14)

  whole = group([small, settled, rerun, large])[0]
  expect whole.next() == :untested(20)
  expect whole.benchmarks_to_run(:untested(20)) == ["large", "small"]
}

test "the largest step that can still be narrowed is the most urgent" {
  settled = member("settled", 14, 15, after: 200)
  small = member("small", 20, 30).wanting(:untested(25))
  large = member("large", 40, 50, after: 150).wanting(:untested(45))
  expect most_urgent(group([settled, small, large]))?.next() == :untested(45)
  expect most_urgent(group([settled])) is none
}

type Small = Int where 0 <= it <= 12

test "each step is in one group, with steps that share a revision" (spans: List<(Small, Small)>) {
  members = List.filled_by(spans.size, i => member("b{i}", spans[i].0, spans[i].0 + spans[i].1 + 1))
  groups = group(members)
  for each_member in members {
    expect groups.count(found => found.members.has(each_member)) == 1
  }

  for found in groups {
    expect any revision in 0..30 { found.members.all(it => it.step.range.has(revision)) }
    for revision in 0..30 {
      expect found.range.has(revision) == found.members.any(it => it.step.range.has(revision))
    }
  }
}

test "the most urgent group has the largest of the steps that can still be narrowed" (
  drawn: List<(Small, Small, Small, Bool)>,
) {
  var members = List<Member>()
  for at, (start, length, extra, is_settled) in drawn {
    found = member("b{at}", start, start + length + 1, after: 110 + extra)
    members.push(if is_settled { found } else { found.wanting(:untested(start + 1)) })
  }

  urgent = most_urgent(group(members))
  expect slowest_unsettled(urgent?.members else []) == slowest_unsettled(members)
}

fn slowest_unsettled(members: [Member]) -> Nanos? {
  members.filter(it => it.step.next is not none).map(it => it.step.after).max()
}
