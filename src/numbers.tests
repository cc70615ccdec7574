type Few = Int where 1 <= it <= 9

fn hearing(numbers: [Few]) -> Numbers {
  var heard = Numbers.up_to(0)
  for number in numbers { heard.add(number) }
  heard
}

test "numbers that arrive in any order are compared as sets are" (
  mine: List<Few>,
  theirs: List<Few>,
) {
  missing = Set.of(mine).difference(Set.of(theirs)).map(number => Int(number)).sorted().reversed()
  expect hearing(mine).missing_from(hearing(theirs)) == missing
  expect hearing(theirs).includes(hearing(mine)) == missing.is_empty()
  expect (hearing(mine) == hearing(theirs)) == (Set.of(mine) == Set.of(theirs))
}
