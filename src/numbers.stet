// Which numbers of a series a node has heard, when they may arrive in any order.

data Gap { first: Int, last: Int } where first <= last

fn Gap.has(self, number: Int) -> Bool { @first <= number <= @last }

// All the numbers up to the last one, apart from some gaps. Its size goes by the gaps alone, so
// gossip costs no more after thousands of approvals.
pub type Numbers { pub readonly last: Int, gaps: List<Gap> }
  claim every gap in @gaps { gap.last < @last }

pub fn Numbers.up_to(last: Int) -> Numbers {
  claim result.last == last and every number: Int { result.has(number) == (number <= last) }

  Numbers { last, gaps: [] }
}

pub fn Numbers.has(self, number: Int) -> Bool {
  claim if number >= @last { result == (number == @last) }

  number <= @last and not @gaps.any(gap => gap.has(number))
}

pub fn Numbers.add(edit self, number: Int) {
  claim @last == max(old @last, number)
  claim every other: Int { @has(other) == (other == number or (old self).has(other)) }

  if number > @last {
    if number - 1 > @last { @gaps.push(Gap { first: @last + 1, last: number - 1 }) }
    @last = number
  } else {
    @gaps = @gaps.flat_map(gap => gap.without(number))
  }
}

fn Gap.without(self, number: Int) -> List<Gap> {
  claim every rest in result { rest.last <= @last }
  claim every other: Int {
    (any rest in result { rest.has(other) }) == (other != number and @has(other))
  }

  if not @has(number) { return [self] }
  var rest = List<Gap>()
  if @first < number { rest.push(Gap { ..self, last: number - 1 }) }
  if number < @last { rest.push(Gap { ..self, first: number + 1 }) }
  rest
}

pub fn Numbers.includes(self, other: Numbers) -> Bool {
  claim if result {
    every number: Int {
      if other.has(number) { @has(number) }
    }
  }

  other.last <= @last and @gaps.all(gap => {
    gap.first > other.last or other.gaps.any(wider => wider.has(gap.first) and wider.has(gap.last))
  })
}

// Returns those that the other lacks, from the highest down.
pub fn Numbers.missing_from(self, other: Numbers) -> List<Int> {
  claim every number: Int {
    result.has(number) == (@has(number) and not other.has(number))
  }

  claim every at in 1..result.size { result[at] < result[at - 1] }

  first = other.gaps.map(gap => gap.first).min() else other.last + 1
  var missing = List<Int>()
  for number in reverse first..@last + 1 {
    invariant every done: Int {
      missing.has(done) == (done >= number and @has(done) and not other.has(done))
    }

    if @has(number) and not other.has(number) { missing.push(number) }
  }

  missing
}
