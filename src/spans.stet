// The range of a contributor's edit numbers that a notice covers.

// How many of a contributor's first edits are still trusted. With 0, none of them is.
pub type Cutoff = Int where it >= 0

pub data Span {
  after: Cutoff,
  through: Int?,  // This is none if the span has no end.
} where if through is some(last) { last > after }

pub fn Span.new(after: Cutoff, through: Int? = none) -> Span { Span { after, through } }

pub fn Span.has(self, number: Int) -> Bool {
  claim result == (@after < number <= (@through else number))

  number > @after and not (@through is some(last) and number > last)
}

// Returns true if this covers every number that the other does. A span that ends never includes one
// that doesn't.
pub fn Span.includes(self, other: Span) -> Bool {
  claim result
    == ((@through is none or other.through is not none) and every number: Int {
      if other.has(number) { @has(number) }
    })

  // If it leaves any of the other's numbers out, it leaves out the first or the last.
  prove if other.after < @after { other.has(other.after + 1) and not @has(other.after + 1) }
  prove if other.through is some(end) {
    other.has(end) and @has(end) == (@after < end <= (@through else end))
  }

  if other.after < @after { return false }
  last = @through else return true
  other.through is some(other_last) and other_last <= last
}

pub fn Span.label(self) -> Text {
  if @through is some(last) { "{@after} through {last}" } else { "{@after}" }
}
