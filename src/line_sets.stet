// Sets of a piece's lines, as the searches see them. A line is known by its number, from 0 to 63.

// This has a bit for each line.
pub type LineSet = u64

pub fn only(line: Size) -> LineSet { u64(1) << line }

pub fn union(sets: [LineSet]) -> LineSet {
  claim every set in sets { (set & ~result) == 0 }

  var all: LineSet = 0
  for set in sets { all |= set }

  all
}

// Goes through a set's lines, from the lowest.
pub fn lines_in(set: LineSet) -> LineWalk { LineWalk { left: set } }

pub type LineWalk { pub readonly left: LineSet }

pub LineWalk is Iterator {
  fn next(edit self) -> Size? {
    claim if result is some(line) {
      line < 64 and has_bit(old @left, line) and every bit in 0..64 {
        has_bit(@left, bit) == (has_bit(old @left, bit) and bit != line)
      }
    } else {
      old @left == 0 and @left == 0
    }

    if @left == 0 { return none }
    line = @left.trailing_zeros()
    @left &= @left - 1
    line
  }
}

test "a set's lines come in order, and make it up again" (set: LineSet) {
  lines = lines_in(set).list()
  expect lines.is_sorted() and lines.size == set.count_ones()
  expect union(lines.map(line => only(line))) == set
}
