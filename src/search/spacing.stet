// Counting the misses of an `apart` rule. This is the only part of a score that looks at each piece
// of a block, and it uses the marks that `Pairs.marks` gives them, as numbers.
part of scoring

// A piece can't follow one that it clashes with by `reach` places or fewer. There's a list of marks
// for each piece, in the order of the blocks.
data Spacing { bears: Lists, shuns: Lists, reach: Int?, mark_count: Size }

fn spacing_of(apart: Apart, drawer: [Piece], members: Lists) -> Spacing {
  var numbers = Map<Text, Size>(), bears = Lists {}, shuns = Lists {}
  for at in members.items {
    marks = apart.pairs.marks(drawer[at])
    bears.push_marks(marks.bears, edit numbers)
    shuns.push_marks(marks.shuns, edit numbers)
  }

  reach: Int? = if apart.distance is :pieces_between(needed) { needed } else { none }
  Spacing { bears, shuns, reach, mark_count: numbers.size }
}

fn Lists.push_marks(edit self, marks: [Text], edit numbers: Map<Text, Size>) {
  for mark in marks {
    unused = numbers.size
    @items.push(numbers.get_or_insert(mark, unused))
  }

  @starts.push(@items.size)
}

fn Spacing.misses(
  self,
  order: [Size],
  members: Lists,
  edit last_seen: List<Int>,
  edit clock: Int,
  edit steps: Int,
) -> Int {
  (start, reach) = (clock, @reach else members.items.size)
  var misses = 0

  // With no sets, each block is the piece of that number. This saves a fifth of a search's time.
  if members.size() == members.items.size {
    for at, piece in order {
      if @shuns_any_since(piece, last_seen, start + max(at - reach, 0)) { misses += 1 }
      steps += @record(piece, edit last_seen, start + at)
    }

    clock += order.size
    return misses
  }

  for block in order {
    // Only the pieces within reach of a set's ends can clash with anything. They're all checked
    // before any is recorded, so that they don't clash with each other.
    (first, end) = (members.starts[block], members.starts[block + 1])
    for piece in first..min(first + reach, end) {
      too_recent = max(clock + piece - first - reach, start)
      if @shuns_any_since(piece, last_seen, too_recent) { misses += 1 }
    }

    for piece in max(end - reach, first)..end {
      steps += @record(piece, edit last_seen, clock + piece - first)
    }

    clock += end - first
  }

  misses
}

inline fn Spacing.shuns_any_since(self, piece: Size, last_seen: [Int], time: Int) -> Bool {
  @shuns.of(piece).any(mark => last_seen[mark] >= time)
}

// Returns the steps that the piece has taken.
inline fn Spacing.record(self, piece: Size, edit last_seen: [Int], time: Int) -> Int {
  marks = @bears.of(piece)
  for mark in marks { last_seen[mark] = time }
  1 + 4 * marks.size
}
