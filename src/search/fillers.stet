// An issue made of just the pinned work and fillers, which is worked out with no search. A filler
// is a one-page piece, in no set, that no firm quota counts and no firm rule keeps apart from
// another.
//
// To the firm rules all fillers are alike, and one more never does harm. So all that matters is
// where they go, when there are too few for every page.
part of scoring

// Returns none unless every pin has a page. If any order of the pins and fillers keeps the recipe,
// this one does.
pub fn Scorer.with_fillers(edit self, pins: [Size]) -> List<Size>? {
  if pins.any(pin => @pinned_page(pin) is none) { return none }
  pinned = pins.sorted_by(pin => @pinned_page(pin) else panic("every pin has a page"))
  var waiting = @fillers().reversed()
  gaps = @gaps(pinned)
  var filling = List.filled(gaps.size, List<Size>())

  // The needs that end first are met first, each in its last gaps, where its fillers can do most
  // for the needs that follow. Then the rest go wherever there's room.
  anywhere = Need { first_gap: 0, last_gap: pinned.size, fillers: waiting.size }
  for need in @needs(pinned).sorted_by(it => it.last_gap) + [anywhere] {
    var lacking = need.fillers - filling[need.first_gap..need.last_gap + 1].sum(it => it.size)
    for gap in reverse need.first_gap..=need.last_gap {
      while lacking > 0 and filling[gap].size < gaps[gap].pages {
        filling[gap].push(waiting.pop() else break)
        lacking -= 1
      }
    }
  }

  for gap, pin in pinned { filling[gap].push(pin) }
  filling.flat_map(it => it)
}

// These are oldest first.
fn Scorer.fillers(self) -> List<Size> {
  var fillers = List.filled_by(@block_count(), at => Size(at))
  fillers.retain(block => @pages_of(block) == 1 and @pinned_page(block) is none)
  for rule in @rules {
    if rule.weight is not none { continue }
    match rule.measure {
      :total(total) => if total.is_quota { fillers.retain(block => total.shares[block] == 0) }
      :spacing(spacing) => {
        var bearers = List.filled(spacing.mark_count, 0)
        for mark in spacing.bears.items { bearers[mark] += 1 }
        fillers.retain(block => spacing.never_clashes(@members.starts[block], bearers))
      }
    }
  }

  fillers
}

// `bearers` says how many pieces bear each mark.
fn Spacing.never_clashes(self, piece: Size, bearers: [Int]) -> Bool {
  @shuns.of(piece).all(mark => bearers[mark] == @bears.of(piece).count(own => own == mark))
}

// These gaps need this many fillers among them. Gap n is the one just before pin n.
data Need { first_gap: Size, last_gap: Size, fillers: Int }

// What it takes to keep each pinned piece far enough from the last one that it clashes with.
fn Scorer.needs(self, pinned: [Size]) -> List<Need> {
  var needs = List<Need>()
  for rule in @rules {
    if rule.weight is not none { continue }
    :spacing(spacing) = rule.measure else continue
    reach = spacing.reach else continue

    // For each mark, the last pin that had it, and that piece's position among the pinned ones.
    var last_seen = Map<Size, (Size, Int)>(), position = 0
    for pin, block in pinned {
      (first, size) = (@members.starts[block], @members.of(block).size)
      for offset in 0..size {
        clashes = spacing.shuns.of(first + offset).filter_map(mark => last_seen.get(mark))
        (earlier_pin, earlier_position) = clashes.max() else continue
        between = position + offset - earlier_position - 1
        needs.push(Need { first_gap: earlier_pin + 1, last_gap: pin, fillers: reach - between })
      }

      for offset in 0..size {
        for mark in spacing.bears.of(first + offset) { last_seen[mark] = (pin, position + offset) }
      }

      position += size
    }
  }

  needs
}
