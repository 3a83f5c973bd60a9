// Makes patches trade places in a pattern that has been found.
import ./basket { Basket, Swap }
import ./pattern { Pattern }

// Carries out the swaps from first to last.
pub fn carry_out(swaps: [Swap], edit pattern: Pattern) {
  claim pattern.quilt == old pattern.quilt and pattern.pieces.size == old pattern.pieces.size
  claim every n, piece in pattern.pieces { (old pattern).pieces.get(origin(n, swaps)) == piece }
  claim has_same_seams(pattern, old pattern)

  // A piece that no swap names stays where it was.
  claim every n, piece in pattern.pieces {
    piece == (old pattern).pieces[n] or any swap in swaps { swap.first == n or swap.second == n }
  }

  if swaps.is_empty() { return }
  for swap in swaps { pattern.pieces.swap(swap.first, swap.second) }

  // A step has to sew whichever piece now lies where its own did. Undoing the swaps finds that one.
  var successors = List.filled_by(pattern.pieces.size, n => Size(n))
  for k, swap in reverse swaps {
    invariant every n, successor in successors {
      successor < successors.size and origin(successor, swaps) == origin(n, swaps[..k])
    }

    successors.swap(swap.first, swap.second)
  }

  for edit step in pattern.steps {
    if step.first < successors.size { step.first = successors[step.first] }
    if step.second < successors.size { step.second = successors[step.second] }
  }
}

// Returns the piece that first lay where piece `n` lies after the swaps.
spec fn origin(n: Int, swaps: [Swap]) -> Int {
  last = swaps.last() else return n
  partner = if n == last.first { last.second } else if n == last.second { last.first } else { n }
  origin(partner, swaps[..swaps.size - 1])
}

// Step for step, they join the same two rectangles in the same way.
spec fn has_same_seams(pattern: Pattern, before: Pattern) -> Bool {
  pattern.steps.size == before.steps.size and every k, step in pattern.steps {
    (step.direction, step.whole) == (before.steps[k].direction, before.steps[k].whole)
      and is_same_part(pattern, step.first, before, before.steps[k].first)
      and is_same_part(pattern, step.second, before, before.steps[k].second)
  }
}

spec fn is_same_part(pattern: Pattern, part: Size, before: Pattern, old_part: Size) -> Bool {
  if before.pieces.get(old_part) is some(piece) {
    pattern.pieces.get(part) == piece
  } else {
    part == old_part
  }
}

// The rule that a swap left broken, with the names of the patches.
type Harm = turned(Text) | together(Text, Text)

// `line` is the number of the swap's line in the list.
pub type BadSwap { line: Int, harm: Harm }

pub fn BadSwap.message(self) -> Text {
  outcome = match @harm {
    :turned(name) => "leave {name} turned, but it has to stay upright"
    :together(a, b) => "put {a} next to {b}, but they have to be kept apart"
  }

  "line {@line}: this swap would {outcome}"
}

// For a pattern that failed its check, returns the swap that left an upright patch turned, or two
// patches together that are kept apart. That's the last to move the patch, or either of the two. Of
// several such swaps it returns the first, and it returns none if the swaps aren't at fault.
pub fn find_fault(basket: Basket, pattern: Pattern) -> BadSwap? {
  (patches, pieces) = (basket.patches, pattern.pieces)
  var last_lines = List.filled(patches.size, 0)  // 0 is for a patch that no line moved.
  for swap in basket.swaps {
    (last_lines[swap.first], last_lines[swap.second]) = (swap.line, swap.line)
  }

  var harm: Harm? = none, line = Int.max_value()
  for n, patch in patches {
    if last_lines[n] < line and patch.is_upright and pieces[n].width() != patch.width {
      (harm, line) = (Harm.turned(patch.name), last_lines[n])
    }
  }

  for rule in basket.apart {
    for a in rule.these {
      for b in rule.those {
        last_line = max(last_lines[a], last_lines[b])
        if last_line < line and a != b and pieces[a].touches(pieces[b]) {
          (harm, line) = (Harm.together(patches[a].name, patches[b].name), last_line)
        }
      }
    }
  }

  if line == 0 { return none }
  BadSwap { line, harm: try harm }
}
