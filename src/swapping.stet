// Makes patches trade places in a pattern that has been found.
import ./basket { Swap }
import ./pattern { Pattern }

// Carries out the swaps from first to last.
pub fn carry_out(swaps: [Swap], edit pattern: Pattern) {
  if swaps.is_empty() { return }
  for swap in swaps { pattern.pieces.swap(swap.first, swap.second) }

  // A step has to sew whichever piece now lies where its own did. Undoing the swaps finds that one.
  var successors = List.filled_by(pattern.pieces.size, n => Size(n))
  for swap in reverse swaps { successors.swap(swap.first, swap.second) }

  for edit step in pattern.steps {
    if step.first < successors.size { step.first = successors[step.first] }
    if step.second < successors.size { step.second = successors[step.second] }
  }
}
