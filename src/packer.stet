// Packs a basket, carries out its swaps and checks the result. To find the layout, each of these
// adds one thing to the next:
//
//   fallbacks.pack_or_try_coarser_grid  tries the coarsest grid, if there's no layout
//   fallbacks.pack_or_try_sashing       tries sashing of 1, if patches are kept apart
//   as_asked.pack_as_asked              adds any frame, the filler and the sewing order
//   layout.find_layout                  transposes a quilt that has to be wide
//   layout.search_then_try_rows         takes plain rows or columns, if they're better
//   layout.search_sizes                 makes the searches
import ./basket { Basket }
import ./fallbacks { pack_or_try_coarser_grid }
import ./goal { Goal, Packing }
import ./sewing
import ./swapping

pub fn pack(basket: Basket, goal: Goal) -> Packing {
  claim if succeeds { result.pattern.keeps_every_rule(basket) }
  claim if succeeds { result.pattern.is_within(goal.width, goal.height) }
  claim if succeeds { goal.framing.is_kept_by(result.pattern, basket.patches.size) }

  var packing = pack_or_try_coarser_grid(basket, goal) catch sewing.NoSeam(_) {
    panic("the layout can't be sewn")
  }

  swapping.carry_out(basket.swaps, edit packing.pattern)
  packing.pattern.check(basket, goal.width, goal.height) catch flaw {
    fail swapping.find_fault(basket, packing.pattern)
      else panic("the layout breaks a rule: {flaw.name}")
  }

  goal.framing.check(packing.pattern, basket.patches.size) catch flaw {
    panic("the frame breaks a rule: {flaw.name}")
  }

  packing
}
