// The search can miss a layout that it finds at once for a stricter request, with sashing or on a
// coarser grid. That one suits this request too, but if there's none, it shows nothing about this.
import ./as_asked { pack_as_asked, pack_framed }
import ./basket { Basket }
import ./framing { Framing }
import ./goal { Goal, NoLayout, Packing }
import ./rect { Rect }
import ./sewing

// Packs the patches on the grid that they're measured in, or failing that on the coarsest one.
pub fn pack_or_try_coarser_grid(basket: Basket, goal: Goal) -> Packing {
  // The coarse grid never replaces a layout, and gives no firm verdict.
  claim before lay_coarsely(_, _) { pack_or_try_sashing failed NoLayout.gave_up }
  claim if fails NoLayout.impossible {
    lay_coarsely never called and pack_or_try_sashing failed NoLayout.impossible
  }

  claim if succeeds and lay_coarsely never called {
    any pack_or_try_sashing(_, _) returned own { result == own }
  }

  claim if succeeds and lay_coarsely called and result.is_best {
    result.pattern.quilt == goal.least()
  }

  pack_or_try_sashing(basket, goal) catch NoLayout.gave_up {
    adopt(lay_coarsely(basket, goal) else fail NoLayout.gave_up, goal)
  }
}

// Packs the request as it was asked, and takes the layout for sashing of 1 if that's smaller.
fn pack_or_try_sashing(basket: Basket, goal: Goal) -> Packing {
  // The request's own layout is never lost, and only gives way to a smaller quilt.
  claim if fails NoLayout.gave_up { pack_as_asked failed NoLayout.gave_up }
  claim if succeeds {
    every pack_as_asked(_, _) returned own {
      result == own or result.pattern.quilt.area() < own.pattern.quilt.area()
    }
  }

  // Sashing gives no firm verdict.
  claim if fails NoLayout.impossible { pack_as_asked failed NoLayout.impossible }
  claim if succeeds and result.is_best {
    result.pattern.quilt == goal.least() or any pack_as_asked(_, _) returned own { result == own }
  }

  direct: Packing? = pack_as_asked(basket, goal) catch NoLayout.gave_up { none }
  if direct is some(packing) and packing.is_best { return packing }

  max_area = direct.map(packing => packing.pattern.quilt.area() - 1) else Int.max_value()
  if lay_sashed(basket, goal) is some(spots) {
    packing = adopt(spots, goal)
    if packing.pattern.quilt.area() <= max_area { return packing }
  }

  direct else fail NoLayout.gave_up
}

// Returns where the patches lie with sashing of 1, which keeps every two of them apart. The request
// has to be the same in all else, since other bounds would send the search another way.
fn lay_sashed(basket: Basket, goal: Goal) -> List<Rect>? {
  if basket.apart.is_empty() or goal.framing.sashing > 0 { return none }
  sashed = Goal { ..goal, framing: Framing { ..goal.framing, sashing: 1 } }

  // With no border, `adopt` trims the margins off, so effort that went into them would be wasted.
  keeps_margins = goal.framing.is_wanted()
  packing = pack_framed(basket, sashed, keeps_margins) catch NoLayout(_) { return none }
  packing.pattern.pieces[..basket.patches.size]
}

// Returns where the patches lie if they're packed on the coarsest grid that they can be measured
// in, which has far fewer places to try filler.
fn lay_coarsely(basket: Basket, goal: Goal) -> List<Rect>? {
  scale = basket.common_factor()
  if scale == 1 or goal.framing.is_wanted() { return none }
  coarse = Goal {
    ..goal,
    width: try goal.width.coarser(scale),
    height: try goal.height.coarser(scale),
  }

  packing = pack_or_try_sashing(basket.coarser(scale), coarse) catch NoLayout(_) { return none }
  packing.pattern.pieces[..basket.patches.size].map(spot => spot.scaled(scale))
}

// Makes the smallest allowed quilt round patches that were laid for another request. The goal has
// no sashing.
fn adopt(spots: [Rect], goal: Goal) -> Packing {
  pattern = if goal.framing.is_wanted() {
    sewing.plan_framed(goal.least(), spots, goal.framing)
  } else {
    hull = rect.around(spots)
    quilt = goal.least().union(Rect.at(0, 0, hull.width(), hull.height()))
    sewing.plan(quilt, spots.map(spot => spot.moved(-hull.left, -hull.top)))
  }

  Packing { pattern, is_best: pattern.quilt == goal.least() }
}
