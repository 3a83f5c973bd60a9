// Makes a pattern for just the request that it's given, with its frame if it has one.
import ./basket { Basket }
import ./goal { Goal, NoLayout, Packing }
import ./layout { find_layout }
import ./margins
import ./rect { Rect }
import ./sewing
import ./target { Target }

pub fn pack_as_asked(basket: Basket, goal: Goal) -> Packing {
  if goal.framing.is_wanted() { pack_framed(basket, goal) } else { pack_unframed(basket, goal) }
}

fn pack_unframed(basket: Basket, goal: Goal) -> Packing {
  layout = find_layout(basket, Target {
    width: goal.width,
    height: goal.height,
    max_work: goal.max_work(),
  })

  Packing { pattern: sewing.plan(layout.quilt, layout.spots), is_best: layout.is_best }
}

// Finds a layout to go inside the frame, and centers it. Unless it `keeps_margins`, it spends none
// of the goal's effort on making them wider.
pub fn pack_framed(basket: Basket, goal: Goal, keeps_margins: Bool = true) -> Packing {
  framing = goal.framing
  width = framing.inside(goal.width) else fail NoLayout.impossible
  height = framing.inside(goal.height) else fail NoLayout.impossible
  enlarged = framing.enlarge(basket) else fail NoLayout.impossible
  target = Target { width, height, max_work: goal.max_work(), aim: :least_filler(framing.rim()) }

  // Only the smallest size that's allowed can have room to spare both ways, since any other would
  // be trimmed. So that's the only one whose narrowest margin can be widened.
  room = Rect.at(0, 0, width.low, height.low)
  var layout = margins.lay_rows(enlarged, room) else find_layout(enlarged, target)
  if layout.quilt == room {
    layout.spots = margins.widen(enlarged, layout, if keeps_margins { target.max_work } else { 0 })
  }

  Packing {
    pattern: sewing.plan_framed(goal.least(), layout.spots, framing),
    is_best: layout.is_best,
  }
}
