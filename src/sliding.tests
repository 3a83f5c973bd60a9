// A model for patches that are kept apart, whose time doesn't depend on how long their sides are.
// It tries every way to cut the quilt, and slides the patches as far up and left as those cuts
// allow. Where two then touch that mustn't, it tries each way of parting them. Like the models in
// model.tests, it's written from SPEC.md, and shares no code with the search.
import random
import ./basket { Basket }
import ./model
import ./samples

// A place or a size, across and then down.
type Pair = [Int; 2]

// Along this axis, the patch `after` starts at least `gap` squares past the end of `before`.
type Rule { axis: Int, before: Int, after: Int, gap: Int = 0 }

// Returns the sizes that can be sewn, and couldn't be if they were any narrower or shorter.
pub fn smallest_quilts(basket: Basket) -> List<(Int, Int)> {
  var found = List<(Int, Int)>()
  everyone = List.filled_by(basket.patches.size, i => i)
  for turns in 0..1 << basket.patches.size {
    is_turned = everyone.map(i => (turns >> i) & 1 == 1)
    if everyone.any(i => is_turned[i] and basket.patches[i].is_upright) { continue }
    var sizes = basket.patches.map(patch => [Int(patch.width), Int(patch.height)])
    for i, edit size in sizes {
      if is_turned[i] { size.reverse() }
    }

    cut(basket, sizes, [everyone], [], edit found)
  }

  found.sorted()
}

// `uncut` has the groups of patches that no seam divides yet.
fn cut(
  basket: Basket,
  sizes: [Pair],
  uncut: [List<Int>],
  rules: [Rule],
  edit found: List<(Int, Int)>,
) {
  places = slide(sizes, rules) else return
  far = List.filled_by(2, axis => {
    List.filled_by(sizes.size, i => places[i][axis] + sizes[i][axis]).max() else 0
  })

  // More rules could only make it larger.
  if found.any(size => size.0 <= far[0] and size.1 <= far[1]) { return }

  if uncut.find_where(group => group.size > 1) is some(at) {
    group = uncut[at]
    for half in 1..(1 << group.size) - 1 {
      var near_side = List<Int>(), far_side = List<Int>()
      for k, patch in group {
        if (half >> k) & 1 == 1 { near_side.push(patch) } else { far_side.push(patch) }
      }

      for axis in 0..2 {
        seam = near_side.flat_map(before => far_side.map(after => Rule { axis, before, after }))
        cut(basket, sizes, uncut[at + 1..] + [near_side, far_side], rules + seam, edit found)
      }
    }
  } else if foes_that_touch(basket, sizes, places) is some((a, b)) {
    for parting in partings(a, b) + partings(b, a) {
      cut(basket, sizes, [], rules + parting, edit found)
    }
  } else {
    found.retain(size => size.0 < far[0] or size.1 < far[1])
    found.push((far[0], far[1]))
  }
}

// Two patches share no edge if there's a gap between them, or if they're clear along both axes.
fn partings(before: Int, after: Int) -> List<List<Rule>> {
  [
    [Rule { axis: 0, before, after, gap: 1 }],
    [Rule { axis: 1, before, after, gap: 1 }],
    [Rule { axis: 0, before, after }, Rule { axis: 1, before, after }],
    [Rule { axis: 0, before, after }, Rule { axis: 1, before: after, after: before }],
  ]
}

// Returns each patch's top left corner, or none if the rules go in a circle.
fn slide(sizes: [Pair], rules: [Rule]) -> List<Pair>? {
  var places = List.filled(sizes.size, [0, 0])
  for _ in 0..=sizes.size {
    var has_moved = false
    for rule in rules {
      least = places[rule.before][rule.axis] + sizes[rule.before][rule.axis] + rule.gap
      if places[rule.after][rule.axis] < least {
        (places[rule.after][rule.axis], has_moved) = (least, true)
      }
    }

    if not has_moved { return places }
  }

  none
}

fn foes_that_touch(basket: Basket, sizes: [Pair], places: [Pair]) -> (Int, Int)? {
  for rule in basket.apart {
    for a in rule.these {
      for b in rule.those {
        shared = List
          .filled_by(2, axis => {
            min(places[a][axis] + sizes[a][axis], places[b][axis] + sizes[b][axis])
              - max(places[a][axis], places[b][axis])
          })
          .sorted()

        if a != b and shared[0] == 0 and shared[1] > 0 { return (a, b) }
      }
    }
  }

  none
}

test "sliding finds just the sizes that trying every square does" (seed: u32) {
  var rng = random.new(seed)
  var wanted = samples.random_basket(edit rng, 4, 3)
  samples.add_random_rules(edit rng, edit wanted)
  smallest = smallest_quilts(wanted)
  for width in 1..=5 {
    for height in 1..=5 {
      expect smallest.any(size => size.0 <= width and size.1 <= height)
        == model.fits_somehow(wanted, width, height)
    }
  }
}
