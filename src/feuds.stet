// The apart rules, as numbers. Each rule has two camps, numbered 2 * rule and 2 * rule + 1. Camps
// with the same patches are one group. So a patch is in at most two groups, for its name and its
// color, however many rules there are.
import ./basket { Basket }

// A patch in the group `own` mustn't share an edge with one in the group `foe`.
pub data Feud { own: u32, foe: u32 }

// `groups` has each group's patches and its number.
pub data Feuds { groups: Map<List<Size>, u32>, by_camp: List<Feud> }

pub fn Feuds.new(basket: Basket) -> Feuds {
  var groups = Map<List<Size>, u32>(), by_camp = List<Feud>()
  for rule in basket.apart {
    these: u32 = groups.get_or_insert(rule.these, u32(groups.size))
    those: u32 = groups.get_or_insert(rule.those, u32(groups.size))
    by_camp.extend([Feud { own: these, foe: those }, Feud { own: those, foe: these }])
  }

  Feuds { groups, by_camp }
}

// Returns the camps that each patch is in.
pub fn camps_by_patch(basket: Basket) -> List<List<Size>> {
  var camps = List.filled(basket.patches.size, List<Size>())
  for number, rule in basket.apart {
    for patch in rule.these { camps[patch].push(2 * number) }
    for patch in rule.those { camps[patch].push(2 * number + 1) }
  }

  camps
}
