// Says whether two patches have to be kept apart, in a time that doesn't grow with the rules.
import ./basket { Basket }

// A group is the patches that a word of an apart line stands for. So a patch is in at most two, for
// its name and its color.
pub type Foes { groups_by_patch: List<List<Size>>, feuds: Set<(Size, Size)> }

pub fn Foes.new(basket: Basket) -> Foes {
  var groups = Map<List<Size>, Size>(), feuds = Set<(Size, Size)>()
  for rule in basket.apart {
    these: Size = groups.get_or_insert(rule.these, groups.size)
    those: Size = groups.get_or_insert(rule.those, groups.size)
    feuds.extend([(these, those), (those, these)])
  }

  var groups_by_patch = List.filled(basket.patches.size, List<Size>())
  for patches, group in groups {
    for patch in patches { groups_by_patch[patch].push(group) }
  }

  Foes { groups_by_patch, feuds }
}

pub fn Foes.is_empty(self) -> Bool { @feuds.is_empty() }

pub fn Foes.has(self, a: Size, b: Size) -> Bool {
  @groups_by_patch[a].any(own => @groups_by_patch[b].any(other => @feuds.has((own, other))))
}
