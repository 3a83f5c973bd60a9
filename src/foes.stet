// Says whether two patches have to be kept apart, in a time that doesn't grow with the rules.
import ./basket { Basket }
import ./feuds { Feud, Feuds }

pub type Foes { groups_by_patch: List<List<u32>>, feuds: Set<Feud> }

pub fn Foes.new(basket: Basket) -> Foes {
  Feuds { groups, by_camp } = Feuds.new(basket)
  var groups_by_patch = List.filled(basket.patches.size, List<u32>())
  for patches, group in groups {
    for patch in patches { groups_by_patch[patch].push(group) }
  }

  Foes { groups_by_patch, feuds: Set.of(by_camp) }
}

pub fn Foes.is_empty(self) -> Bool { @feuds.is_empty() }

pub fn Foes.has(self, a: Size, b: Size) -> Bool {
  @groups_by_patch[a].any(own => @groups_by_patch[b].any(foe => @feuds.has(Feud { own, foe })))
}
