// Where the patches that have to be kept apart lie so far. Each apart rule has two camps, numbered
// 2 * rule and 2 * rule + 1. Camps with the same patches are one group.
//
// The quilt is covered from its top left corner, so a new patch can only meet others along its top
// and its left side. Each group has bitboards of the squares under its patches and beside them.
import ./basket { Basket, Side }
import ./board { Board }
import ./dead_ends { mix }
import ./rect { Rect }

// Returns the camps that each patch is in.
pub fn camps_by_patch(basket: Basket) -> List<List<Size>> {
  var camps = List.filled(basket.patches.size, List<Size>())
  for number, rule in basket.apart {
    for patch in rule.these { camps[patch].push(2 * number) }
    for patch in rule.those { camps[patch].push(2 * number + 1) }
  }

  camps
}

// A patch is in the group `own`, and mustn't share an edge with one in the group `foe`.
type Feud { own: u32, foe: u32 }

// The rules that a kind of patch is under.
pub type Rules {
  // This stands for its camps, and is 0 if it's in none.
  pub readonly fingerprint: u64 = 0,
  // Where its feuds are.
  first: u32 = 0,
  end: u32 = 0,
}

pub type Neighbors {
  group_by_camp: List<u32>,
  group_count: u32,
  feuds: List<Feud> = [],
  under: Board = Board.new(),
  // This one lies on its side, with a row for each column of the quilt.
  beside: Board = Board.new(),
}

pub fn Neighbors.new(basket: Basket) -> Neighbors {
  var groups = Map<List<Size>, u32>(), group_by_camp = List<u32>()
  for rule in basket.apart {
    group_by_camp.push(groups.get_or_insert(rule.these, u32(groups.size)))
    group_by_camp.push(groups.get_or_insert(rule.those, u32(groups.size)))
  }

  Neighbors { group_by_camp, group_count: u32(groups.size) }
}

// Returns the rules for a patch that's in these camps.
pub fn Neighbors.enroll(edit self, camps: [Size]) -> Rules {
  var fingerprint: u64 = 0, feuds = Set<Feud>()
  for camp in camps {
    fingerprint = mix(fingerprint, u64(camp))
    _ = feuds.add(Feud { own: @group_by_camp[camp], foe: @group_by_camp[camp ^ 1] })
  }

  first = u32(@feuds.size)
  @feuds.append(feuds.keys())
  Rules { fingerprint, first, end: u32(@feuds.size) }
}

// Changes the quilt's size, while no patch is laid.
pub fn Neighbors.resize(edit self, width: Side, height: Side) {
  @under.resize(u32(width), (height + 1) * @group_count)
  @beside.resize(u32(height), (width + 1) * @group_count)
}

// The groups' rows take turns.
inline fn row_of(line: Int, group: u32, group_count: u32) -> Size { line * group_count + group }

// Says whether a patch that's under these rules may lie here.
pub inline fn Neighbors.allow(self, rules: Rules, spot: Rect) -> Bool {
  var met: u64 = 0
  for at in rules.first..rules.end {
    foe = @feuds[at].foe
    met |= @under.overlap(row_of(spot.top, foe, @group_count), spot.left, spot.width())
    met |= @beside.overlap(row_of(spot.left, foe, @group_count), spot.top, spot.height())
  }

  met == 0
}

// Records a patch that's been laid.
pub inline fn Neighbors.add(edit self, rules: Rules, spot: Rect) {
  for at in rules.first..rules.end {
    own = @feuds[at].own
    @under.add(row_of(spot.bottom, own, @group_count), spot.left, spot.width())
    @beside.add(row_of(spot.right, own, @group_count), spot.top, spot.height())
  }
}

pub inline fn Neighbors.remove(edit self, rules: Rules, spot: Rect) {
  for at in rules.first..rules.end {
    own = @feuds[at].own
    @under.remove(row_of(spot.bottom, own, @group_count), spot.left, spot.width())
    @beside.remove(row_of(spot.right, own, @group_count), spot.top, spot.height())
  }
}
