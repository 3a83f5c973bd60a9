// Where the patches that have to be kept apart lie so far. feuds.stet defines camps and groups.
//
// The quilt is covered from its top left corner, so a new patch can only meet others along its top
// and its left side. Each group has bitboards of the squares under its patches and beside them.
import ./basket { Basket }
import ./block { Spot }
import ./board { Board, RowNumber, max_run }
import ./dead_ends { mix }
import ./feuds { Feud, Feuds }

// The rules that a kind of patch is under.
pub type Rules {
  // This stands for its camps, and is 0 if it's in none.
  pub readonly fingerprint: u64,
  // Where its feuds are, and a copy of the first.
  start: u32,
  count: u32,
  first: Feud,
}

pub type Neighbors {
  feud_by_camp: List<Feud>,
  group_count: u32,
  feuds: List<Feud> = [],
  under: Board = Board.new(),
  // This one lies on its side, with a row for each column of the quilt.
  beside: Board = Board.new(),
}

pub fn Neighbors.new(basket: Basket) -> Neighbors {
  Feuds { groups, by_camp } = Feuds.new(basket)
  Neighbors { feud_by_camp: by_camp, group_count: u32(groups.size) }
}

// Returns the rules for a patch that's in these camps.
pub fn Neighbors.enroll(edit self, camps: [Size]) -> Rules {
  var fingerprint: u64 = 0, feuds = Set<Feud>()
  for camp in camps {
    fingerprint = mix(fingerprint, u64(camp))
    _ = feuds.add(@feud_by_camp[camp])
  }

  start = u32(@feuds.size)
  @feuds.append(feuds.keys())
  Rules {
    fingerprint,
    start,
    count: u32(feuds.size),
    first: @feuds.get(start) else Feud { own: 0, foe: 0 },
  }
}

// Changes the quilt's size, while no patch is laid.
pub fn Neighbors.resize(edit self, width: u16, height: u16) {
  @under.resize(width, (Int(height) + 1) * @group_count)
  @beside.resize(height, (Int(width) + 1) * @group_count)
}

// The groups' rows take turns.
inline fn row_of(line: u16, group: u32, group_count: u32) -> RowNumber {
  Int(line) * group_count + group
}

// Most patches have one feud, and sides that are each one run of a board.
inline fn is_simple(rules: Rules, spot: Spot) -> Bool {
  rules.count == 1 and spot.width <= max_run and spot.height <= max_run
}

// Says whether a patch that's under these rules may lie here.
pub inline fn Neighbors.allow(self, rules: Rules, spot: Spot) -> Bool {
  if rules.count == 0 { return true }
  if not is_simple(rules, spot) { return @allow_any(rules, spot) }
  @under.overlap(row_of(spot.top, rules.first.foe, @group_count), spot.left, spot.width)
      | @beside.overlap(row_of(spot.left, rules.first.foe, @group_count), spot.top, spot.height)
    == 0
}

fn Neighbors.allow_any(self, rules: Rules, spot: Spot) -> Bool {
  var met: u64 = 0
  for feud in @feuds[rules.start..rules.start + rules.count] {
    (row, column) =
      (row_of(spot.top, feud.foe, @group_count), row_of(spot.left, feud.foe, @group_count))
    each_run(spot.left, spot.width, (x, length) => { met |= @under.overlap(row, x, length) })
    each_run(spot.top, spot.height, (y, length) => { met |= @beside.overlap(column, y, length) })
  }

  met == 0
}

inline fn each_run(from: u16, length: u16, visit: fn(u16, u16)) {
  for done in 0..Int(length) by max_run {
    visit(u16(from + done), u16(min(length - done, max_run)))
  }
}

// Records a patch that's been laid, or forgets one that was.
pub inline fn Neighbors.set(edit self, rules: Rules, spot: Spot, is_laid: Bool) {
  if rules.count == 0 { return }
  if not is_simple(rules, spot) { return @set_any(rules, spot, is_laid) }
  (row, column) = edges_of(spot, rules.first.own, @group_count)
  @under.set(row, spot.left, spot.width, is_laid)
  @beside.set(column, spot.top, spot.height, is_laid)
}

fn Neighbors.set_any(edit self, rules: Rules, spot: Spot, is_laid: Bool) {
  for feud in @feuds[rules.start..rules.start + rules.count] {
    (row, column) = edges_of(spot, feud.own, @group_count)
    each_run(spot.left, spot.width, (x, length) => @under.set(row, x, length, is_laid))
    each_run(spot.top, spot.height, (y, length) => @beside.set(column, y, length, is_laid))
  }
}

// Returns the rows of the two boards that are just past a patch.
inline fn edges_of(spot: Spot, group: u32, group_count: u32) -> (RowNumber, RowNumber) {
  (
    row_of(spot.top + spot.height, group, group_count),
    row_of(spot.left + spot.width, group, group_count),
  )
}
