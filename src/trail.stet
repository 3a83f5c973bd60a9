// A scout makes a search ahead of its turn, with only a rough copy of the table of dead ends, and
// leaves a trail of what it looked up there and what it added. Checking a trail against the real
// table takes far less time than the search did.
import ./dead_ends { DeadEnds, Hint, Hints, Memory }
import ./moves { Filler, Move }
import ./paged { Paged }
import ./rack { Shape }
import ./sizes { Attempt, Counts }
import ./walk { Ending, Walk }

// What the scout did at a remainder. A move that needed too much filler leaves no mark.
pub const entered = 0
pub const passed = 1  // It took it for a dead end.
pub const left = 2    // It found it to be a dead end.

// `bits` has one of those, the move that led there, and how many moves had been made before. The
// remainder is in halves, so that a mark takes 12 bytes.
pub type Mark { low: u32, high: u32, bits: u32 }

const move_bits = 12

// A scout stops here, and leaves the rest of a longer search to be made in its turn.
pub const max_scouted_moves = 1 << 17

// A longer list could have more moves than a mark can hold, and it gets only a few searches.
pub fn can_scout(counts: Counts) -> Bool { counts.patches <= 1000 }

inline fn Mark.new(remainder: u64, action: u32, move: Move, moves_before: Int) -> Mark {
  require move < 1 << move_bits, 0 <= moves_before <= max_scouted_moves
  claim if action < 4 {
    result.remainder() == remainder
      and result.action() == action
      and result.move() == move
      and result.moves_before() == moves_before
  }

  Mark {
    low: u32(remainder % (1 << 32)),
    high: u32(remainder >> 32),
    bits: action | (move << 2) | (u32(moves_before) << (2 + move_bits)),
  }
}

pub inline fn Mark.remainder(self) -> u64 { u64(@low) | (u64(@high) << 32) }
pub inline fn Mark.action(self) -> u32 { @bits & 3 }
pub inline fn Mark.move(self) -> Move { (@bits >> 2) % (1 << move_bits) }
pub inline fn Mark.moves_before(self) -> Int { @bits >> (2 + move_bits) }

// The first mark is for the empty quilt.
pub data Trail { marks: Paged<Mark>, ending: Ending, move_count: Int }

// Adds the trail's dead ends to the table, from the mark `from` on. Returns the position of the
// first mark where the table disagrees, or that comes after `max_moves`, or else `to`.
pub fn Trail.confirm(self, edit dead_ends: DeadEnds, from: u32, to: u32, max_moves: Int) -> u32 {
  for at in from..min(from + lookahead, to) { dead_ends.prefetch(@marks.at(at).remainder()) }
  for at in from..to {
    if to - at > lookahead { dead_ends.prefetch(@marks.at(at + lookahead).remainder()) }
    mark = @marks.at(at)
    remainder = mark.remainder()
    wrong_action = if dead_ends.has(remainder) { entered } else { passed }
    if mark.action() == wrong_action or mark.moves_before() >= max_moves { return at }
    dead_ends.add_if(remainder, mark.action() == left)
  }

  to
}

// A slot is seldom in the cache, so it's asked for this many marks ahead.
const lookahead = 24

// Returns the position of the last mark where the scout looked in its table, or else 0.
pub fn Trail.last_lookup(self) -> u32 {
  for at in reverse 0..@marks.size {
    if @marks.at(at).action() != left { return at }
  }

  0
}

// Takes back the dead ends that the scout told of between two marks, which the real search didn't
// reach. Other scouts would otherwise go on to make the same mistakes.
pub fn Trail.retract(self, edit dead_ends: DeadEnds, from: u32, to: u32) {
  for at in from..to {
    mark = @marks.at(at)
    if mark.action() == left { dead_ends.tell(mark.remainder()) }
  }
}

// Returns the position of the mark where the scout left the remainder that it entered at `start`.
pub fn Trail.exit_of(self, start: u32) -> u32? {
  var depth = 0
  for at in start..@marks.size {
    depth += @marks.at(at).climb()
    if depth == 0 { return at }
  }

  none
}

// Returns how it changes the walk's level.
pub inline fn Mark.climb(self) -> Int { 1 - Int(@action()) }

type Notebook { hints: Hints, marks: Paged<Mark> = Paged.new(), news: Paged<Hint> = Paged.new() }

Notebook is Memory {
  inline fn prefetch(self, remainder: u64) { @hints.prefetch(remainder) }

  inline fn rules_out(edit self, remainder: u64, move: Move, moves_before: Int) -> Bool {
    is_known = @hints.has(remainder)
    @marks.push(Mark.new(remainder, if is_known { passed } else { entered }, move, moves_before))
    is_known
  }

  inline fn remember(edit self, remainder: u64, moves_before: Int) {
    @hints.add(Hint.of(remainder))
    @news.push(Hint.of(remainder))
    @marks.push(Mark.new(remainder, left, 0, moves_before))
  }
}

pub type Scout { walk: Walk, filler: Filler, notebook: Notebook }

pub fn Scout.new(take walk: Walk, filler: Filler) -> Scout {
  Scout { walk, filler, notebook: Notebook { hints: Hints.new() } }
}

// Returns the dead ends that it has found since it was last asked.
pub fn Scout.take_news(edit self) -> Paged<Hint> { replace(edit @notebook.news, Paged.new()) }

// Tells it of dead ends that others have found.
pub fn Scout.hear(edit self, news: Paged<Hint>) { @notebook.hints.add_all(news) }

pub fn Scout.survey(edit self, attempt: Attempt, order: [Shape]) -> Trail {
  max_moves = min(attempt.max_moves, max_scouted_moves)
  ending = @walk.run(edit @notebook, Attempt { ..attempt, max_moves }, order, @filler)
  Trail { marks: replace(edit @notebook.marks, Paged.new()), ending, move_count: @walk.move_count }
}
