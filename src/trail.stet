// A scout makes a search ahead of its turn, with only a rough copy of the table of dead ends, and
// leaves a trail of what it looked up there and what it added. Checking a trail against the real
// table takes far less time than the search did.
import ./dead_ends { DeadEnds, Hint, Hints, Memory, lookahead }
import ./moves { Filler, Move }
import ./rack { Shape }
import ./sizes { Attempt, Counts }
import ./walk { Ending, Walk }

// What the scout did at a remainder. A move that needed too much filler leaves no mark.
pub const entered = 0
pub const passed = 1  // It took it for a dead end.
pub const left = 2    // It found it to be a dead end.

// A mark holds one of those, the move that led there, and how many moves had been made before.
pub type Mark { bits: u32 }

const move_bits = 12

// A scout stops here, and leaves the rest of a longer search to be made in its turn.
pub const max_scouted_moves = 1 << 17

// A longer list could have more moves than a mark can hold, and it gets only a few searches.
pub fn can_scout(counts: Counts) -> Bool { counts.patches <= 1000 }

inline fn Mark.new(action: u32, move: Move, moves_before: Int) -> Mark {
  require move < 1 << move_bits, 0 <= moves_before <= max_scouted_moves

  Mark { bits: action | (move << 2) | (u32(moves_before) << (2 + move_bits)) }
}

pub inline fn Mark.action(self) -> u32 { @bits & 3 }
pub inline fn Mark.move(self) -> Move { (@bits >> 2) % (1 << move_bits) }
pub inline fn Mark.moves_before(self) -> Int { @bits >> (2 + move_bits) }

// The first mark is for the empty quilt.
pub data Trail {
  marks: List<Mark> = [],
  remainders: List<u64> = [],  // One for each mark.
  ending: Ending = :gave_up,
  move_count: Int = 0,
}

// Adds the trail's dead ends to the table, from the mark `from` on. Returns the position of the
// first mark where the table disagrees, or that comes after `max_moves`, or else `to`.
pub fn Trail.confirm(self, edit dead_ends: DeadEnds, from: Size, to: Size, max_moves: Int) -> Size {
  (marks, remainders) = (@marks[..to], @remainders[..to])
  for at in from..min(from + lookahead, to) { dead_ends.prefetch(remainders[at]) }
  for at in from..to {
    dead_ends.prefetch(remainders[min(at + lookahead, to - 1)])
    (mark, remainder) = (marks[at], remainders[at])
    wrong_action = if dead_ends.has(remainder) { entered } else { passed }
    if mark.action() == wrong_action or mark.moves_before() >= max_moves { return at }
    dead_ends.add_if(remainder, mark.action() == left)
  }

  to
}

// Takes back the dead ends that the scout told of between two marks, which the real search didn't
// reach. Other scouts would otherwise go on to make the same mistakes.
pub fn Trail.retract(self, edit dead_ends: DeadEnds, from: Size, to: Size) {
  for at in from..to {
    if @marks[at].action() == left { dead_ends.tell(@remainders[at]) }
  }
}

// Returns the position of the mark where the scout left the remainder that it entered at `start`.
pub fn Trail.exit_of(self, start: Size) -> Size? {
  var depth = 0
  for at in start..@marks.size {
    depth += @marks[at].climb()
    if depth == 0 { return at }
  }

  none
}

// Returns how it changes the walk's level.
pub inline fn Mark.climb(self) -> Int { 1 - Int(@action()) }

type Notebook { hints: Hints, trail: Trail, news: List<Hint> = [] }

Notebook is Memory {
  inline fn prefetch(self, remainder: u64) { @hints.prefetch(remainder) }

  inline fn rules_out(edit self, remainder: u64, move: Move, moves_before: Int) -> Bool {
    is_known = @hints.has(remainder)
    @note(remainder, Mark.new(if is_known { passed } else { entered }, move, moves_before))
    is_known
  }

  inline fn remember(edit self, remainder: u64, moves_before: Int) {
    @hints.add(Hint.of(remainder))
    @news.push(Hint.of(remainder))
    @note(remainder, Mark.new(left, 0, moves_before))
  }
}

inline fn Notebook.note(edit self, remainder: u64, mark: Mark) {
  @trail.marks.push(mark)
  @trail.remainders.push(remainder)
}

pub type Scout { walk: Walk, filler: Filler, notebook: Notebook }

pub fn Scout.new(take walk: Walk, filler: Filler) -> Scout {
  Scout { walk, filler, notebook: Notebook { hints: Hints.new(), trail: Trail {} } }
}

// Returns the dead ends that it has found since it was last asked.
pub fn Scout.take_news(edit self) -> List<Hint> {
  news = copy @notebook.news
  @notebook.news.clear()
  news
}

// Tells it of dead ends that others have found.
pub fn Scout.hear(edit self, news: [Hint]) { @notebook.hints.add_all(news) }

pub fn Scout.survey(edit self, attempt: Attempt, order: [Shape]) -> Trail {
  edit trail = @notebook.trail
  trail.marks.clear()
  trail.remainders.clear()
  max_moves = min(attempt.max_moves, max_scouted_moves)
  ending = @walk.run(edit @notebook, Attempt { ..attempt, max_moves }, order, @filler)
  Trail { ..@notebook.trail, ending, move_count: @walk.move_count }
}
