// Makes the searches on several cores, with just the results of making them one after another.
//
// Nearly every search gives up, so the next sizes are planned as if they all will, and scouts go
// ahead into them. One job at a time has the real table, and settles the searches in their order by
// following the scouts' trails. When one doesn't give up, the plans after it are dropped.
import parallel
import ./basket { Basket }
import ./dead_ends { Hint }
import ./moves { Filler }
import ./order { Order }
import ./paged { Paged }
import ./rect { Rect }
import ./search { Report, Search }
import ./sizes { Attempt, Counts, Sizes }
import ./target { Target }
import ./trail { Scout, Trail }
import ./walk { Walk }

// How far the searches have come.
pub data Progress {
  sizes: Sizes,
  order: Order,
  spots: List<Rect> = [],  // Those of the best layout.
}

// Where things stand before the first search.
pub fn Progress.new(basket: Basket, search: Search, target: Target) -> Progress {
  stock = search.walk.stock
  counts = Counts.new(basket, stock.rack.shapes)
  var sizes = Sizes.new(stock, target.width, target.height, counts, target.max_work, target.aim)
  if not target.to_beat.is_empty() { sizes.improve(target.to_beat) }
  Progress { sizes, order: Order.new(stock.rack.shapes), spots: target.to_beat }
}

// How the work is shared, in moves. None of this changes the result.
data Pace {
  // Starting the threads would slow a short run down, so it begins without them.
  alone: Int = 20_000,
  batch: Int = 600,
  // The scouts get no further ahead than this, since their trails take memory and go stale.
  lead: Int = 200_000,
  // Nor do they go on while the trails that are ready may need this many dead ends put right.
  backlog: Int = 2000,
}

const max_jobs = 4
const max_batches = 4  // For one job to settle.

// Makes every search that the sizes call for.
pub fn run(take search: Search, take progress: Progress) -> (Search, Progress) {
  var crew = Crew.new(search, progress, Pace {})
  while (crew.template is none or crew.moves_settled < crew.pace.alone)
      and crew.next() is some(job) {
    crew.finish(perform(job))
  }

  if crew.settled.sizes.has_next() {
    crew = parallel.work_through(
      crew,
      at_once: max_jobs,
      next: (edit agenda) => agenda.next(),
      run: (take job) => perform(job),
      finish: (edit agenda, take done) => agenda.finish(done),
    )
  }

  boxed = crew.search.take() else panic("every job has finished")
  (take boxed.value, take crew.settled)
}

type Plan { attempt: Attempt, order: Order, trail: Trail? = none }
type Batch { number: Int, plans: List<Plan>, moves: Int }

// The dead ends that one job found.
type News = Frozen<Paged<Hint>>

type Job = scout(number: Size, Box<Scout>, List<News>, Batch) | settle(Box<Search>, List<Batch>)

type Done = scouted(number: Size, Box<Scout>, News, Batch) | settled(Box<Search>, News, Settlement)

// The first `count` plans were made. All but the last of them gave up.
type Settlement { count: Size, last: Plan, report: Report, moves: Int }

type Crew {
  pace: Pace,
  search: Box<Search>?,  // It's none while a job has it.
  settled: Progress,
  moves_settled: Int = 0,
  // Fading sums, whose ratio says how often the scouts have been wrong lately.
  recent_moves: Int = 0,
  recent_news: Int = 0,
  // Where things will stand if every search that has been planned gives up.
  planned: Progress,
  moves_ahead: Int = 0,
  // The batches that are to be settled next, from `first_waiting` on. Each is none until its scout
  // is back.
  waiting: Deque<Batch?> = Deque(),
  first_waiting: Int = 0,
  // Scouts are made from this as they're needed. It's none if the list is too long for them.
  template: Box<Walk>?,
  filler: Filler,
  idle: List<(Size, Box<Scout>)> = [],
  inboxes: List<List<News>> = [],  // By the scout's number.
}

fn Crew.new(take search: Search, take progress: Progress, pace: Pace) -> Crew {
  Crew {
    pace,
    template: if trail.can_scout(progress.sizes.counts) { Box.of(search.walk) } else { none },
    filler: search.filler,
    search: Box.of(search),
    planned: Progress { sizes: progress.sizes, order: progress.order },
    settled: progress,
  }
}

fn Crew.next(edit self) -> Job? {
  if @search is not none {
    var batches = List<Batch>()

    // With no scout to wait for, it makes the next searches itself.
    if @waiting.is_empty() { batches.push(try @plan()) }
    while batches.size < max_batches
        and @waiting.first() is some(some(_))
        and @waiting.pop_front() is some(some(batch)) {
      batches.push(batch)
      @first_waiting += 1
    }

    if not batches.is_empty() { return :settle(try @search.take(), batches) }
  }

  if @template is none or @moves_ahead >= @pace.lead or @is_swamped() { return none }
  batch = try @plan()
  @waiting.push_back(none)
  (number, scout) = @idle.pop() else @new_scout()
  :scout(number, scout, replace(edit @inboxes[number], []), batch)
}

// If settling is what holds things up, more scouting would only make the trails staler.
fn Crew.is_swamped(self) -> Bool {
  var ready = 0
  for entry in @waiting { ready += (entry else break).moves }
  @search is none and i128(ready) * @recent_news > i128(@pace.backlog) * @recent_moves
}

fn Crew.plan(edit self) -> Batch? {
  var batch = Batch { number: @first_waiting + @waiting.size, plans: [], moves: 0 }
  while batch.moves < @pace.batch and @planned.sizes.next() is some(attempt) {
    @planned.sizes.charge(attempt.max_moves)
    @planned.order.shuffle()
    batch.plans.push(Plan { attempt, order: @planned.order })
    batch.moves += attempt.max_moves
  }

  @moves_ahead += batch.moves
  if batch.plans.is_empty() { none } else { batch }
}

fn Crew.new_scout(edit self) -> (Size, Box<Scout>) {
  walk = @template else panic("the list is too long for scouts")
  @inboxes.push([])
  (@inboxes.size - 1, Box.of(Scout.new(walk.value, @filler)))
}

fn perform(take job: Job) -> Done {
  match take job {
    :scout(number, boxed, inbox, planned) => {
      var scout = boxed, batch = planned
      for news in inbox { scout.hear(news) }
      for edit plan in batch.plans { plan.trail = scout.survey(plan.attempt, plan.order.shapes) }
      news = Frozen.of(scout.take_news())
      :scouted(number, scout, news, batch)
    }
    :settle(boxed, batches) => {
      var search = boxed
      settlement = settle(edit search, batches)
      news = Frozen.of(search.take_news())
      :settled(search, news, settlement)
    }
  }
}

fn settle(edit search: Search, take batches: List<Batch>) -> Settlement {
  var count = 0, moves = 0
  total = batches.sum(batch => batch.plans.size)
  for batch in take batches {
    for plan in take batch.plans {
      report = match plan.trail {
        some(trail) => search.follow(plan.attempt, plan.order.shapes, trail)
        none => search.fill(plan.attempt, plan.order.shapes)
      }

      (count, moves) = (count + 1, moves + report.move_count)
      if count == total or report.outcome is not :gave_up {
        return Settlement { count, last: plan, report, moves }
      }
    }
  }

  panic("a batch is never empty")
}

fn Crew.finish(edit self, take done: Done) {
  match take done {
    :scouted(number, scout, news, batch) => {
      @tell(news, except: number)
      @idle.push((number, scout))
      position = batch.number - @first_waiting
      if position >= 0 { @waiting[position] = batch }
    }
    :settled(search, news, settlement) => {
      @tell(news, except: none)
      @search = search
      @recent_moves += settlement.moves - @recent_moves / 16
      @recent_news += news.size - @recent_news / 16
      @record(settlement)
    }
  }
}

// A scout that's been idle for this many jobs misses the news of later ones.
const max_inbox = 1024

fn Crew.tell(edit self, news: News, except: Size?) {
  for number, edit inbox in @inboxes {
    if except != number and inbox.size < max_inbox { inbox.push(news) }
  }
}

fn Crew.record(edit self, take settlement: Settlement) {
  edit sizes = @settled.sizes
  (last, report) = (settlement.last.attempt, settlement.report)
  for made in 1..=settlement.count {
    attempt = sizes.next() else panic("it was planned")
    if made == settlement.count and attempt != last { panic("the plan has gone astray") }
    sizes.charge(if made < settlement.count { attempt.max_moves } else { report.move_count })
  }

  @settled.order = settlement.last.order
  @moves_settled += settlement.moves
  @moves_ahead -= settlement.moves
  match report.outcome {
    :found(spots) => {
      sizes.improve(spots)
      @settled.spots = spots
    }
    :impossible => sizes.rule_out(last)
    :gave_up => return
  }

  @planned = Progress { sizes: @settled.sizes, order: @settled.order }
  @moves_ahead = 0
  @first_waiting += @waiting.size
  @waiting.clear()
}
