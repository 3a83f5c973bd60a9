import random
import ./bounds { Bounds }
import ./samples

// A test has only one thread, so this plays the part of several.
test "jobs that overlap and finish in any order give what one thread gives" (seed: u32) {
  var rng = random.new(seed)
  var wanted = samples.random_basket(edit rng, 14, 8)
  samples.add_random_rules(edit rng, edit wanted)
  side = Bounds { high: 10 + rng.below(30) }
  var search = Search.new(wanted)
  if rng.below(3) == 0 { search.widen() }
  progress = Progress.new(wanted, search, Target { width: side, height: side, max_work: 3_000_000 })
  pace = Pace { batch: 1 + rng.below(500), lead: 1 + rng.below(5000), backlog: rng.below(500) }
  var crew = Crew.new(search, progress, pace), running = List<Job>()
  loop {
    while running.size < max_jobs and crew.next() is some(job) { running.push(job) }
    if running.is_empty() { break }
    crew.finish(perform(running.swap_remove(rng.below(running.size))))
  }

  (together, (lone_search, alone)) = (crew.settled, run(search, progress))
  expect crew.search is some(shared_search)
    and shared_search.dead_ends.slots == lone_search.dead_ends.slots
  expect together.spots == alone.spots and together.order.shapes == alone.order.shapes
  expect together.sizes.work_done == alone.sizes.work_done
  expect together.sizes.is_finished() == alone.sizes.is_finished()
}
