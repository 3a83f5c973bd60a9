// Makes a packer's searches with real threads, and again one after another with no crew. A scout's
// mistake seldom shows in the printed layout, so this compares all that the searches leave behind.
import random
import /src/basket { Apart, Basket, Patch }
import /src/bounds { Bounds }
import /src/crew { Progress }
import /src/search { Search }
import /src/target { Target }

const list_count = 36
const max_work = 80_000_000

fn random_basket(edit rng: random.Rng, count: Int, longest: Int) -> Basket {
  patches = List.filled_by(count, number => Patch {
    name: "p{number}",
    width: 1 + rng.below(longest),
    height: 1 + rng.below(longest),
    color: "red",
    is_upright: rng.below(3) == 0,
  })

  everyone = List.filled_by(count, i => Size(i))
  apart = List.filled_by(rng.below(4), _ => Apart {
    these: rng.sample(everyone, 1 + rng.below(count / 2)),
    those: rng.sample(everyone, 1 + rng.below(count / 2)),
  })

  Basket { patches, apart }
}

fn search_in_turn(edit search: Search, edit progress: Progress) {
  while progress.sizes.next() is some(attempt) {
    progress.order.shuffle()
    report = search.fill(attempt, progress.order.shapes)
    progress.sizes.charge(report.move_count)
    match report.outcome {
      :found(spots) => {
        progress.sizes.improve(spots)
        progress.spots = spots
      }
      :impossible => progress.sizes.rule_out(attempt)
      :gave_up => {}
    }
  }
}

fn do_threads_agree(seed: Int) -> Bool {
  var rng = random.new(u64(seed))
  (count, longest) = [(7, 6), (11, 12), (25, 9), (12, 70), (10, 250), (200, 30)][seed % 6]
  wanted = random_basket(edit rng, count, longest)
  var search = Search.new(wanted)
  if rng.below(3) == 0 { search.widen() }

  side = max(longest, wanted.area().isqrt())
  width = [Bounds {}, Bounds { low: side, high: side }][rng.below(2)]
  var alone = Progress.new(wanted, search, Target { width, max_work })
  (shared_search, together) = crew.run(search, alone)
  search_in_turn(edit search, edit alone)
  together.spots == alone.spots
    and together.sizes.attempts == alone.sizes.attempts
    and together.sizes.work_done == alone.sizes.work_done
    and together.sizes.is_finished() == alone.sizes.is_finished()
    and shared_search.dead_ends.slots == search.dead_ends.slots
}

fn main() -> u8 {
  for seed in 0..list_count {
    if not do_threads_agree(seed) {
      Console.print("threads gave another result for list {seed}")
      return 1
    }
  }

  0
}
