import random
import ./cache
import ./recipe { Entry }

type Plain = Checkpoint<Int>

data Case { offered: List<Plain>, weights: List<F64>, budget: Size }

// Has ten steps whose costs differ widely, a few of which are edited much more than the rest.
fn random_case(edit rng: random.Rng, sizes: [Size]) -> Case {
  var offered = List<Plain>(), total_cost = 0.0
  for depth in 1..=10 {
    total_cost += [1.0, 1.0, 2.0, 5.0, 20.0, 100.0][rng.below(6)]
    offered.push(Plain {
      depth,
      size: sizes[rng.below(sizes.size)],
      total_cost,
      value: Frozen.of(0),
    })
  }

  weights = List.filled_by(11, _ => [1.0, 1.0, 1.0, 10.0, 50.0][rng.below(5)])
  Case { offered, weights, budget: 10 + rng.below(40) }
}

// Tries each edit in turn. weights[n] is for the one that leaves n steps as they were.
fn plain_saving(kept: [Plain], weights: [F64]) -> F64 {
  var saving = 0.0
  for intact, weight in weights {
    saving += weight
      * (kept.last_where(checkpoint => checkpoint.depth <= intact)?.total_cost else 0.0)
  }

  saving
}

// Tries every subset.
fn best_saving(case: Case) -> F64 {
  var best = 0.0
  for subset in 0..(1 << case.offered.size) {
    kept = case.offered.filter(checkpoint => ((subset >> (checkpoint.depth - 1)) & 1) == 1)
    if kept.sum(checkpoint => checkpoint.size) <= case.budget {
      best = max(best, plain_saving(kept, case.weights))
    }
  }

  best
}

// Offers the results one at a time, as a render does, and compares what's left with the best set.
fn share_of_best(case: Case) -> F64 {
  var survival = copy case.weights
  for depth in reverse 0..10 { survival[depth] += survival[depth + 1] }
  priorities = Priorities { survival: Frozen.of(survival), pinned: PinnedDepths.empty() }
  var kept = cache.Cache<Int>.new(case.budget, proof_only(range_list(0, 10)))
  for checkpoint in case.offered { kept.offer(checkpoint, priorities) }

  saving = plain_saving(kept.checkpoints, case.weights)
  expect expected_saving(kept.checkpoints, priorities) == saving
  best = best_saving(case)
  if best == 0.0 { 1.0 } else { saving / best }
}

fn expect_shares(sizes: [Size], mean: F64, worst: F64) {
  var rng = random.new(1), total = 0.0, lowest = 1.0
  for _ in 0..200 {
    share = share_of_best(random_case(edit rng, sizes))
    total += share
    lowest = min(lowest, share)
  }

  expect total / 200.0 >= mean and lowest >= worst
}

test "results of one size save nearly as much as the best choice" {
  expect_shares([10], mean: 0.99, worst: 0.95)
}

test "results of mixed sizes save nearly as much as the best choice, on average" {
  expect_shares([3, 5, 8, 12, 15, 20], mean: 0.97, worst: 0.7)
  expect_shares([1, 2, 5, 20, 40], mean: 0.97, worst: 0.7)
}

// The tests above draw the same 200 cases each time. This was the worst of 60,000 others. The third
// result takes nearly all the room, and is worth more than any one of those that come after it.
test "one large result can keep out several that would save almost twice as much together" {
  sizes: List<Size> = [20, 20, 20, 5, 5, 15, 3, 8, 12, 8]
  total_costs = [1.0, 2.0, 22.0, 23.0, 25.0, 26.0, 27.0, 127.0, 147.0, 247.0]
  offered = List.filled_by(10, index => Plain {
    depth: index + 1,
    size: sizes[index],
    total_cost: total_costs[index],
    value: Frozen.of(0),
  })

  weights: List<F64> = [1.0, 1.0, 50.0, 50.0, 1.0, 10.0, 1.0, 50.0, 10.0, 1.0, 10.0]
  expect 0.54 < share_of_best(Case { offered, weights, budget: 21 }) < 0.55
}

// Makes the same greedy choice the slow way, by working out every saving afresh for each drop.
// The results at the fixed depths all fit, and stay.
fn plain_select(case: Case, fixed: [Size] = []) -> List<Plain> {
  room = case.budget - plain_size(case.offered.filter(checkpoint => fixed.has(checkpoint.depth)))
  fitting =
    case.offered.filter(checkpoint => fixed.has(checkpoint.depth) or checkpoint.size <= room)
  var kept = copy fitting, dropped = List<Plain>()
  while plain_size(kept) > case.budget {
    excess = plain_size(kept) - case.budget
    droppable = kept.filter(checkpoint => checkpoint.size > 0 and not fixed.has(checkpoint.depth))
    cheapest = droppable.min_by(checkpoint => {
      loss =
        plain_saving(kept, case.weights) - plain_saving(all_but(kept, checkpoint), case.weights)
      loss / F64(min(checkpoint.size, excess))
    }) else panic("results that are over the budget take some room")

    dropped.push(cheapest)
    kept = all_but(kept, cheapest)
  }

  for checkpoint in reverse dropped {
    if plain_size(kept) + checkpoint.size <= case.budget { kept.push(checkpoint) }
  }

  kept.sort_by(checkpoint => checkpoint.depth)
  for checkpoint in fitting {
    if fixed.has(checkpoint.depth) { continue }
    others = all_but(fitting, checkpoint)
    if plain_size(others) <= case.budget
        and plain_saving(others, case.weights) > plain_saving(kept, case.weights) {
      kept = others
    }
  }

  kept
}

fn plain_size(checkpoints: [Plain]) -> Int { checkpoints.sum(checkpoint => checkpoint.size) }

fn all_but(checkpoints: [Plain], unwanted: Plain) -> List<Plain> {
  checkpoints.filter(checkpoint => checkpoint.depth != unwanted.depth)
}

// A checkpoint has no ==, since one of its fields is only for proofs. These are all the others.
fn fields_of(checkpoints: [Plain]) -> List<(Size, Size, F64, Int)> {
  checkpoints.map(kept => (kept.depth, kept.size, kept.total_cost, kept.value.value))
}

// The numbers are small and whole, so the arithmetic is exact, and ties and zeros are common.
type Digit = Int where 0 <= it <= 9
data Figures { cost: Digit, size: Digit, weight: Digit }
type FewFigures = List<Figures> where it.size <= 20

// The budget is some tenths of what all the results would take.
fn case_of(figures: [Figures], tenths: Digit) -> Case {
  var offered = List<Plain>(), total_cost = 0.0
  for index, step in figures {
    total_cost += F64(step.cost)
    offered.push(Plain { depth: index + 1, size: step.size, total_cost, value: Frozen.of(0) })
  }

  weights = [1.0] + figures.map(step => F64(step.weight))
  Case { offered, weights, budget: plain_size(offered) * tenths / 10 }
}

fn selected(case: Case, pinned: PinnedDepths) -> List<Plain> {
  survival = List.filled_by(case.weights.size, depth => case.weights[depth..].sum())
  select(case.offered, case.budget, Priorities { survival: Frozen.of(survival), pinned })
}

test "the choice is the same as if every result were priced again after each drop" (
  figures: FewFigures,
  tenths: Digit,
) {
  case = case_of(figures, tenths)
  expect fields_of(selected(case, PinnedDepths.empty())) == fields_of(plain_select(case))
}

test "that choice is made among the pinned results alone, and then among the rest beside them" (
  figures: FewFigures,
  tenths: Digit,
  flags: [Bool; 20],
) {
  entries = figures.map(step => Entry { step, is_enabled: true })
  depths = PinnedDepths.new(entries, flags[..figures.size])

  case = case_of(figures, tenths)
  rivals = case.offered.filter(checkpoint => flags[checkpoint.depth - 1])
  winners = plain_select(Case { ..case, offered: rivals }).map(checkpoint => checkpoint.depth)
  left = case.offered.filter(result => winners.has(result.depth) or not flags[result.depth - 1])
  expect fields_of(selected(case, depths))
    == fields_of(plain_select(Case { ..case, offered: left }, fixed: winners))
}
