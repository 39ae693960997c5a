import math
import random { Rng }
import ./model { Few }

type Answer = sums(List<F64>) | refused(Problem)

fn answer(assembler: fn() -> List<F64> fails Problem) -> Answer {
  Answer.sums(assembler() catch problem { return :refused(problem) })
}

fn mirrored(entries: [Entry]) -> List<Entry> {
  entries.map(entry => Entry { ..entry, row: entry.column, column: entry.row })
}

// Returns one triangle or both, with each entry in two shares.
fn in_any_form(lower: [Entry], edit rng: Rng) -> List<Entry> {
  shares = lower.flat_map(entry => [0.25, 0.75].map(share => Entry {
    ..entry,
    value: share * entry.value,
  }))

  match rng.below(3) {
    0 => shares
    1 => mirrored(shares)
    else => shares + mirrored(shares.filter(entry => entry.row != entry.column))
  }
}

// Makes a mistake that may or may not be refused.
fn spoil(edit entries: List<Entry>, size: Int, edit rng: Rng) {
  at = rng.below(entries.size)
  match rng.below(6) {
    0 => entries[at].value = [F64.nan(), F64.infinity(), 1e300, 0.0][rng.below(4)]
    1 => entries[at].value += [1e-17, 1e-13, 1e-9][rng.below(3)]
    2 => entries[at].row = rng.below(size + 2) - 1
    3 => entries[at] = mirrored([entries[at]])[0]
    4 => entries.push(Entry { ..mirrored([entries[at]])[0], value: [0.0, 1e-20][rng.below(2)] })
    else => rng.shuffle(edit entries)
  }
}

test "the sums and the refusals are the plain version's" (side: Few, seed: u64) {
  var rng = random.new(seed)
  size = 4 * (side + 1)
  lower = if rng.chance(0.5) { model.grid(4, side + 1) } else { model.random_matrix(size, seed) }
  var entries = in_any_form(lower, edit rng)
  places = Pattern.new(size, entries, 1)
  expect try_route(places, places.planned, entries, 1e-12) is not none

  for _ in 0..3 {
    expect answer(() => assemble(places, entries, 1e-12))
      == answer(() => assembly.assemble(places, entries, 1e-12))
    spoil(edit entries, size, edit rng)
  }
}

test "a sum is right to its last digit, however many entries it has" (count: u8, seed: u64) {
  var rng = random.new(seed), values = List<F64>()
  for _ in 0..10 * Int(count) { values.push((rng.float() - 0.3) * (10.0).powi(rng.below(9))) }
  entries = values.map(value => Entry { row: 0, column: 0, value })
  places = Pattern.new(1, entries)

  exact = math.exact_sum(values)
  expect (assemble(places, entries, 0.0)[0] - exact).abs() <= F64.epsilon() * exact.abs()
}
