// Checks the answers for some ordinary models at their full size. Given `timed`, it checks how long
// they take too, which needs a machine that has nothing else to do.

import cholesky { Entry, Plan }
import /support/checks { check }
import /support/matrices { in_units, renumbered }
import /support/mesh { Mesh }
import /support/series { Network }

fn is_timed() -> Bool { Env.args().has("timed") }

type Times { factor: Duration, inverse: Duration }

// Factors and inverts a matrix, and returns the best times.
fn run(name: Str, plan: Plan, entries: [Entry], log_determinant: F64) -> Times {
  var best = Times { factor: 1h, inverse: 1h }
  for _ in 0..if is_timed() { 2 } else { 1 } {
    started = Clock.monotonic()
    factor = plan.factor(entries)
    factored = Clock.monotonic()
    inverse = factor.inverse()
    best.inverse = min(best.inverse, Clock.monotonic() - factored)
    best.factor = min(best.factor, factored - started)

    size = F64(plan.size())
    check(factor.stored_entries() == plan.factor_entries, "{name} stores what was predicted")
    check(
      factor.log_determinant().is_near(log_determinant, 1e-12 * log_determinant),
      "{name} has its log determinant",
    )
    check(inverse.trace(entries).is_near(size, 1e-10 * size), "{name} has its inverse")
  }

  Console.print(
    "{name}: {plan.factor_entries} entries, factor {best.factor.ms()} ms, inverse {best.inverse.ms()} ms"
  )
  best
}

fn check_at_most_twice(times: Times, other: Times) {
  if not is_timed() { return }
  check(times.factor <= other.factor * 2, "factoring takes at most twice as long")
  check(times.inverse <= other.inverse * 2, "inverting takes at most twice as long")
}

fn check_bar() {
  bar = Mesh { sides: [20, 20, 150] }
  (entries, log_determinant) = (bar.entries(27.0, 1.0), 196_144.361881659)
  shuffled = renumbered(entries, bar.shuffled())
  other = run("the shuffled bar", Plan.new(60_000, shuffled), shuffled, log_determinant)

  (chosen, supplied) = (Plan.new(60_000, entries), Plan.with_order(60_000, entries, bar.in_turn()))
  check(chosen.factor_entries <= 25_097_000, "the bar has no more fill than its band")
  check(supplied.factor_entries == 25_097_000, "the bar's band is predicted")
  check_at_most_twice(run("the bar", chosen, entries, log_determinant), other)
  check_at_most_twice(run("the bar in turn", supplied, entries, log_determinant), other)
}

fn check_dissected_cube() {
  cube = Mesh { sides: [63, 63, 63] }
  (entries, order, log_determinant) = (cube.entries(7.0), cube.dissected(), 468_179.866386063)
  plan = Plan.with_order(cube.size(), entries, order)
  check(plan.elimination_order() == order, "the cube's order is listed back")
  check(plan.factor_entries == 147_626_649, "the cube's entries are predicted")
  times = run("the dissected cube", plan, entries, log_determinant)

  reserved = Plan.with_order(cube.size(), cube.entries(7.0, 0.0), order)
  check(reserved.factor_entries == 163_800_861, "the reserved places' entries are predicted")
  if is_timed() {
    check_at_most_twice(
      times,
      run("the cube with reserved places", reserved, entries, log_determinant),
    )
  }
}

fn check_strong_diagonal() {
  cube = Mesh { sides: [48, 48, 48] }
  (weak, strong) = (cube.entries(7.0), cube.entries(10_006.0))
  plan = Plan.new(cube.size(), weak)
  other = run("a weak diagonal", plan, weak, 207_120.038497491)
  check_at_most_twice(run("a strong diagonal", plan, strong, 1_018_656.29447424), other)

  units = List.filled_by(cube.size(), at => (2.0).powi(300 * (at % 3 - 1)))
  var right_side = List.filled(cube.size(), 0.0)
  for Entry { row, column, value } in strong {
    right_side[row] += units[row] * value
    if row != column { right_side[column] += units[column] * value }
  }

  for at, value in plan.factor(in_units(strong, units)).solve(right_side) {
    check((value * units[at]).is_near(1.0, 1e-12), "a strong diagonal is solved in any units")
  }
}

// Plans and solves a network, and returns how long planning took.
fn check_network(network: Network, most_entries: Int) -> Duration {
  Network { name, size, entries, .. } = network
  started = Clock.monotonic()
  plan = Plan.new(size, entries)
  time = Clock.monotonic() - started
  Console.print("{name}: {plan.factor_entries} entries, plan {time.ms()} ms")
  check(plan.factor_entries <= most_entries, "{name} has little fill")
  check(time <= 5s or not is_timed(), "{name} is planned in a few seconds")

  x = plan.factor(entries).solve(List.filled(size, 1.0))
  check(x.all(value => value.is_near(1.0, 1e-10)), "{name} is solved")
  time
}

fn check_seasons() {
  half = check_network(series.seasonal(500_000, 365, step => step % 365), 6_400_000)
  whole = check_network(series.seasonal(1_000_000, 365, step => step % 365), 12_800_000)
  check(whole <= half * 3 or not is_timed(), "twice the length takes about twice the time")
}

fn check_heavy_links() {
  _ = check_network(series.seasonal(1_000_000, 52, step => step % 52), 17_400_000)
  _ = check_network(series.over_time(350, 24, () => true), 8_600_000)
}

fn main() {
  check_bar()
  check_dissected_cube()
  check_strong_diagonal()
  check_seasons()
  check_heavy_links()
}
