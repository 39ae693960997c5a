// Solves with a chain's factor, which is stored as chain.stet says. Each step there waits for the
// last, so a long chain is cut into segments that threads can work on at the same time.

import parallel

// How many numbers ahead to fetch.
const lookahead = 512

// A longer segment would build up more rounding than a border is allowed, and need mending more
// often.
pub const usual_segment_size = 1024

// Every equation holds to within rounding. Threads are tried first, and their answer is checked.
pub fn solve(
  values: [F64],
  right_side: [F64],
  segment_size: Size = usual_segment_size,
) -> List<F64> {
  claim result.size == right_side.size
  proved require values.size == 2 * right_side.size - 1 and 0 < segment_size < 1 << 31
  claim never panics
  claim terminates

  var x = List.filled(right_side.size, 0.0)
  segments = Segments { values, size: segment_size, count: x.size.ceil_div(segment_size) }
  if segments.count == 1 or not segments.try_solve(right_side, edit x) {
    segments.solve_in_turn(right_side, edit x)
  }

  x
}

// A chain's factor, cut into `count` segments of `size` steps. The last may be shorter.
type Segments { values: [F64], size: Size, count: Size }
  claim 0 < @size < 1 << 31 and @values.size % 2 == 1 and @count == @steps().ceil_div(@size)

spec fn Segments.steps(self) -> Int { (@values.size + 1) / 2 }

// Returns the values from a segment's first on.
inline fn Segments.from(self, index: Int) -> [F64] {
  proved require 0 <= index < @count

  @values[2 * index * @size..]
}

// Each segment gets just what its neighbors found, so this can't miss an equation.
fn Segments.solve_in_turn(self, right_side: [F64], edit x: [F64]) {
  proved require right_side.size == @steps() and x.size == @steps()

  var load = 0.0, after = 0.0
  for index in 0..@count {
    given = right_side[index * @size..]
    load = without_dust(forward(@from(index), given, load, edit x.chunk_up_to(index, @size)))
  }

  for index in reverse 0..@count {
    after = without_dust(backward(@from(index), after, edit x.chunk_up_to(index, @size)))
  }
}

// A number this small has only a few digits. Rounding can keep it from dying away, and each step
// with it is very slow.
const dust = 1e-319

fn without_dust(number: F64) -> F64 {
  if number.abs() < dust { 0.0 } else { number }
}

// Solves the segments on several threads, and returns true if that meets every equation.
//
// What a segment passes to its neighbors is linear in what it gets from them, so a first pass
// predicts the borders. But it rounds differently from the solving, and leaves a gap at each one.
// If a gap shows in its equations, a correction is solved for in the same way, and added.
fn Segments.try_solve(self, right_side: [F64], edit x: [F64]) -> Bool {
  proved require right_side.size == @steps() and x.size == @steps()

  responses = parallel.filled_by(@count, index => {
    respond(@values.chunk_up_to(index, 2 * @size), right_side.chunk_up_to(index, @size))
  })

  borders = @predict_borders(index => responses[index])
  var gaps = @solve_between(borders, right_side, edit x)
  if @are_joined(gaps, x) { return true }
  @try_mend(responses, borders, edit gaps, edit x) and @are_joined(gaps, x)
}

// How much more a segment found than its borders predicted, in the load that it passes on and in
// its first solution.
type Gap { load: F64 = 0.0, solution: F64 = 0.0 }

// Solves each segment as if its borders were right, and returns its gap.
fn Segments.solve_between(self, borders: [Border], right_side: [F64], edit x: [F64]) -> List<Gap> {
  proved require borders.size == @count + 1 and right_side.size == @steps() and x.size == @steps()
  claim result.size == @count

  var gaps = List.filled(@count, Gap {})
  parallel.each_index(@count, index => {
    edit own = x.chunk_up_to(index, @size)
    given = right_side[index * @size..]
    gaps[index] = solve_segment(@from(index), given, borders[index], borders[index + 1], edit own)
  })

  gaps
}

inline fn solve_segment(
  values: [F64],
  right_side: [F64],
  before: Border,
  after: Border,
  edit x: [F64],
) -> Gap {
  proved require 0 < x.size <= right_side.size and 2 * x.size - 1 <= values.size

  load = forward(values, right_side, before.load, edit x)
  solution = backward(values, after.solution, edit x)
  Gap { load: load - after.load, solution: solution - before.solution }
}

// Adds a correction to the solution that these borders gave, and leaves what remains of the gaps.
// It returns false if the two cancel.
fn Segments.try_mend(
  self,
  responses: [Response],
  borders: [Border],
  edit gaps: [Gap],
  edit x: [F64],
) -> Bool {
  proved require responses.size == @count and borders.size == @count + 1 and gaps.size == @count
  proved require x.size == @steps()

  changes = @predict_borders(index => responses[index].for_correction(gaps[index]))

  // This is long enough that fetching ahead never reaches memory that another thread is writing.
  zeros = List.filled(2 * @size, 0.0)
  var are_slight = List.filled(@count, false)
  parallel.each_index(@count, index => {
    edit own = x.chunk_up_to(index, @size)
    edit gap = gaps[index]
    var change = List.filled(own.size, 0.0)
    (values, after) = (@from(index), changes[index + 1])
    added = solve_segment(values, zeros, changes[index], after, edit change)
    gap.load += added.load
    gap.solution += added.solution
    are_slight[index] =
      add_correction(values, change, after.solution, borders[index + 1].solution, edit own)
  })

  are_slight.all(is_slight => is_slight)
}

// What earlier steps add to a segment's first right-hand side, and its first unknown's solution.
type Border { load: F64 = 0.0, solution: F64 = 0.0 }

inline fn Segments.predict_borders(self, response_at: fn(Int) -> Response) -> List<Border> {
  claim result.size == @count + 1

  var borders = List.filled(@count + 1, Border {})
  for index in 0..@count {
    response = response_at(index)
    borders[index + 1].load = response.gain.mul_add(borders[index].load, response.load)
  }

  for index in reverse 0..@count {
    response = response_at(index)
    borders[index].solution = response.solution
      + response.compliance * borders[index].load
      + response.gain * borders[index + 1].solution
  }

  borders
}

// The fraction of an equation's terms that a border may put it off by. With a border on each side,
// and the rest of the rounding, it's then off by less than 1e-14.
const border_error = 3.5e-15

// Says whether the two equations at each border hold.
fn Segments.are_joined(self, gaps: [Gap], x: [F64]) -> Bool {
  proved require gaps.size == @count and x.size == @steps()

  for index in 1..@count {
    first = index * @size
    multiplier = @values[2 * first - 1].abs()
    before = multiplier * without_dust(gaps[index].solution).abs() / @values[2 * first - 2]
    after = multiplier * before + without_dust(gaps[index - 1].load).abs()
    if not (before <= border_error * @terms(first - 1, x)) { return false }
    if not (after <= border_error * @terms(first, x)) { return false }
  }

  true
}

// Adds up the sizes of the terms on an equation's left side.
fn Segments.terms(self, step: Int, x: [F64]) -> F64 {
  proved require 0 <= step < x.size == @steps()

  own = reach(x[step], @values.get(2 * step + 1) else 0.0, x.get(step + 1) else 0.0)
    / @values[2 * step]
  if step == 0 { return own }
  multiplier = @values[2 * step - 1]
  own + multiplier.abs() * reach(x[step - 1], multiplier, x[step]) / @values[2 * step - 2]
}

// Returns the size of a step's terms in the backward pass.
inline fn reach(solution: F64, multiplier: F64, next: F64) -> F64 {
  solution.abs() + (multiplier * next).abs()
}

// Adds a change to a segment's solution, and returns false if they cancel, which would magnify
// their rounding. The two numbers stand for them at the step after the segment's last.
simd fn add_correction(
  values: [F64],
  change: [F64],
  change_after: F64,
  after: F64,
  edit x: [F64],
) -> Bool {
  proved require 0 < x.size == change.size and 2 * x.size - 1 <= values.size

  for k, amount in change { x[k] += amount }

  last = x.size - 1
  link = values.get(2 * last + 1) else 0.0
  var canceled = Int(
    cancels(reach(change[last], link, change_after), reach(x[last], link, after + change_after))
  )
  pairs = values[..2 * last]
  for k in 0..last {
    multiplier = pairs[2 * k + 1]
    canceled += Int(
      cancels(reach(change[k], multiplier, change[k + 1]), reach(x[k], multiplier, x[k + 1]))
    )
  }

  canceled == 0
}

inline fn cancels(change: F64, total: F64) -> Bool { not (change <= 2.0 * total + dust) }

// A segment's part in the borders on each side of it.
type Response {
  load: F64,  // The load that it passes on, if it gets none.
  solution: F64,  // Its first solution, if it gets no load and the next segment's is 0.
  gain: F64,  // The fraction of a load that it passes on, and of a solution that it passes back.
  compliance: F64,  // What a load of 1 adds to its first solution.
}

// Returns the segment's part in a correction. That has no right-hand side, so what the segment
// gives its neighbors of its own accord is just its gap.
fn Response.for_correction(self, gap: Gap) -> Response {
  Response { ..self, load: gap.load, solution: gap.solution }
}

// A gain usually dies away, and is dropped before it's subnormal, which would be very slow.
const least_gain = 1e-290

simd fn respond(values: [F64], right_side: [F64]) -> Response {
  var response = Response { load: 0.0, solution: 0.0, gain: 1.0, compliance: 0.0 }
  var y = 0.0
  var multiplier = 0.0
  var k: Size = 0
  while k + 8 < right_side.size {
    right_side.prefetch(k + lookahead / 2)
    values.prefetch(2 * k + lookahead)
    values.prefetch(2 * k + lookahead + 8)
    (given, pairs) = (right_side[k..k + 8], values[2 * k..][..16])
    for i in 0..8 {
      y = (-multiplier).mul_add(y, given[i])
      multiplier = pairs[2 * i + 1]
      response.add_step(y, pairs[2 * i], multiplier)
    }

    if response.gain.abs() < least_gain { response.gain = 0.0 }
    k += 8
  }

  for last in k..right_side.size {
    y = (-multiplier).mul_add(y, right_side[last])
    multiplier = values.get(2 * last + 1) else 0.0  // The last step of all has no link.
    response.add_step(y, values[2 * last], multiplier)
  }

  Response { ..response, load: -multiplier * y }
}

// `y` is the step's right-hand side, less what the segment's earlier steps take off it.
inline fn Response.add_step(edit self, y: F64, inverse: F64, multiplier: F64) {
  weight = @gain * inverse
  @solution = weight.mul_add(y, @solution)
  @compliance = weight.mul_add(@gain, @compliance)
  @gain *= -multiplier
}

// Starts to solve a segment, given the load on its first step, and returns the load that it passes
// on. Meanwhile it fetches the next segment's right-hand side, since this thread is likely to take
// that one too.
simd fn forward(values: [F64], right_side: [F64], load: F64, edit x: [F64]) -> F64 {
  proved require 0 < x.size <= right_side.size and 2 * x.size - 1 <= values.size

  last = x.size - 1
  var y = right_side[0] + load
  given = right_side[1..x.size]
  pairs = values[..2 * last]
  for k in 0..last {
    right_side.prefetch(x.size + k)
    x[k] = y * pairs[2 * k]
    y = (-pairs[2 * k + 1]).mul_add(y, given[k])
  }

  x[last] = y * values[2 * last]
  -(values.get(2 * last + 1) else 0.0) * y
}

// Finishes it, given the solution of the step after its last, and returns that of its first.
// Meanwhile it fetches the next segment's values.
simd fn backward(values: [F64], after: F64, edit x: [F64]) -> F64 {
  proved require 0 < x.size and 2 * x.size - 1 <= values.size

  last = x.size - 1
  pairs = values[..2 * last]
  var solved = (-(values.get(2 * last + 1) else 0.0)).mul_add(after, x[last])
  x[last] = solved
  for k in reverse 0..last {
    values.prefetch(2 * (2 * last - k))
    solved = (-pairs[2 * k + 1]).mul_add(solved, x[k])
    x[k] = solved
  }

  solved
}
