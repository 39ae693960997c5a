// Which unknowns share an equation.

import ./buckets { Buckets, Sorted, is_listed }
import ./fill { Links }
import ./pattern { Dimension, Pattern, column_has_its_links }

// The neighbors of unknown u are links[starts[u]..starts[u + 1]]. None is its own neighbor.
pub type Graph { pub readonly size: Dimension, starts: List<Int>, links: List<u32> }
  claim buckets.divides(@starts, @size, @links)
  claim every a in 0..@size {
    every b: Int {
      if is_listed(@links, @starts[a], @starts[a + 1], b) {
        0 <= b < @size and b != a and is_listed(@links, @starts[b], @starts[b + 1], a)
      }
    }
  }

pub spec fn Graph.has(self, a: Int, b: Int) -> Bool {
  0 <= a < @size and is_listed(@links, @starts[a], @starts[a + 1], b)
}

// Returns the links between steps, if the unknowns are eliminated in this order.
pub spec fn Graph.by_step(self, order: [Int]) -> Links {
  opaque

  claim result.size() == order.size
  claim every row in 0..order.size {
    every column in 0..row { result.has(row, column) == @has(order[row], order[column]) }
  }

  Links { cells: order.map(row => order.map(column => @has(row, column))) }
}

pub fn Graph.of(pattern: Pattern) -> Graph {
  claim result.size == pattern.size
  claim every a in 0..pattern.size {
    every b in 0..pattern.size { result.has(a, b) == (a != b and pattern.has(a, b)) }
  }

  claim never panics
  claim terminates

  var lists = Buckets.new(count_neighbors(pattern))
  for column in 0..pattern.size {
    invariant every a in 0..pattern.size {
      every b: Int {
        lists.has(a, b) == (a != b and min(a, b) < column and pattern.has(a, b))
      }
    }

    add_links(edit lists, pattern, column)
  }

  Sorted { starts, items } = lists.finish()
  Graph { size: pattern.size, starts, links: items }
}

// Returns how many links an unknown has in the columns from this one on.
spec fn links_from(pattern: Pattern, unknown: Int, column: Int) -> Int {
  decreases pattern.size - column
  claim result >= 0

  if not (0 <= column < pattern.size) { return 0 }
  links_in(pattern, unknown, column, pattern.diagonal_slot(column) + 1)
    + links_from(pattern, unknown, column + 1)
}

// Returns how many it has in one column, from a slot on.
spec fn links_in(pattern: Pattern, unknown: Int, column: Int, slot: Int) -> Int {
  require 0 <= column < pattern.size
  decreases pattern.diagonal_slot(column + 1) - slot
  claim result >= 0

  if not (0 <= slot < pattern.diagonal_slot(column + 1)) { return 0 }
  Int(unknown == column)
    + Int(unknown == pattern.row_at(slot))
    + links_in(pattern, unknown, column, slot + 1)
}

// Each unknown's count is one place after its number, as Buckets wants.
fn count_neighbors(pattern: Pattern) -> List<Int> {
  claim result.size == pattern.size + 1 and result[0] == 0
  claim every at in 1..result.size { result[at] == links_from(pattern, at - 1, 0) }
  claim result.sum() <= 2 * pattern.slot_count()
  claim never panics
  claim terminates

  var counts = List.filled(pattern.size + 1, 0)
  for column in 0..pattern.size {
    // The links counted so far, and those in the columns that are left, make up all of them.
    invariant every at in 1..counts.size {
      counts[at] + links_from(pattern, at - 1, column) == links_from(pattern, at - 1, 0)
    }

    for slot in pattern.diagonal_slot(column) + 1..pattern.diagonal_slot(column + 1) {
      invariant counts.sum() <= 2 * slot and every count in counts { 0 <= count <= 2 * slot }
      invariant every at in 1..counts.size {
        counts[at]
            + links_in(pattern, at - 1, column, slot)
            + links_from(pattern, at - 1, column + 1)
          == links_from(pattern, at - 1, 0)
      }

      counts[pattern.row_at(slot) + 1] += 1
      counts[column + 1] += 1
    }
  }

  counts
}

// Adds each of a column's links at both of its ends.
inline fn add_links(edit lists: Buckets, pattern: Pattern, column: Int) {
  proved require lists.count() == pattern.size and 0 <= column < pattern.size
  proved require every a in 0..pattern.size { lists.room(a) == links_from(pattern, a, column) }
  claim lists.count() == pattern.size
  claim every a in 0..pattern.size { lists.room(a) == links_from(pattern, a, column + 1) }
  claim every a in 0..pattern.size {
    every b: Int {
      lists.has(a, b)
        == ((old lists).has(a, b) or (a != b and min(a, b) == column and pattern.has(a, b)))
    }
  }

  proof column_has_its_links(pattern, column)
  first = pattern.diagonal_slot(column) + 1
  for slot in first..pattern.diagonal_slot(column + 1) {
    invariant every a in 0..pattern.size {
      lists.room(a) == links_in(pattern, a, column, slot) + links_from(pattern, a, column + 1)
    }

    invariant every a in 0..pattern.size {
      every b: Int {
        lists.has(a, b)
          == ((old lists).has(a, b)
            or (min(a, b) == column and any k in first..slot { pattern.row_at(k) == max(a, b) }))
      }
    }

    row = pattern.row_at(slot)
    lists.add(row, u32(column))
    lists.add(column, u32(row))
  }
}

pub inline fn Graph.neighbors(self, unknown: Int) -> [u32] {
  claim every neighbor in result { @has(unknown, neighbor) }
  claim every neighbor in result { neighbor < @size }
  claim every other in 0..@size {
    if @has(unknown, other) { result.any(r => r == other) }
  }

  listed = @links[@starts[unknown]..@starts[unknown + 1]]
  prove every at in @starts[unknown]..@starts[unknown + 1] {
    listed[at - @starts[unknown]] == @links[at]
  }

  prove every neighbor in listed { neighbor < @size } by {
    spec other = Int(neighbor)
    prove @has(unknown, other) and other < @size
  }

  listed
}

// Each link is counted from both of its ends.
pub fn Graph.link_count(self) -> Size { @links.size }

// Starts to fetch the neighbors of the unknowns that come a little after this step.
pub inline fn Graph.look_ahead(self, unknowns: [Int], step: Int) {
  if step + 16 >= unknowns.size { return }
  @starts.prefetch(unknowns[step + 16])
  @links.prefetch(@starts[unknowns[step + 8]])
}
