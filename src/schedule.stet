// Divides a factor's panels into blocks that threads can work on at the same time.
//
// A block is some adjacent panels. It's in a later stage than every block that has a child of one
// of its panels, so the blocks of one stage don't depend on each other. The first stage has the
// small subtrees, and the later ones have the trunk that joins those.

import ./order { no_step }

// The first stage has about this many blocks, so that threads finish it at about the same time.
const parts = 32

// A block's panels start within this many entries of its first, so that offsets fit in 32 bits.
const most_weight = 1 << 31

// A panel's parent, and the work that it takes, in entries.
pub data Node { parent: Int, weight: Int }

// A block has the panels from `start` up to the next block's.
pub data Cut { start: Int, stage: Int }

// The claim on the number of blocks covers this much work, which is 8 TB of factor.
spec fn is_moderate(nodes: [Node]) -> Bool {
  nodes.all(node => node.weight >= 0) and nodes.sum(node => node.weight) <= 1 << 40
}

// `grain` is the least work that's worth giving to another thread.
pub fn cut(nodes: [Node], grain: Int) -> List<Cut> {
  claim result.is_empty() == nodes.is_empty() and (nodes.is_empty() or result[0].start == 0)
  claim every at, made in result {
    0 <= made.start < nodes.size and (at == 0 or result[at - 1].start < made.start)
  }

  // However the forest is numbered, there are few enough blocks to look at every pair of them.
  claim if grain > 0 and is_moderate(nodes) { result.size <= 2048 }
  claim terminates

  var subtrees = nodes.map(node => node.weight), total = 0
  for index, node in nodes {
    total += node.weight
    if node.parent != no_step { subtrees[node.parent] += subtrees[index] }
  }

  limit = max(grain, total / parts)
  least = max(grain.ceil_div(8), limit / 16)

  // The root of the largest small subtree that each panel is in. One in the trunk is its own root.
  // A run is the work from a panel to the next root, which is less than its subtree's if others are
  // interleaved with that.
  var roots = List.filled(nodes.size, u32(0)), runs = List.filled(nodes.size + 1, 0)
  for index, node in reverse nodes {
    invariant if is_moderate(nodes) { runs.all(run => run >= 0) }
    invariant every at in index..nodes.size {
      runs[at] == nodes[at].weight + if roots[at] == at { 0 } else { runs[at + 1] }
    }

    is_root = node.parent == no_step or subtrees[node.parent] > limit
    roots[index] = if is_root { u32(index) } else { roots[node.parent] }
    runs[index] = node.weight + if roots[index] == index { 0 } else { runs[index + 1] }
  }

  var cuts = List<Cut>(), weight = 0
  var needed = List.filled(nodes.size, u32(0))  // The stage that a panel's children leave it.
  spec enough = min(least, most_weight)
  spec var previous = 0
  for index, node in nodes {
    invariant cuts.is_empty() == (index == 0) and (index == 0 or cuts[0].start == 0)
    invariant every at, made in cuts {
      0 <= made.start < index and (at == 0 or cuts[at - 1].start < made.start)
    }

    // Any two blocks in a row have enough work between them, once the current run is done.
    invariant index > 0 or (weight == 0 and needed.all(stage => stage == 0))
    invariant if cuts.size == 1 { cuts[0].stage == 0 and needed.all(stage => stage == 0) }
    invariant if is_moderate(nodes) and cuts.size > 1 {
      previous + weight + (if roots[index - 1] == index - 1 { 0 } else { runs[index] }) >= enough
    }

    invariant if is_moderate(nodes) {
      weight >= 0
        and previous >= 0
        and (cuts.size - 1) * enough
          <= 2 * (nodes[..index].sum(done => done.weight) - weight) - previous
    }

    stage = cuts.last()?.stage else 0
    subtree = subtrees[roots[index]]
    is_new = if index == 0 or weight >= most_weight {
      true
    } else if subtree > limit {
      weight >= least and (stage == 0 or needed[index] > stage)
    } else if roots[index - 1] == index - 1 {
      if stage > 0 { runs[index] >= least } else { weight >= least and weight + subtree > limit }
    } else {
      false
    }

    if is_new {
      for closed in nodes[cuts.last()?.start else 0..index] {
        if closed.parent >= index {
          needed[closed.parent] = max(needed[closed.parent], u32(stage + 1))
        }
      }

      cuts.push(Cut { start: index, stage: 0 })
      spec previous = weight
      weight = 0
    }

    edit current = cuts[cuts.size - 1]
    current.stage = max(current.stage, Int(needed[index]))
    weight += node.weight
  }

  cuts
}
