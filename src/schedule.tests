import random
import ./model { Few }

test "a block comes after those that it depends on, in any forest" (size: Few, seed: u64) {
  var rng = random.new(seed), nodes = List<Node>()
  count = 20 * size
  for index in 0..count {
    parent = index + 1 + rng.below(1 + rng.below(count))
    nodes.push(Node {
      parent: if parent < count { parent } else { no_step },
      weight: 1 + rng.below(9),
    })
  }

  cuts = cut(nodes, 1 + rng.below(30))
  expect cuts.first()?.start == if count > 0 { some(0) } else { none }
  for index, node in nodes {
    if node.parent == no_step { continue }
    own = cuts.partition_point(block => block.start <= index) - 1
    above = cuts.partition_point(block => block.start <= node.parent) - 1
    expect own == above or cuts[own].stage < cuts[above].stage
  }
}

test "the leaves of a star share the first stage, and a little work isn't divided" {
  nodes = List.filled_by(641, index => Node {
    parent: if index < 640 { 640 } else { no_step },
    weight: 1,
  })

  expect cut(nodes, 1).map(block => block.stage) == List.filled(parts, 0) + [1]
  expect cut(nodes, 641) == [Cut { start: 0, stage: 0 }]
}
