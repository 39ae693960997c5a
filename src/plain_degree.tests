// A plain version of the ordering, with no thought for speed. minimum_degree.stet explains the
// method, and has to give exactly this order, so a change to the method is made in both.

import ./graph { Graph }
import ./order { Order }

const nobody = -1

// A list up to this long is always updated at once.
const short_list = 32

type Role = group | clique | gone

// Node i starts as a group that has just unknown i.
type Node {
  role: Role,
  has_backlog: Bool = false,

  // The node's list is pool[start..start + length]. A group lists its cliques and then the groups
  // that it's linked to directly, and a clique lists its groups. A list may name nodes that are
  // gone.
  start: Int,
  length: Int,
  clique_count: Int = 0,

  // How many unknowns the node has: a group's own, or those of all of a clique's groups.
  weight: Int = 1,

  // For a group, a bound on how many unknowns outside it are its neighbors. For a clique, how many
  // of its unknowns are outside the newest clique.
  outside: Int,

  // The last pivot whose clique held this group, or overlapped this clique.
  met_by: Int = nobody,
}

type Elimination {
  nodes: List<Node>,
  pool: List<u32>,
  queue: DegreeQueue,
  remaining: Int,    // The number of unknowns that are still in groups.
  rings: List<Int>,  // Links each unknown to the next in its group, in a circle.
  eliminated: List<Int> = [],
  backlogs: Map<Int, Backlog> = Map(),
  updating: List<Int> = [],  // The newest clique's members, apart from those that put it off.

  // Scratch space for finding twins. The nodes of the list that was marked last have `latest_mark`.
  candidates: List<Candidate> = [],
  marks: List<Int>,
  latest_mark: Int = 0,
}

// The cliques that a group has joined but doesn't list yet, and their total weight.
type Backlog { cliques: List<u32> = [], weight: Int = 0 }

// Groups that list the same nodes have the same checksum.
type Candidate { group: Int, checksum: Int }

pub fn order_with_crowded(graph: Graph) -> Order {
  var elimination = Elimination.new(graph, [])
  while elimination.queue.pop_lowest() is some(pivot) { elimination.eliminate(pivot) }
  Order.of(take elimination.eliminated)
}

// Returns an order that tends to create little fill. Crowded unknowns are set aside, and go last.
pub fn order(graph: Graph) -> Order {
  most_neighbors = 10 * Int(graph.size).isqrt()
  var crowded = List<Int>()
  for unknown in 0..graph.size {
    if graph.neighbors(unknown).size > most_neighbors { crowded.push(unknown) }
  }

  var elimination = Elimination.new(graph, crowded)
  while elimination.queue.pop_lowest() is some(pivot) { elimination.eliminate(pivot) }

  crowded.sort_by_int(unknown => graph.neighbors(unknown).size)
  Order.of(take elimination.eliminated + crowded)
}

fn Elimination.new(graph: Graph, left_out: [Int]) -> Elimination {
  var nodes = List.filled(graph.size, Node { role: :group, start: 0, length: 0, outside: 0 })
  for unknown in left_out { nodes[unknown].role = :gone }

  var pool = List<u32>(), queue = DegreeQueue.new(graph.size)
  for unknown in 0..graph.size {
    if nodes[unknown].role is :gone { continue }
    start = pool.size
    for neighbor in graph.neighbors(unknown) {
      if nodes[neighbor].role is :group { pool.push(neighbor) }
    }

    degree = pool.size - start
    nodes[unknown] = Node { role: :group, start, length: degree, outside: degree }
    queue.add(unknown, degree)
  }

  Elimination {
    nodes,
    pool,
    queue,
    remaining: graph.size - left_out.size,
    rings: List.filled_by(graph.size, unknown => unknown),
    marks: List.filled(graph.size, 0),
  }
}

fn Elimination.eliminate(edit self, pivot: Int) {
  (pivot_weight, pivot_length) = (@nodes[pivot].weight, @nodes[pivot].length)
  @catch_up(pivot)
  @emit(pivot)
  @form_clique(pivot)

  clique = @nodes[pivot]
  @updating.clear()
  for at in clique.start..clique.start + clique.length {
    member = Int(@pool[at])
    if @try_put_off(member, pivot, pivot_length) {
      @nodes[member].outside -= pivot_weight
    } else {
      @catch_up(member)
      @updating.push(member)
    }
  }

  @measure_overlaps(pivot)
  for at in 0..@updating.size { @update_group(@updating[at], pivot) }
  @merge_twins()
  @requeue_members(pivot)
}

// Puts a group's unknowns next in the order.
fn Elimination.emit(edit self, group: Int) {
  var unknown = group
  for _ in 0..@nodes[group].weight {
    @eliminated.push(unknown)
    unknown = @rings[unknown]
  }

  @remaining -= @nodes[group].weight
  @nodes[group].role = :gone
}

// Turns the pivot into a clique of all its neighbors, which replaces the cliques that it was in.
fn Elimination.form_clique(edit self, pivot: Int) {
  group = @nodes[pivot]
  start = @pool.size
  links_start = group.start + group.clique_count

  var weight = 0
  for at in group.start..links_start {
    clique = @nodes[@pool[at]]
    if clique.role is not :clique { continue }
    weight += @enlist(clique.start, clique.start + clique.length, pivot)
    @nodes[@pool[at]].role = :gone
  }

  weight += @enlist(links_start, group.start + group.length, pivot)
  @nodes[pivot] = Node { role: :clique, start, length: @pool.size - start, weight, outside: 0 }
}

// Adds the groups of pool[from..to] that the pivot's clique lacks, and returns their weight.
fn Elimination.enlist(edit self, from: Int, to: Int, pivot: Int) -> Int {
  var weight = 0
  for at in from..to {
    member = @pool[at]
    edit node = @nodes[member]
    if node.role is not :group or node.met_by == pivot { continue }
    node.met_by = pivot
    weight += node.weight
    @queue.remove(member, node.outside)
    @pool.push(member)
  }

  weight
}

// A group with a long list, such as an effect that thousands of observations share, would take
// quadratic time if it were updated for every small clique. So it saves them up until they weigh an
// eighth of its length. Meanwhile degrees are still upper bounds, but looser ones. A clique counts
// as just 1 if the group is far from being a pivot itself.
fn Elimination.try_put_off(edit self, member: Int, pivot: Int, pivot_length: Int) -> Bool {
  allowance = (@nodes[member].length - short_list) / 8
  is_far =
    @nodes[member].length >= 8 * pivot_length and @nodes[member].outside >= 2 * @nodes[pivot].weight
  weight = if is_far { 1 } else { @nodes[pivot].weight }
  if weight > allowance { return false }

  edit backlog = @backlogs.get_or_insert(member, Backlog {})
  @nodes[member].has_backlog = true
  if backlog.weight + weight > allowance { return false }
  backlog.cliques.push(u32(pivot))
  backlog.weight += weight
  true
}

// Moves a group's backlog into its list. There's room, since each clique replaced something there.
fn Elimination.catch_up(edit self, member: Int) {
  group = @nodes[member]
  if not group.has_backlog { return }
  backlog = @backlogs.swap_remove(member) else panic("a group that has a backlog is in the map")
  edit list = @pool[group.start..group.start + group.length]

  cliques = (backlog.cliques + list[..group.clique_count]).filter(n => @nodes[n].role is :clique)
  current = cliques + list[group.clique_count..].filter(n => @nodes[n].role is :group)
  list[..current.size].copy_from(current)

  // The spare room is kept for the newest clique. A group's links to itself are always dropped.
  list[current.size..].fill(u32(member))
  @nodes[member].clique_count = cliques.size
  @nodes[member].has_backlog = false
}

// Works out how much of each clique that overlaps the pivot's lies outside it.
fn Elimination.measure_overlaps(edit self, pivot: Int) {
  for member in @updating {
    group = @nodes[member]
    for other in @pool[group.start..group.start + group.clique_count] {
      edit clique = @nodes[other]
      if clique.met_by != pivot {
        clique.met_by = pivot
        clique.outside = clique.weight
      }

      clique.outside -= group.weight
    }
  }
}

// Drops from a member's list all that the pivot's clique now covers, and adds that clique. Until
// it's queued again, the member's degree leaves out its neighbors in that clique.
fn Elimination.update_group(edit self, member: Int, pivot: Int) {
  group = @nodes[member]
  edit list = @pool[group.start..group.start + group.length]

  var kept = 0, degree = 0, checksum = 0
  for at in 0..group.clique_count {
    edit clique = @nodes[list[at]]
    if clique.outside == 0 { clique.role = :gone }
    if clique.role is :gone { continue }
    degree += clique.outside
    checksum += list[at]
    list[kept] = list[at]
    kept += 1
  }

  clique_count = kept
  for at in group.clique_count..group.length {
    neighbor = @nodes[list[at]]
    if neighbor.role is not :group or neighbor.met_by == pivot { continue }
    degree += neighbor.weight
    checksum += list[at]
    list[kept] = list[at]
    kept += 1
  }

  // With no neighbors outside the clique, it can be eliminated now without any more fill.
  if kept == 0 {
    @nodes[pivot].weight -= group.weight
    @emit(member)
    return
  }

  // There's room, since the list has lost the pivot or one of the pivot's cliques.
  list[kept] = list[clique_count]
  list[clique_count] = u32(pivot)
  @nodes[member].length = kept + 1
  @nodes[member].clique_count = clique_count + 1
  @nodes[member].outside = min(group.outside, degree)
  @candidates.push(Candidate { group: member, checksum })
}

// Merges the updated groups that now have the same neighbors.
fn Elimination.merge_twins(edit self) {
  @candidates.sort_by_int(candidate => candidate.checksum)
  for first in 0..@candidates.size {
    Candidate { group, checksum } = @candidates[first]
    if @nodes[group].role is :gone { continue }

    for second in first + 1..@candidates.size {
      other = @candidates[second]
      if other.checksum != checksum { break }
      if second == first + 1 { @mark_list(group) }
      if @is_twin(other.group, group) { @merge(other.group, group) }
    }
  }

  @candidates.clear()
}

fn Elimination.mark_list(edit self, group: Int) {
  node = @nodes[group]
  @latest_mark += 1
  for listed in @pool[node.start..node.start + node.length] { @marks[listed] = @latest_mark }
}

fn Elimination.is_twin(self, group: Int, marked: Int) -> Bool {
  node = @nodes[group]
  node.role is :group
    and node.length == @nodes[marked].length
    and @pool[node.start..node.start + node.length].all(listed => @marks[listed] == @latest_mark)
}

fn Elimination.merge(edit self, group: Int, into: Int) {
  @nodes[into].weight += @nodes[group].weight
  @nodes[group].role = :gone
  @rings.swap(group, into)  // This joins two circles into one.
}

// Queues the groups that are left in the pivot's clique, and drops the others from its list.
fn Elimination.requeue_members(edit self, pivot: Int) {
  clique = @nodes[pivot]
  var end = clique.start
  for at in clique.start..clique.start + clique.length {
    member = @pool[at]
    edit group = @nodes[member]
    if group.role is :gone { continue }
    group.outside = min(group.outside + clique.weight, @remaining) - group.weight
    @queue.add(member, group.outside)
    @pool[end] = member
    end += 1
  }

  @nodes[pivot].length = end - clique.start
  @pool.truncate(end)
}

// A doubly linked list of groups for each degree. No list below `lowest` has any.
type DegreeQueue { heads: List<Int>, links: List<Link>, lowest: Int = 0 }
type Link { previous: Int, next: Int }

fn DegreeQueue.new(size: Size) -> DegreeQueue {
  unlinked = Link { previous: nobody, next: nobody }
  DegreeQueue { heads: List.filled(size, nobody), links: List.filled(size, unlinked) }
}

fn DegreeQueue.add(edit self, group: Int, degree: Int) {
  next = replace(edit @heads[degree], group)
  @links[group] = Link { previous: nobody, next }
  if next != nobody { @links[next].previous = group }
  @lowest = min(@lowest, degree)
}

fn DegreeQueue.remove(edit self, group: Int, degree: Int) {
  link = @links[group]
  if link.next != nobody { @links[link.next].previous = link.previous }
  if link.previous == nobody {
    @heads[degree] = link.next
  } else {
    @links[link.previous].next = link.next
  }
}

fn DegreeQueue.pop_lowest(edit self) -> Int? {
  while @lowest < @heads.size and @heads[@lowest] == nobody { @lowest += 1 }
  if @lowest == @heads.size { return none }
  group = @heads[@lowest]
  @remove(group, @lowest)
  group
}
