// The approximate minimum degree ordering of Amestoy, Davis and Duff.
//
// Eliminating an unknown links all of its neighbors to each other. Those links aren't written out:
// the unknown becomes a clique that lists its members, and replaces the cliques that it was in.
// Unknowns that come to have the same neighbors are merged into a group, which is eliminated whole.

import ./graph { Graph }
import ./order { Order }

const nobody = -1

// A list up to this long is always updated at once.
const short_list = 32

// A list this many times as long as the pivot's is in a different class from it.
const far_longer = 8

type Role = group | clique | gone

// Node i starts as a group that has just unknown i. This is the part that's read when the node is
// met in a list, so it's kept small.
type Node {
  // How many unknowns the node has: a group's own, or those of all of a clique's groups.
  weight: i32 = 1,

  // For a group, a bound on how many unknowns outside it are its neighbors. For a clique, how many
  // of its unknowns are outside the newest clique.
  outside: i32 = 0,

  // The last pivot whose clique held this group, or overlapped this clique.
  met_by: i32 = nobody,
  role: Role = :group,
  has_backlog: Bool = false,
}

// A node's list is pool[start..start + length]. A group lists its cliques and then the groups that
// it's linked to directly, and a clique lists its groups. A list may name nodes that are gone.
type Listing { start: Size = 0, length: u32 = 0, clique_count: u32 = 0 }

inline fn Listing.links_start(self) -> Int { @start + @clique_count }

inline fn Listing.end(self) -> Int { @start + @length }

type Elimination {
  nodes: List<Node>,
  listings: List<Listing>,
  pool: List<u32>,
  queue: DegreeQueue,
  remaining: Int,    // The number of unknowns that are still in groups.
  rings: List<u32>,  // Links each unknown to the next in its group, in a circle.
  eliminated: List<Int>,
  work: Int = 0,             // How many items of lists have been gone through.
  updating: List<u32> = [],  // The newest clique's members, apart from those that put it off.

  // A group that has ever had a backlog keeps its place in this list, counting from 1.
  backlogs: List<Backlog> = [],
  backlog_numbers: List<u32>,

  // Scratch space for finding twins.
  candidates: List<Candidate> = [],
  is_marked: List<Bool>,
}

// The cliques that a group has joined but doesn't list yet, and their total weight, as try_put_off
// counts it.
type Backlog { cliques: List<u32> = [], weight: Int = 0 }

// Groups that list the same nodes have the same checksum.
type Candidate { group: Int, checksum: Int }

// Returns an order that tends to create little fill. Crowded unknowns are set aside, and go last.
// That's quick, and it's best if they're linked to nearly everything.
pub fn order(graph: Graph) -> Order {
  claim result.unknowns.size == graph.size

  var crowded = find_crowded(graph)
  var elimination = Elimination.new(graph, crowded)
  elimination.run(Int.max_value())
  crowded.sort_by_int(unknown => graph.neighbors(unknown).size)
  unknowns = take elimination.eliminated + crowded
  if unknowns.size != graph.size { panic("the ordering lost an unknown") }
  Order.of(unknowns)
}

// How much work it's worth for each end of a link, to find whether crowded unknowns matter.
const work_per_link = 40

// Returns an order that treats crowded unknowns like the rest, which can save most of the fill.
// It's none if there aren't any, or if they'd take too long, as densely crossed effects do.
pub fn order_with_crowded(graph: Graph) -> Order? {
  claim if result is some(found) { found.unknowns.size == graph.size }

  if find_crowded(graph).is_empty() { return none }
  var elimination = Elimination.new(graph, [])
  elimination.run(work_per_link * graph.link_count())
  if elimination.eliminated.size != graph.size { return none }
  Order.of(take elimination.eliminated)
}

fn find_crowded(graph: Graph) -> List<Int> {
  most_neighbors = 10 * Int(graph.size).isqrt()
  var crowded = List<Int>()
  for unknown in 0..graph.size {
    if graph.neighbors(unknown).size > most_neighbors { crowded.push(unknown) }
  }

  crowded
}

fn Elimination.new(graph: Graph, left_out: [Int]) -> Elimination {
  var nodes = List.filled(graph.size, Node {}), listings = List.filled(graph.size, Listing {})
  for unknown in left_out { nodes[unknown].role = :gone }

  // The cliques usually take less than twice the room that the links do.
  var pool = List<u32>(), queue = DegreeQueue.new(graph.size), eliminated = List<Int>()
  pool.reserve_exact(3 * graph.link_count())
  eliminated.reserve_exact(graph.size)
  for unknown in 0..graph.size {
    if nodes[unknown].role is :gone { continue }
    start = pool.size
    for neighbor in graph.neighbors(unknown) {
      if left_out.is_empty() or nodes[neighbor].role is :group { pool.push(neighbor) }
    }

    degree = pool.size - start
    nodes[unknown].outside = i32(degree)
    listings[unknown] = Listing { start, length: u32(degree) }
    queue.add(unknown, degree)
  }

  Elimination {
    nodes,
    listings,
    pool,
    queue,
    remaining: graph.size - left_out.size,
    rings: List.filled_by(graph.size, unknown => u32(unknown)),
    eliminated,
    backlog_numbers: List.filled(graph.size, u32(0)),
    is_marked: List.filled(graph.size, false),
  }
}

// Eliminates all of the groups, unless that takes more than this much work.
fn Elimination.run(edit self, most_work: Int) {
  // Each pivot takes at least one unknown.
  for _ in 0..@nodes.size {
    if @work > most_work { return }
    @eliminate(@queue.pop_lowest() else return)
  }
}

fn Elimination.eliminate(edit self, pivot: Int) {
  (pivot_weight, pivot_length) = (@nodes[pivot].weight, @listings[pivot].length)
  if @nodes[pivot].has_backlog { @catch_up(pivot) }
  @emit(pivot)
  @form_clique(pivot)

  clique = @listings[pivot]
  @work += clique.length
  @updating.clear()
  for at in clique.start..clique.end() {
    member = @pool[at]
    if @try_put_off(member, pivot, pivot_length) {
      @nodes[member].outside -= pivot_weight
    } else {
      if @nodes[member].has_backlog { @catch_up(member) }
      @pool.prefetch(@listings[member].start)
      @updating.push(member)
      @work += @listings[member].length
    }
  }

  @measure_overlaps(pivot)
  for at in 0..@updating.size { @update_group(@updating[at], pivot) }
  if @candidates.size > 1 { @merge_twins() }
  @candidates.clear()
  @requeue_members(pivot)
}

// Puts a group's unknowns next in the order.
inline fn Elimination.emit(edit self, group: Int) {
  var unknown = group
  @eliminated.push(unknown)
  for _ in 1..@nodes[group].weight {
    unknown = @rings[unknown]
    @eliminated.push(unknown)
  }

  @remaining -= @nodes[group].weight
  @nodes[group].role = :gone
}

// Turns the pivot into a clique of all its neighbors, which replaces the cliques that it was in.
inline fn Elimination.form_clique(edit self, pivot: Int) {
  group = @listings[pivot]
  start = @pool.size

  var weight = 0
  for at in group.start..group.links_start() {
    other = @pool[at]
    if @nodes[other].role is not :clique { continue }
    weight += @enlist(@listings[other].start, @listings[other].end(), pivot)
    @nodes[other].role = :gone
  }

  weight += @enlist(group.links_start(), group.end(), pivot)
  @nodes[pivot] = Node { role: :clique, weight: i32(weight) }
  @listings[pivot] = Listing { start, length: u32(@pool.size - start) }
}

// Adds the groups of pool[from..to] that the pivot's clique lacks, and returns their weight.
inline fn Elimination.enlist(edit self, from: Int, to: Int, pivot: Int) -> Int {
  var weight = 0
  for at in from..to {
    member = @pool[at]
    edit node = @nodes[member]
    if node.role is not :group or node.met_by == pivot { continue }
    @listings.prefetch(member)
    node.met_by = i32(pivot)
    weight += node.weight
    @queue.remove(member, node.outside)
    @pool.push(member)
  }

  weight
}

// A group with a long list, such as an effect that thousands of observations share, would take
// quadratic time if it were updated for every small clique. So it saves them up until they weigh an
// eighth of its length. Meanwhile degrees are still upper bounds, but looser ones.
//
// Along a seasonal series the cliques grow, while each effect's list stays long. So a clique counts
// as just 1 if the group is far from being a pivot itself, by both its list and its degree. Loose
// bounds on groups that are any nearer would cost much fill.
inline fn Elimination.try_put_off(edit self, member: Int, pivot: Int, pivot_length: Int) -> Bool {
  (length, clique_weight) = (Int(@listings[member].length), Int(@nodes[pivot].weight))
  allowance = (length - short_list) / 8
  if allowance <= 0 { return false }

  is_far = length >= far_longer * pivot_length and @nodes[member].outside >= 2 * clique_weight
  weight = if is_far { 1 } else { clique_weight }
  if weight > allowance { return false }

  if @backlog_numbers[member] == 0 {
    @backlogs.push(Backlog {})
    @backlog_numbers[member] = u32(@backlogs.size)
  }

  edit backlog = @backlogs[@backlog_numbers[member] - 1]
  @nodes[member].has_backlog = true
  if backlog.weight + weight > allowance { return false }
  backlog.cliques.push(u32(pivot))
  backlog.weight += weight
  true
}

// Moves a group's backlog into its list. There's room, since each clique replaced something there.
fn Elimination.catch_up(edit self, member: Int) {
  group = @listings[member]
  edit backlog = @backlogs[@backlog_numbers[member] - 1]
  edit list = @pool[group.start..group.end()]

  backlog.cliques.extend(list[..group.clique_count])
  link_count = keep_role(edit list[group.clique_count..], @nodes, :group)

  // Cliques that are gone are passed over later, so they're only dropped here to make room.
  has_room = backlog.cliques.size + link_count <= list.size
  clique_count = if has_room {
    backlog.cliques.size
  } else {
    keep_role(edit backlog.cliques, @nodes, :clique)
  }

  list.copy_items(group.clique_count, clique_count, link_count)
  list[..clique_count].copy_from(backlog.cliques[..clique_count])

  // The spare room is kept for the newest clique. A group's links to itself are always dropped.
  list[clique_count + link_count..].fill(u32(member))
  @listings[member].clique_count = u32(clique_count)
  @nodes[member].has_backlog = false
  backlog.cliques.clear()
  backlog.weight = 0
}

// Moves the nodes that have this role to the front of a list, and returns how many there are.
inline fn keep_role(edit list: [u32], nodes: [Node], role: Role) -> Int {
  var kept = 0
  for at in 0..list.size {
    listed = list[at]
    list[kept] = listed
    kept += Int(nodes[listed].role == role)
  }

  kept
}

// Works out how much of each clique that overlaps the pivot's lies outside it.
inline fn Elimination.measure_overlaps(edit self, pivot: Int) {
  met_by = i32(pivot)
  edit nodes = @nodes[..]
  for member in @updating {
    (group, weight) = (@listings[member], nodes[member].weight)
    for other in @pool[group.start..group.links_start()] {
      edit clique = nodes[other]
      clique.outside =
        (if clique.met_by == met_by { clique.outside } else { clique.weight }) - weight
      clique.met_by = met_by
    }
  }
}

// Drops from a member's list all that the pivot's clique now covers, and adds that clique. Until
// it's queued again, the member's degree leaves out its neighbors in that clique.
inline fn Elimination.update_group(edit self, member: Int, pivot: Int) {
  group = @listings[member]
  edit list = @pool[group.start..group.end()]
  edit nodes = @nodes[..]

  var kept = 0, degree = 0, checksum = 0
  for at in 0..group.clique_count {
    listed = list[at]
    edit clique = nodes[listed]
    if clique.outside == 0 { clique.role = :gone }
    stays = Int(clique.role is not :gone)
    degree += stays * clique.outside
    checksum += stays * listed
    list[kept] = listed
    kept += stays
  }

  clique_count = kept
  for at in group.clique_count..group.length {
    listed = list[at]
    neighbor = nodes[listed]
    stays = Int((neighbor.role is :group) & (neighbor.met_by != pivot))
    degree += stays * neighbor.weight
    checksum += stays * listed
    list[kept] = listed
    kept += stays
  }

  // With no neighbors outside the clique, it can be eliminated now without any more fill.
  if kept == 0 {
    @nodes[pivot].weight -= @nodes[member].weight
    @emit(member)
    return
  }

  // There's room, since the list has lost the pivot or one of the pivot's cliques.
  list[kept] = list[clique_count]
  list[clique_count] = u32(pivot)
  @listings[member] = Listing {
    ..group,
    length: u32(kept + 1),
    clique_count: u32(clique_count + 1),
  }

  nodes[member].outside = i32(min(Int(nodes[member].outside), degree))
  @candidates.push(Candidate { group: member, checksum })
}

// Merges the updated groups that now have the same neighbors.
fn Elimination.merge_twins(edit self) {
  @candidates.sort_by_int(candidate => candidate.checksum)
  for first in 0..@candidates.size - 1 {
    Candidate { group, checksum } = @candidates[first]
    if @candidates[first + 1].checksum != checksum or @nodes[group].role is :gone { continue }

    @mark_list(group, true)
    for second in first + 1..@candidates.size {
      other = @candidates[second]
      if other.checksum != checksum { break }
      if @is_twin(other.group, group) { @merge(other.group, group) }
    }

    @mark_list(group, false)
  }
}

fn Elimination.mark_list(edit self, group: Int, mark: Bool) {
  listing = @listings[group]
  for listed in @pool[listing.start..listing.end()] { @is_marked[listed] = mark }
}

fn Elimination.is_twin(self, group: Int, marked: Int) -> Bool {
  listing = @listings[group]
  @nodes[group].role is :group
    and listing.length == @listings[marked].length
    and @pool[listing.start..listing.end()].all(listed => @is_marked[listed])
}

fn Elimination.merge(edit self, group: Int, into: Int) {
  @nodes[into].weight += @nodes[group].weight
  @nodes[group].role = :gone
  @rings.swap(group, into)  // This joins two circles into one.
}

// Queues the groups that are left in the pivot's clique, and drops the others from its list.
inline fn Elimination.requeue_members(edit self, pivot: Int) {
  (clique, weight) = (@listings[pivot], Int(@nodes[pivot].weight))
  var end = clique.start
  for at in clique.start..clique.end() {
    member = @pool[at]
    edit group = @nodes[member]
    if group.role is :gone { continue }
    group.outside = i32(min(group.outside + weight, @remaining) - group.weight)
    @queue.add(member, group.outside)
    @pool[end] = member
    end += 1
  }

  @listings[pivot].length = u32(end - clique.start)
  @pool.truncate(end)
}

// A doubly linked list of groups for each degree. No list below `lowest` has any.
type DegreeQueue { heads: List<i32>, links: List<Link>, lowest: Int = 0 }
type Link { previous: i32, next: i32 }

fn DegreeQueue.new(size: Size) -> DegreeQueue {
  unlinked = Link { previous: nobody, next: nobody }
  DegreeQueue { heads: List.filled(size, i32(nobody)), links: List.filled(size, unlinked) }
}

inline fn DegreeQueue.add(edit self, group: Int, degree: Int) {
  next = replace(edit @heads[degree], i32(group))
  @links[group] = Link { previous: nobody, next }
  if next != nobody { @links[next].previous = i32(group) }
  @lowest = min(@lowest, degree)
}

inline fn DegreeQueue.remove(edit self, group: Int, degree: Int) {
  link = @links[group]
  if link.next != nobody { @links[link.next].previous = link.previous }
  if link.previous == nobody {
    @heads[degree] = link.next
  } else {
    @links[link.previous].next = link.next
  }
}

fn DegreeQueue.pop_lowest(edit self) -> Int? {
  claim terminates

  while @lowest < @heads.size and @heads[@lowest] == nobody { @lowest += 1 }
  if @lowest == @heads.size { return none }
  group = Int(@heads[@lowest])
  @remove(group, @lowest)
  group
}
