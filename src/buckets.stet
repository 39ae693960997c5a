// Sorts items into numbered buckets in two passes. The first counts each bucket's items, and the
// second puts them in place, side by side in one list.

// Bucket b is items[starts[b]..starts[b + 1]].
pub data Sorted { starts: List<Int>, items: List<u32> }

pub spec fn is_rising(starts: [Int]) -> Bool {
  every b in 0..starts.size {
    every a in 0..b { starts[a] <= starts[b] }
  }
}

// Says whether these are the starts of `count` buckets that fill the list.
pub spec fn divides(starts: [Int], count: Int, items: [u32]) -> Bool {
  starts.size == count + 1
    and count >= 0
    and starts[0] == 0
    and starts[count] == items.size
    and is_rising(starts)
}

pub spec fn is_listed(items: [u32], start: Int, end: Int, item: Int) -> Bool {
  any at in max(start, 0)..min(end, items.size) { items[at] == item }
}

// Bucket b is filled from starts[b] up to ends[b + 1], so once all are full, the ends are the
// starts.
pub type Buckets { ends: List<Int>, items: List<u32>, starts: ProofOnly<List<Int>> }
  claim divides(@starts, @ends.size - 1, @items) and @ends[0] == 0
  claim every b in 0..@ends.size - 1 { @starts[b] <= @ends[b + 1] <= @starts[b + 1] }

pub spec fn Buckets.count(self) -> Int { @ends.size - 1 }

// Returns how many more items a bucket expects.
pub spec fn Buckets.room(self, bucket: Int) -> Int {
  opaque
  if 0 <= bucket < @count() { @starts[bucket + 1] - @ends[bucket + 1] } else { 0 }
}

pub spec fn Buckets.has(self, bucket: Int, item: Int) -> Bool {
  opaque
  0 <= bucket < @count() and is_listed(@items, @starts[bucket], @ends[bucket + 1], item)
}

// Bucket b expects counts[b + 1] items. The list's first number is spare, so that it can be reused.
pub fn Buckets.new(take counts: List<Int>) -> Buckets {
  proved require counts.size > 0 and counts[0] == 0 and every count in counts { count >= 0 }
  claim result.count() == old counts.size - 1
  claim every bucket in 0..result.count() { result.room(bucket) == (old counts)[bucket + 1] }
  claim every bucket: Int {
    every item: Int { not result.has(bucket, item) }
  }

  proved require counts.sum() <= 1 << 56
  claim never panics
  claim terminates

  var ends = counts, total = 0
  spec given = ends
  spec var starts: List<Int> = []
  for at in 0..ends.size {
    invariant total + given[at..].sum() <= 1 << 56
    invariant ends.size == given.size and starts.size == at and is_rising(starts)
    invariant total == if at == 0 { 0 } else { starts[at - 1] }
    invariant total >= 0 and (at == 0 or (starts[0] == 0 and ends[0] == 0))
    invariant every b in 1..at { ends[b] == starts[b - 1] and starts[b] == ends[b] + given[b] }

    total += replace(edit ends[at], total)
    spec starts = starts + [total]
  }

  Buckets { ends, items: List.filled(total, u32(0)), starts: proof_only(starts) }
}

pub inline fn Buckets.add(edit self, bucket: Int, item: u32) {
  proved require @room(bucket) > 0
  claim @count() == (old self).count()
  claim every b in 0..@count() { @room(b) == (old self).room(b) - Int(b == bucket) }
  claim every b in 0..@count() {
    every other: Int {
      @has(b, other) == ((old self).has(b, other) or (b == bucket and other == item))
    }
  }

  @items[@ends[bucket + 1]] = item
  @ends[bucket + 1] += 1
}

pub fn Buckets.finish(take self) -> Sorted {
  proved require every bucket in 0..@count() { @room(bucket) == 0 }
  claim divides(result.starts, (old self).count(), result.items)
  claim every b in 0..(old self).count() {
    every item: Int {
      is_listed(result.items, result.starts[b], result.starts[b + 1], item)
        == (old self).has(b, item)
    }
  }

  Sorted { starts: take @ends, items: take @items }
}
