// The shape of an RFC 6962 hash tree, and which of its hashes make up each kind of proof.

import ./rfc6962

// An entry's index, or a number of entries.
pub type Count = Int where it >= 0

// The entries from start up to, but not including, end. A subtree is named by the entries below it.
pub data Span { start: Count, end: Count }

pub type Level = Int where 0 <= it <= 62

// The root of a complete subtree of 2^level entries. Leaves are at level 0, and each level's nodes
// are numbered from 0.
pub data Node { level: Level, index: Count }

pub spec fn Node.start(self) -> Int { @index << @level }
pub spec fn Node.end(self) -> Int { (@index + 1) << @level }

// Whether the span starts on a boundary of the largest complete subtree that it has room for.
pub spec fn is_aligned(start: Int, end: Int) -> Bool {
  0 <= start < end <= Int.max_value() and start % (1 << ((end - start).bit_width() - 1)) == 0
}

spec fn times_covered(entry: Int, spans: [Span]) -> Int {
  spans.count(span => span.start <= entry < span.end)
}

// Returns the subtrees whose hashes prove that an entry is in the tree, from the leaf to the root.
pub fn inclusion_proof(entry: Count, size: Count) -> List<Span> {
  require entry < size
  claim result == rfc6962.path(entry, 0, size)
  claim every span in result { is_aligned(span.start, span.end) and span.end <= size }

  // No other entry is left out of the proof, or counted twice.
  claim every other in 0..size {
    times_covered(other, result) == if other == entry { 0 } else { 1 }
  }

  var proof = List<Span>(), start: Count = 0, end = size
  while end - start > 1 {
    invariant start <= entry < end <= size and is_aligned(start, end)
    invariant every other in 0..size {
      times_covered(other, proof) == if start <= other < end { 0 } else { 1 }
    }

    invariant rfc6962.path(entry, start, end) + proof == rfc6962.path(entry, 0, size)
    decreases end - start

    middle = split_point(start, end)
    if entry < middle {
      proof.insert(0, Span { start: middle, end })
      end = middle
    } else {
      proof.insert(0, Span { start, end: middle })
      start = middle
    }
  }

  proof
}

// Returns the subtrees whose hashes prove that the old tree is a prefix of the new one.
pub fn consistency_proof(old_size: Count, new_size: Count) -> List<Span> {
  require old_size <= new_size
  claim result == rfc6962.consistency(old_size, new_size)
  claim every span in result { is_aligned(span.start, span.end) and span.end <= new_size }

  // No hash mixes old entries with new ones, and no new entry is left out or counted twice.
  claim every span in result { span.end <= old_size or span.start >= old_size }
  claim old_size == 0 or every entry in old_size..new_size { times_covered(entry, result) == 1 }

  if old_size == 0 { return [] }

  var proof = List<Span>(), start: Count = 0, end = new_size
  while end > old_size {
    invariant start < old_size <= end <= new_size and is_aligned(start, end)
    invariant every entry in old_size..new_size {
      times_covered(entry, proof) == if entry < end { 0 } else { 1 }
    }

    invariant rfc6962.subproof(old_size, start, end) + proof
      == rfc6962.subproof(old_size, 0, new_size)
    decreases end - start

    middle = split_point(start, end)
    if old_size <= middle {
      proof.insert(0, Span { start: middle, end })
      end = middle
    } else {
      proof.insert(0, Span { start, end: middle })
      start = middle
    }
  }

  // A subtree that starts at 0 is the whole old tree, and the client already has that hash.
  if start > 0 { proof.insert(0, Span { start, end }) }
  proof
}

// Returns the complete subtrees that make up a subtree, from left to right. There's more than one
// only at the tree's right edge, where a hash changes as the log grows, so that no tile stores it.
internal fn Span.nodes(self) -> List<Node> {
  proved require is_aligned(@start, @end)
  claim not result.is_empty()
  claim result[0].start() == @start and result[result.size - 1].end() == @end
  claim every i in 1..result.size {
    result[i].start() == result[i - 1].end() and result[i].level < result[i - 1].level
  }

  claim every node in result { node.end() <= @end }

  var nodes = List<Node>(), start = @start
  while start < @end {
    // What's left is aligned too, so it also begins with a complete subtree.
    invariant start == @end or is_aligned(start, @end)
    invariant if nodes.last() is some(last) {
      nodes[0].start() == @start and last.end() == start and @end - start < (1 << last.level)
    } else {
      start == @start
    }

    decreases @end - start

    node = largest_node(start, @end)
    nodes.push(node)
    start += 1 << node.level
  }

  nodes
}

// Returns the largest complete subtree that begins at start and doesn't pass end.
fn largest_node(start: Count, end: Count) -> Node {
  require start < end  // A user's `must not panic` can use this, but not the next line.
  proved require is_aligned(start, end)
  claim result.start() == start and result.end() == start + (1 << result.level)
  claim (1 << result.level) <= end - start < 2 * (1 << result.level)
  claim result.end() == end or is_aligned(result.end(), end)

  level = (end - start).bit_width() - 1
  Node { level, index: start >> level }
}

// Returns the first entry below a subtree's right child.
fn split_point(start: Count, end: Count) -> Count {
  require end - start > 1
  claim result == start + rfc6962.largest_power_of_two_below(end - start)
  claim if is_aligned(start, end) { is_aligned(start, result) and is_aligned(result, end) }

  start + highest_bit(end - start - 1)
}

// Returns the largest power of two that's no more than n.
fn highest_bit(n: Int) -> Int {
  require n > 0
  claim 1 <= result <= n  // This keeps a guard out of split_point, even in a brief search.

  1 << (n.bit_width() - 1)
}
