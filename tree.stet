// The shape of an RFC 6962 hash tree, and which of its hashes make up each kind of proof.

import ./rfc6962

// An entry's index, or a number of entries.
pub type Count = Int where it >= 0

// The entries from start up to, but not including, end. A subtree is named by the entries below it.
pub data Span { start: Count, end: Count }

// Returns the subtrees whose hashes prove that an entry is in the tree, from the leaf to the root.
pub fn inclusion_proof(entry: Count, size: Count) -> List<Span> {
  require entry < size
  claim result == rfc6962.path(entry, 0, size)

  var proof = List<Span>(), start: Count = 0, end = size
  while end - start > 1 {
    invariant start <= entry < end
    invariant rfc6962.path(entry, start, end) + proof == rfc6962.path(entry, 0, size)
    decreases end - start

    middle = start + left_size(end - start)
    if entry < middle {
      proof.insert(0, Span { start: middle, end })
      end = middle
    } else {
      proof.insert(0, Span { start, end: middle })
      start = middle
    }
  }

  proof
}

// Returns the subtrees whose hashes prove that the old tree is a prefix of the new one.
pub fn consistency_proof(old_size: Count, new_size: Count) -> List<Span> {
  require old_size <= new_size
  claim result == rfc6962.consistency(old_size, new_size)

  if old_size == 0 { return [] }

  var proof = List<Span>(), start: Count = 0, end = new_size
  while end > old_size {
    invariant start < old_size <= end
    invariant rfc6962.subproof(old_size, start, end) + proof
      == rfc6962.subproof(old_size, 0, new_size)
    decreases end - start

    middle = start + left_size(end - start)
    if old_size <= middle {
      proof.insert(0, Span { start: middle, end })
      end = middle
    } else {
      proof.insert(0, Span { start, end: middle })
      start = middle
    }
  }

  // A subtree that starts at 0 is the whole old tree, and the client already has that hash.
  if start > 0 { proof.insert(0, Span { start, end }) }
  proof
}

// Returns how many of a subtree's entries are below its left child.
fn left_size(size: Int) -> Int {
  require size > 1
  claim result == rfc6962.largest_power_of_two_below(size)

  1 << ((size - 1).bit_width() - 1)
}
