// The proofs of RFC 6962, section 2.1, as that text defines them. Only claims use these.
//
// The RFC's D[start:end] is written here as the two bounds, and its m counts from the start of the
// log and not of the subtree.

import ./tree { Count, Span }

// The RFC's k.
pub spec fn largest_power_of_two_below(n: Int) -> Int {
  claim if n > 1 { result < n <= 2 * result }

  1 << floor_log2(n - 1)
}

spec fn floor_log2(n: Int) -> Int {
  claim result >= 0
  claim if n >= 1 { (1 << result) <= n < 2 * (1 << result) }
  decreases n

  if n <= 1 { 0 } else { 1 + floor_log2(n / 2) }
}

// The RFC's PATH.
pub spec fn path(m: Count, start: Count, end: Count) -> [Span] {
  decreases end - start

  if end - start <= 1 { return [] }
  middle = start + largest_power_of_two_below(end - start)
  if m < middle {
    path(m, start, middle) + [Span { start: middle, end }]
  } else {
    path(m, middle, end) + [Span { start, end: middle }]
  }
}

// The RFC's PROOF. The RFC leaves out an empty old tree, which is a prefix of any other.
pub spec fn consistency(m: Count, size: Count) -> [Span] {
  if m == 0 { [] } else { subproof(m, 0, size) }
}

// The RFC's SUBPROOF. Its flag b is true until the first step to the right, so while start is 0.
pub spec fn subproof(m: Count, start: Count, end: Count) -> [Span] {
  decreases end - start

  if m == end or end - start <= 1 {
    return if start == 0 { [] } else { [Span { start, end }] }
  }

  middle = start + largest_power_of_two_below(end - start)
  if m <= middle {
    subproof(m, start, middle) + [Span { start: middle, end }]
  } else {
    subproof(m, middle, end) + [Span { start, end: middle }]
  }
}
