fn span(start: Count, end: Count) -> Span { Span { start, end } }

// These are the nodes of the example in RFC 6962, section 2.1.3, whose tree has seven entries.
const b = span(1, 2)
const c = span(2, 3)
const d = span(3, 4)
const f = span(5, 6)
const g = span(0, 2)
const h = span(2, 4)
const i = span(4, 6)
const j = span(6, 7)
const k = span(0, 4)
const l = span(4, 7)

test "the RFC's audit paths" {
  expect inclusion_proof(0, 7) == [b, h, l]
  expect inclusion_proof(3, 7) == [c, g, l]
  expect inclusion_proof(4, 7) == [f, j, k]
  expect inclusion_proof(6, 7) == [i, k]
}

test "the RFC's consistency proofs" {
  expect consistency_proof(3, 7) == [c, d, g, l]
  expect consistency_proof(4, 7) == [l]
  expect consistency_proof(6, 7) == [i, j, k]
}

test "an only entry needs no other hash" { expect inclusion_proof(0, 1).is_empty() }

test "a tree is consistent with itself and with the empty tree" (size: Count) {
  expect consistency_proof(size, size).is_empty()
  expect consistency_proof(0, size).is_empty()
}

test "the largest tree has a hash for each of its 63 levels" {
  proof = inclusion_proof(0, Int.max_value())
  expect proof.size == 63
  expect proof.last() == span(1 << 62, Int.max_value())
}

test "a complete subtree is one node" {
  expect h.nodes() == [Node { level: 1, index: 1 }]
  expect j.nodes() == [Node { level: 0, index: 6 }]
}

test "a subtree at the right edge is a node for each bit of its size" {
  expect l.nodes() == [Node { level: 1, index: 2 }, Node { level: 0, index: 6 }]
  expect span(1 << 62, Int.max_value()).nodes().size == 62
}
