// Returns each part of a hash as its tile's level and index, its position and its count.
fn places(hash: ProofHash) -> List<(Int, Int, Int, Int)> {
  hash.parts.map(part => (part.tile.level, part.tile.index, part.position, part.count))
}

test "an inclusion proof in tiles that are four hashes wide" {
  proof = locate_proof(:inclusion(entry: 0, size: 7), 2)
  expect proof.size == 3
  expect places(proof[0]) == [(0, 0, 1, 1)]
  expect places(proof[1]) == [(0, 0, 2, 2)]
  expect places(proof[2]) == [(0, 1, 0, 2), (0, 1, 2, 1)]
}

test "a hash at the right edge may have parts in several tiles" {
  proof = locate_proof(:consistency(old_size: 8, new_size: 13), 2)
  expect proof.size == 1
  expect places(proof[0]) == [(1, 0, 2, 1), (0, 3, 0, 1)]
}

test "an entry outside the tree is refused" {
  (entry, size) = each((7, 7), (8, 7), (-1, 7), (0, 0), (-2, -1))
  expect locate_proof(:inclusion(entry, size), 8) fails :no_such_entry(_, _)
}

test "a tree that shrank, or has a negative size, is refused" {
  (old_size, new_size) = each((8, 7), (1, 0), (-1, 7), (-1, -1))
  expect locate_proof(:consistency(old_size, new_size), 8) fails :bad_sizes(_, _)
}
