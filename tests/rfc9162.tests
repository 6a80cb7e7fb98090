// Checks a proof about the small log by the algorithms of RFC 9162, which share nothing with the
// planner.

import tile_planner { Request }
import ./small_log { join, leaves, root_of }

// RFC 9162, section 2.1.3.2.
fn verify_inclusion(entry: Int, size: Int, proof: [Text]) -> Bool {
  var node = entry, last = size - 1, root = "{entry}"
  for hash in proof {
    if last == 0 { return false }
    if node % 2 == 1 or node == last {
      root = join(hash, root)
      while node % 2 == 0 and node != 0 {
        node /= 2
        last /= 2
      }
    } else {
      root = join(root, hash)
    }

    node /= 2
    last /= 2
  }

  last == 0 and root == root_of(leaves(size))
}

// RFC 9162, section 2.1.4.2.
fn verify_consistency(old_size: Int, new_size: Int, proof: [Text]) -> Bool {
  if old_size == 0 or old_size == new_size { return proof.is_empty() }

  var path = copy proof, node = old_size - 1, last = new_size - 1
  if old_size.is_power_of_two() { path.insert(0, root_of(leaves(old_size))) }
  while node % 2 == 1 {
    node /= 2
    last /= 2
  }

  var old_root = path[0], new_root = path[0]
  for hash in path[1..] {
    if last == 0 { return false }
    if node % 2 == 1 or node == last {
      old_root = join(hash, old_root)
      new_root = join(hash, new_root)
      while node % 2 == 0 and node != 0 {
        node /= 2
        last /= 2
      }
    } else {
      new_root = join(new_root, hash)
    }

    node /= 2
    last /= 2
  }

  last == 0 and old_root == root_of(leaves(old_size)) and new_root == root_of(leaves(new_size))
}

pub fn verify(request: Request, proof: [Text]) -> Bool {
  match request {
    :inclusion(entry, size) => verify_inclusion(entry, size, proof)
    :consistency(old_size, new_size) => verify_consistency(old_size, new_size, proof)
  }
}
