// What a client can ask to have proved, and where each hash of that proof sits.

import ./errors { PlanError }
import ./rfc6962
import ./tiles { Height, Location, Tile }
import ./tree { Span }

// Entries are numbered from 0, and a size is a number of entries.
pub type Request = inclusion(entry: Int, size: Int) | consistency(old_size: Int, new_size: Int)

// One hash of a proof, which is the root of the subtree over some entries. At the tree's right edge
// it may have several parts. Those are combined from the right, as in hash(a, hash(b, c)).
pub data ProofHash { entries: Span, parts: List<Location> }

// Returns the size of the tree whose tiles the proof is built from.
internal fn Request.size(self) -> Int {
  claim self is :inclusion(_, size) | :consistency(_, size) and result == size

  match self {
    :inclusion(_, size) => size
    :consistency(_, new_size) => new_size
  }
}

pub fn locate_proof(request: Request, height: Height) -> List<ProofHash> fails PlanError {
  claim succeeds == request.is_valid()
  claim if succeeds { is_proof_for(result, request, height) }
  claim if succeeds {
    every hash in result {
      every part in hash.parts { part.is_right(height) and part.node.end() <= request.size() }
    }
  }

  subtrees(request).map(entries => locate_hash(entries, height))
}

fn subtrees(request: Request) -> List<Span> fails PlanError {
  claim succeeds == request.is_valid()
  claim if succeeds { result == request.rfc_proof() }
  claim if succeeds {
    every span in result {
      tree.is_aligned(span.start, span.end) and span.end <= request.size()
    }
  }

  match request {
    :inclusion(entry, size) => {
      if not (0 <= entry < size) { fail :no_such_entry(entry, size) }
      tree.inclusion_proof(entry, size)
    }
    :consistency(old_size, new_size) => {
      if not (0 <= old_size <= new_size) { fail :bad_sizes(old_size, new_size) }
      tree.consistency_proof(old_size, new_size)
    }
  }
}

pub fn locate_hash(entries: Span, height: Height) -> ProofHash {
  proved require tree.is_aligned(entries.start, entries.end)
  claim result.entries == entries and result.is_right(height)
  claim every part in result.parts { part.is_right(height) and part.node.end() <= entries.end }

  ProofHash { entries, parts: entries.nodes().map(node => tiles.locate(node, height)) }
}

pub spec fn Request.is_valid(self) -> Bool {
  match self {
    :inclusion(entry, size) => 0 <= entry < size
    :consistency(old_size, new_size) => 0 <= old_size <= new_size
  }
}

pub spec fn Request.has_equal_sizes(self) -> Bool {
  self is :consistency(old_size, new_size) and old_size == new_size
}

pub spec fn Request.rfc_proof(self) -> [Span] {
  require @is_valid()

  match self {
    :inclusion(entry, size) => rfc6962.path(entry, 0, size)
    :consistency(old_size, new_size) => rfc6962.consistency(old_size, new_size)
  }
}

// Whether the tile has a part of one of the proof's hashes.
pub spec fn Request.needs(self, tile: Tile, height: Height) -> Bool {
  any proof: List<ProofHash> {
    is_proof_for(proof, self, height) and any part in parts_of(proof) { part.tile == tile }
  }
}

pub spec fn parts_of(proof: [ProofHash]) -> [Location] { proof.flat_map(hash => hash.parts) }

// The hashes are the RFC's, in its order, and each is where it's said to be.
pub spec fn is_proof_for(proof: [ProofHash], request: Request, height: Height) -> Bool {
  request.is_valid()
    and proof.map(hash => hash.entries) == request.rfc_proof()
    and every hash in proof { hash.is_right(height) }
}

// The parts are ever smaller complete subtrees that make up exactly the hash's entries, and each is
// where it's said to be.
pub spec fn ProofHash.is_right(self, height: Height) -> Bool {
  opaque

  @parts.size > 0
    and @parts[0].node.start() == @entries.start
    and @parts[@parts.size - 1].node.end() == @entries.end
    and (every part in @parts { part.is_right(height) })
    and every i in 1..@parts.size {
      @parts[i].node.start() == @parts[i - 1].node.end()
        and @parts[i].node.level < @parts[i - 1].node.level
    }
}

// The hash is that of the whole tree, and its parts are right.
pub spec fn ProofHash.is_root(self, size: Int, height: Height) -> Bool {
  @entries.start == 0 and @entries.end == size and @is_right(height)
}

// The hash at this position of the tile goes into one of the parts.
pub spec fn ProofHash.takes_in(self, tile: Tile, position: Int) -> Bool {
  any part in @parts { part.tile == tile and part.position <= position < part.end() }
}
