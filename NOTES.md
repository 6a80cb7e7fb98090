# Notes

## Open questions about the spec
- **Which tree and which tiles?** The spec names neither. The planner uses the tree and proofs of RFC 6962, and the tiles of Go's checksum database and of C2SP's tlog-tiles.
- **Does a held tile stand in for the one above it?** A full tile's root is also a hash in the tile above. The spec gives each node one tile, by division, so the planner asks for that tile even if the client could work the hash out from one that it holds. At height 8, a client that holds both leaf tiles of a tree of 512 entries is still told to fetch the tile above them. "Minimal" means minimal under that rule.
- **Does a plan include the tiles that authenticate other tiles?** No, since the spec says that no returned tile lacks a needed hash. A client that wants to mark a whole tile as verified may have to fetch more. For entry 1000 of 70,000 at height 8, Go's client reads five tiles to authenticate them all, and the plan has four of those.

## Rules that must always hold
1. A plan is for the proof that I asked for: the right hashes, in the right order.
2. Every hash that my proof needs lies in a tile that I'm told to fetch or already hold, at the position that I'm given.
3. I'm never told to fetch a tile that has no needed hash, a tile that I already hold, or the same tile twice.
4. I'm never told to fetch a tile that the log can't have published at that size.
5. An unverified tile never counts as held, unless I make the call that says so.
6. Consistency between two equal sizes needs no tiles.
7. Tiles are listed in the order in which the proof first needs them.
8. I get no plan if my lookup fails for a needed tile, or gives an impossible width for a copy that my call counts.
9. My lookup can't change anything.

## Other rules
- Consistency from size 0 needs no hashes and no tiles, since the empty tree is a prefix of every tree.
- A plan leaves out the hashes that the client already has: the entry's own in an inclusion proof, and the old root in a consistency proof.
- A held copy from a smaller or a larger tree counts if it has all the hashes that are needed from that tile. Otherwise the tile is fetched, and all of them are read from the new copy.
- `plan` ignores the unverified width altogether, even an impossible one. It still fails if the lookup does, so a lookup for `plan` shouldn't read the cache.
