# Notes

## Open questions about the spec
None.

## Rules that must always hold
Of a proof's plan:
1. A plan is for the proof that I asked for: the right hashes, in the right order.
2. Every hash that my proof needs lies in a tile that I'm told to fetch or already hold, at the position that I'm given.
3. I'm never told to fetch a tile that has no needed hash, a tile that I already hold, or the same tile twice. So consistency between two equal sizes needs no tiles.
4. Tiles are listed in the order in which the proof first needs them.

Of a plan to verify tiles:

5. No hash becomes verified unchecked. Each check compares with the head, a verified copy, or a tile that an earlier check covered, and reads only listed tiles, within their widths. So if my verified tiles belong to the head's tree, true tiles pass every check, and changing any listed hash of a fetched or unverified tile fails one.
6. Every tile that I want is listed whole. Every listed tile is wanted or read by a check, and is listed once.
7. The root check comes first. The parent checks, and each list, go from the highest level down, and by rising index within a level. The order and repeats of the wanted tiles don't change the plan.

Of both:

8. I'm only told to download a tile at a width that the log has published by the latest size, and never as a partial tile if it's full by then. If I give no latest size, that's the size that I asked about. The latest size changes only the widths to download: a tile is listed at its width at the size that I asked about, since the checks cover no more of it.
9. An unverified tile is never listed, unless I make a call that says so. Only `plan_trusting_cache` has me use one unchecked.
10. My lookup can't change anything. It's called once for each needed tile, and for no other. I get no plan if it fails, or gives an impossible width for a copy that my call counts.
11. From a refusal's kind alone, I can tell a latest size that's too small from a request whose own sizes are impossible.
12. A program that promises never to panic or hang can make all four calls. Every change has to pass the check of that, however long it takes.

Of README.md and the demo:

13. If I do as README.md says, or as the demo does, no hash that a check didn't cover is ever kept as verified, however many hashes the log or my cache gives me.

## Other rules
- Consistency from size 0 needs no hashes and no tiles, since the empty tree is a prefix of every tree.
- A held tile doesn't stand in for its hash in the tile above. At height 8, a client that holds both leaf tiles of a tree of 512 entries is still told to fetch the tile above them.
- A held copy from a smaller or a larger tree counts if it has all the hashes that are needed from that tile. Otherwise the tile is fetched, and all of them are read from the new copy.
- To verify tiles, a wanted tile is needed whole, and the tile above a checked one is needed up to that one's hash. The root check needs every partial tile whole.
- A plan doesn't compare a fetched tile with the verified copy that it replaces, so tiles that were verified under two heads only agree if the client has checked that the heads are consistent.
- If the lookup goes wrong for several tiles of a plan to verify tiles, the refusal names the first that was asked about, which can depend on the order of the wanted tiles.
- If a call looks at both of a tile's held widths, and both are impossible, the refusal gives the larger.
- `plan` and `plan_verification` fail if the lookup does, though they ignore its unverified width, so a lookup for them shouldn't read the cache.
- A plan may gain fields, so a program that takes one apart without `..` may have to change.
