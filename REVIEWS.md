# Reviews

## 2027-01-07, of 075794d
**No bug found.**

### What I tried
- 153,948 calls from a built program, each compared with a model in Python that was written apart from the code. They covered all four calls, every proof in trees of up to 40 entries, heights from 1 to 62, sizes around powers of two and up to 2^63 - 1, held copies that are one hash short, exact, wider or impossible, latest sizes on both sides of a tile's filling, and bad arguments. Every plan and refusal matched.
- 100,000 wanted tiles that rise, fall, repeat or are a power of two apart, at heights 1, 8 and 20. The slowest took 1.8 s. All 3.9 million leaf tiles of a log of a billion entries took 1.2 s.
- A lookup that calls the planner and fails with its error, the package in a user's own tests, the demo, and both scripts in slow/.

### For the owner to decide
These are deliberate, and README.md or NOTES.md names each. I saw each happen, the first two with real hashes.

1. **Tiles that were verified under two heads can contradict each other, with every check passing.** At height 8, verify 0/2 at size 1000. The log then changes entry 700, and signs a head of size 1100. Verifying 0/2 against that head takes no checks. Verifying 0/3 passes, and replaces the verified 1/0:3 with a 1/0:4 whose hash 2 is different. 0/2 still counts as verified, though it no longer matches its parent. Only the client's own consistency check catches this. Should a plan also compare a fetched tile with the narrower verified copy that it replaces?
2. **A wider download that's kept whole has hashes that nothing checked.** At height 8, verify 0/0 at size 100 with the latest size 256. A download of 0/0:256 with a forged hash 200 passes the check. If the client doesn't cut it to 100, verifying 0/0 at size 256 then takes no checks. README.md warns of this in bold, but has no example that cuts a download: the demo gives no latest size, and rejects a wider one. Should the demo show it?
3. **A plan can fetch a tile that could be worked out from held ones.** At height 8, inclusion of entry 0 at size 512, with both leaf tiles verified, still fetches 1/0:2. That costs a download, and does no other harm. Is this the "minimal set" that SPEC.md means?

## 2027-01-07, of 1b17128
**No bug found.** The review above compared single plans with a model, so this one used the package as a client would.

### What I tried
- A client with real hashes and its tiles on disk, against a log made by Go's `sumdb/tlog` that grew to as many as 656,437 entries and deleted each partial tile once it was full. It made all four calls at seven heights from 1 to 10, with old and new heads, latest sizes, and stored files that were cut short or removed. All 18,900 proofs were Go's, byte for byte, and it was never sent for a deleted tile. A flipped bit in a download or the cache failed a check 831 times, and no wrong hash was ever kept as verified.
- 8,000 plans, at heights up to 62 and sizes around 2^31, 2^53 and 2^63. Native, JavaScript and Wasm builds gave the same answers.
- Programs that were written before `latest_size` was added, calls from many tasks at once, `stet release`, and adding the package after the demo had been set up inside it.
- Three more ways to reach the function behind `plan_trusting_cache`, and five lookups that change files. None compiles.
- 100,000 proofs at height 1 in the largest tree took 0.7 s. A million wanted tiles at height 8, some of them cached, took 0.3 s.

### For the owner to decide
I saw each of these happen. In none is a plan wrong.

1. **A download that's too short can pass its check, and README.md only warns of wider ones.** At height 8, verify 0/0 at size 512. The log sends 255 hashes: the first 254, and then the hash of the last two together. That has the true tile's root, so every check passes. My client cut each download to at most `one.width`, as README.md says, and so kept this one as verified. From then on, the inclusion proof of entry 255 had a wrong first hash, and no plan fetched the tile again, even once the log was honest. The demo avoids this by refusing any other width, but a client that gives a latest size has to change that very line. Should README.md say to refuse a copy that's narrower than it's listed?
2. **The latest size's ticket broke programs that take a plan apart.** `Plan { proof, fetch, verified, unverified } = plan(…)` compiles against f5b461a, and is now refused until it names `filled` or ends with `..`. The call itself needs no change. Does that meet "Programs that make the calls today needn't change them"?
3. **A stale latest size is refused just as a log that shrank is.** At height 2, consistency from 5 to 27 with the latest size 26, and consistency from 27 to 26, both fail with "a tree can't grow from size 27 to 26". README.md gives both the case `:bad_sizes`. An auditor that raises an alarm on that case would blame the log for its own mistake. Should the first have a case of its own?
4. **A tile with a level above 62, or a negative index, panics in the caller.** If the numbers come from outside, `Tile { level: 63, index: 0 }` stops the program before the planner can refuse it, whereas level 62 is refused as no such tile. `Level.of` lets a caller test first, but README.md gives neither that nor the ranges. Should it?
