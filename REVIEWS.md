# Reviews

## 2027-01-07, of 075794d
**No bug found.**

### What I tried
- 153,948 calls from a built program, each compared with a model in Python that was written apart from the code. They covered all four calls, every proof in trees of up to 40 entries, heights from 1 to 62, sizes around powers of two and up to 2^63 - 1, held copies that are one hash short, exact, wider or impossible, latest sizes on both sides of a tile's filling, and bad arguments. Every plan and refusal matched.
- 100,000 wanted tiles that rise, fall, repeat or are a power of two apart, at heights 1, 8 and 20. The slowest took 1.8 s. All 3.9 million leaf tiles of a log of a billion entries took 1.2 s.
- A lookup that calls the planner and fails with its error, the package in a user's own tests, the demo, and both scripts in slow/.

### For the owner to decide
These are deliberate, and README.md or NOTES.md names each. I saw each happen, the first two with real hashes.

1. **Tiles that were verified under two heads can contradict each other, with every check passing.** At height 8, verify 0/2 at size 1000. The log then changes entry 700, and signs a head of size 1100. Verifying 0/2 against that head takes no checks. Verifying 0/3 passes, and replaces the verified 1/0:3 with a 1/0:4 whose hash 2 is different. 0/2 still counts as verified, though it no longer matches its parent. Only the client's own consistency check catches this. Should a plan also compare a fetched tile with the narrower verified copy that it replaces?
2. **A wider download that's kept whole has hashes that nothing checked.** At height 8, verify 0/0 at size 100 with the latest size 256. A download of 0/0:256 with a forged hash 200 passes the check. If the client doesn't cut it to 100, verifying 0/0 at size 256 then takes no checks. README.md warns of this in bold, but has no example that cuts a download: the demo gives no latest size, and rejects a wider one. Should the demo show it?
3. **A plan can fetch a tile that could be worked out from held ones.** At height 8, inclusion of entry 0 at size 512, with both leaf tiles verified, still fetches 1/0:2. That costs a download, and does no other harm. Is this the "minimal set" that SPEC.md means?
