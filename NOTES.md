# Notes

## Open questions about the spec
None.

## Rules that must always hold
1. A read gives me what I last wrote to that sector, even if I wrote it while the sector was being folded. It gives zeros if I never wrote the sector or have trimmed it.
2. A block that's being folded stays readable until its folded copy is complete.
3. I can always write the whole advertised capacity, in any order and with no quiet spell, because the fast area shrinks in time.
4. The fast area is within its limit after every call, and a share of 0 allows no fast block. `max_wait` changes neither that limit nor the capacity.
5. Finding a sector takes the same few steps, however large or full the drive is.
6. A request that's refused changes nothing.
7. A burst that I was told would fit does fit, unless it's a stream or I've changed the share since.
8. Whenever I look at the speed report, every sector written since it began is in exactly one stretch, with its own time, so the stretches add up to my receipts. The first sector begins a stretch, and a stretch has its first sector's pace. A later sector begins one just if it's slower than the current stretch, or is the first of `recovery_sectors` written sectors in a row that are all quicker than it.
9. `recovery_sectors` changes only the report. My data, its places, my receipts and the forecast don't depend on it.
10. A write doesn't get slower as the report grows.
11. Each `longest` is the real time of one of its own sectors, and none of the others took longer.
12. If a drive was made with my `max_wait`, no sector that I write to it ever takes longer, however I change its share. The change of share itself isn't bounded, and may take far longer. A limit that the drive can't promise is refused when it's made, never at a write.
13. Work isn't hidden. Every copy and erase is in the time of a write, a quiet spell or a change of share, a sector that copies even a page is folding or compacting, a fast one takes just one fast program, and a streaming or overflow one takes just one dense program.
14. Changing the share never changes what a sector holds, the report, the capacity or another setting. Setting the share that a drive already has takes no time, and changes no later answer. On a drive that has never been written, setting a share gives just the answers of a drive made with it.
15. Every quiet spell ends, keeps to its budget and keeps my data. One with a budget of 0 or less changes no later answer.
16. A hot block is never folded because there were too many at an earlier quiet spell, unless a fold had already begun on it.
17. If my own code is sound, a program of mine that imports the package can be proved and released, with no special option and no edit to its copy.

## Other rules
- A fold may take more or fewer than three blocks. If overwrites have thinned them, it tops the dense block up from the next ones in line. If the fast area has to shrink or is full, and has fewer than three to give, it folds those.
- Streamed sectors don't count toward `hot_window`, and don't make a sector hot.
- A hot block is put off until `hot_window` sectors have been written since it filled. Time alone doesn't cool it. It's folded sooner if a quiet spell finds that hot blocks have over half of the fast limit, or if a write, a lower share or `max_wait` needs the room. What's left of one that was taken to make room counts as cold.
- A quiet spell takes excess hot blocks oldest first, once the cold ones have run out, and counts them afresh for each. What a fold leaves of one is still hot. If there's no excess any more, or a write or a lower share finishes the fold, it ends with the blocks that it has and any cold ones, even if its dense block isn't full.
- Hot and cold data share a fast block only when the fast area can't open another.
- A quiet spell leaves one or two full fast blocks unfolded, as long as the fast area can still grow and `max_wait` calls for no fold.
- A quiet spell needn't leave room for a burst when the fast limit is down to a few blocks, since it doesn't fold an open block or one that's put off as hot.
- A quiet spell compacts dense blocks only until the fast area has the free blocks to reach its limit, or the limit that a share of 25 would give if that's higher.
- An erase can be split over quiet spells, but a page's copy can't. A spell that's shorter than one read and one dense program folds nothing.
- `burst_room()` is exact for new data while no fold is under way.
- With `max_wait`, a fold begins while there are still enough writes for two folds before the fast area would be over its limit.
- With `max_wait`, the fast area can't take the reserve block. Once a dense write has taken it, the drive wins one back by folding its fast blocks, even hot or open ones, or by compacting if it has none.
- While either of those is needed, every written sector copies pages, the forecast is 0, and a quiet spell does that work before any other fold. At other times a write copies nothing, even if a fold is under way.
- With `max_wait`, a sector copies as many pages as the limit allows beside two erases, up to one whole fold. A write never splits an erase.
- Lowering the share does whole folds until the fast area is within its new limit, and none if it already is. It first finishes any fold or compaction that's under way, and then takes cold blocks before hot or open ones. It erases only the blocks that it copies into.
- With `max_wait`, lowering the share goes on until there are enough writes for two folds before the fast area would be over its new limit. So it may fold an area that's only just within that limit.
- Raising the share frees no block. If dead pages have the room, the forecast rises only once they've been compacted, as in a quiet spell.
- A trim and a lookup take no simulated time, and nor does reading a sector with no data.
- With no capacity held back, overwriting a full drive at random works, but may copy much of the drive for each block that it frees.
- The simulated clock stops at 2^60 µs, about 36,000 years. From then on, reads, writes and changes of share take no time, and a quiet spell does nothing. So no least `max_wait` is longer than that.
- A chip has at most 2^32 - 1 dense pages.
- Free blocks are reused oldest first.
- Power cuts, worn blocks and wear leveling are outside this package. The chip never fails, and the sector map lives only in memory.
