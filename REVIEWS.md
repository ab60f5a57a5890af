# Reviews

Each review describes the commit that it names. Since then, the second review's bug and gaps 1 and 11 have been fixed,
and README.md has been mended for gaps 4 and 12. The owner has made gap 3 a rule.

## 2027-01-08, at c132ac3: no bug found

### What I tried
All of it was from new programs that import the package.

- 40,000 random histories of writes, reads, trims, quiet spells and changes of share. The drives had 5 to 300
  blocks, sectors of 1 to 4,096 bytes, odd timings, extreme settings, and no, the least or a huge `max_wait`.
  The data, `used()`, the chip's clock and every field of the report matched answers that I worked out apart.
  Long writes matched the same sectors written singly. Every forecast burst fitted, even with quiet spells and
  trims inside it, and every quiet spell ended and kept to its budget.
- Three million writes in each of five orders, on drives from 20 huge blocks to two million tiny ones, with a
  `hot_window` of a million and reports of up to 100,000 rows. No run took over 4 s.
- A chip of exactly 2^32 - 1 pages, the largest and smallest sector numbers, and a negative budget.
- Releasing two new importers with no cache, one with its own claim and `must only panic explicitly`.
- README.md's figures for the demo, for lowering the share and for the least limit. They're right.

### Known gaps that could hurt a user, for the owner to decide
Each is as README.md or NOTES.md describes it. Drives have 256 blocks, 16 fast pages and the default settings,
and writes are of one sector, unless I say otherwise.

1. **The report misses a stream's fall in speed when it starts to wait for erases.** Write the whole capacity
   as one write, three times. The passes take 200, 257 and 263 µs a sector. The report has one row, "streaming"
   at 239.8 µs, since only a fast sector can have the erasing pace.
2. **The default report can hide a whole burst at full speed, and where it ended.** Write the even sectors from
   0 to 3,998, idle for 100 ms, and write 400 more even sectors. The forecast is 160, and those land in fast
   blocks, but they're inside a row that says "the fast area is full". They're fewer than `recovery_sectors`.
3. **`max_wait` doesn't limit a change of share.** With 1,024 blocks, 64 fast pages and a `max_wait` of 12 ms,
   write the forecast burst and set the share to 0. The call takes 5.87 s. This is NOTES.md's open question.
4. **A burst that fits the forecast can be slower than dense writes.** Twice, write the even sectors from 0 to
   3,454 and trim the whole drive. The forecast is 1,728, but the last 1,088 of those sectors average 237.5 µs
   as they wait for erases, and a dense program takes 200. README.md's example calls the forecast "full speed".
5. **Rest alone never folds hot data.** Write the even sectors from 0 to 3,454 twice, and idle for 1,000 hours.
   The forecast is 720. With a `hot_window` of 0 it's 1,456.
6. **A nearly full drive may get no burst room from any rest.** With a `capacity` of 12,000, fill the drive,
   overwrite 15 sectors and idle for an hour. The forecast is 1, though the fast limit allows 16 sectors.
7. **Raising the share may bring back little of the fast area until a quiet spell.** With a share of 0, make
   40,000 random writes to 4,000 sectors, and set 50. The forecast is 144, and 1,152 after a rest.
8. **A chip that's too large for memory ends the caller's program,** and isn't a `ConfigError`. A million blocks
   of 256 fast pages, with the default sector size, stops in `Drive(…)` with "The program ran out of memory."
9. **With no capacity held back, overwriting is five times slower.** Fill the drive, and overwrite it in a
   scattered order. Once it's compacting, a sector averages 4,655 µs with a `capacity` of 12,096, and 962 µs
   with the default. The longest waits are 624 ms and 98 ms.

## 2027-01-08, at 6366fa2: one small bug

Drives have 256 blocks, 16 fast pages and the default settings, and writes are of one sector, unless I say otherwise.

### Bug: after a brief quiet spell, a later one folds hot data that has room to wait
No data is lost, but the times, the places and the chip's counts are affected.

- **Input.** Write the even sectors from 0 to 2,998, three times over. Then call `idle(1ms)`,
  `set_fast_share(100)` and `idle(1h)`.
- **The right answer** is that nothing is folded. NOTES.md puts a hot block off until its window has passed, unless
  hot blocks have over half of the fast limit, or a write or a lower share needs the room. The ticket has quiet
  spells go by the new share. Here all the data is hot, only 4,500 sectors have been written, the brief spell
  starts no fold, and the long one finds 96 fast blocks with a limit of 220.
- **What it did.** The long spell folded 612 hot sectors, left 57 fast blocks and took 724.52 ms. Without the brief
  spell, it folds none, leaves 96 and takes 480 ms. Even `idle(0us)` has the same 612 folded.
- **It needs no change of share.** With `trim(1200, 1800)` in its place, there are 41 fast blocks and a limit of 119.
  The long spell then folds all 600 hot sectors, or none without the brief spell.

### What I tried
All of it was from new programs that import the package, and nothing else failed.

- NOTES.md's rules for streams, hot and cold blocks and changes of share, on 20,000 random histories. That check
  let a hot block be folded once any quiet spell had found too many, so I tried the bug's case by hand.
- In those histories, changes that shouldn't matter: the sector size, all timings times seven, a long rest cut into
  short ones, and extra reads, empty requests, restarts of the report and raising the share and putting it back.
- 126 workloads at four shares, with and without a `max_wait` of 12 ms, and 3,000 drives with timings of up to 2^60 µs.
- Requests on each side of 128 KiB, with sectors of 63 to 1,000,003 bytes, on one core and on four. Also copies of
  a drive that go different ways, and a drive with 6 GB of data.
- Releasing ten new importers with no cache: seven tools, a server, a web page and a library. The library's Python,
  JavaScript and Wasm builds gave the server's answer to one trace.

### More gaps that could hurt a user, for the owner to decide
None of these breaks a written rule. They're numbered on from the last review's.

10. **A high share makes quiet spells wear the chip, and the report doesn't show it.** With 1,024 blocks and 64 fast
    pages, write 160,000 sectors at once. Overwrite them at random 200,000 times, with an hour's rest after each 100.
    At shares of 50 and 100, every overwrite takes 50 µs, but there are 7,446 and 37,493 erases.
11. **With a share of 0 and no `max_wait`, no rest compacts.** On that trace, overwrites average 575 µs and wait for
    up to 136 ms. So comparing it with another share credits the fast area with idle compacting too.
12. **A long stream that's slightly out of order is never spotted.** Write sectors 0 to 6,399 in 200 writes of 32.
    In order, 168 have the streaming pace. With the last two of every 30 swapped, none does, and 3,296 sectors land
    in fast blocks, not 992. It's the same if each write overlaps the last by a sector.
13. **A slow log loses the fast area.** Write sectors 0 to 1,999, with an hour's rest after each. From sector 1,023
    on, each takes 200 µs, though the fast area is nearly empty.
14. **A copy of a drive takes the whole chip's memory.** With 8,192 blocks and 64 fast pages, a drive that's 1% full
    takes 70 MB. With `copy drive`, as to try another share, the program takes 6.5 GB.
