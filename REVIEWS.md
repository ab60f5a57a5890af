# Reviews

## 2027-01-08, at c132ac3: no bug found

### What I tried
All of it was from new programs that import the package.

- 40,000 random histories of writes, reads, trims, quiet spells and changes of share. The drives had 5 to 300
  blocks, sectors of 1 to 4,096 bytes, odd timings, extreme settings, and no, the least or a huge `max_wait`.
  The data, `used()`, the chip's clock and every field of the report matched answers that I worked out apart.
  Long writes matched the same sectors written singly. Every forecast burst fitted, even with quiet spells and
  trims inside it, and every quiet spell ended and kept to its budget.
- Three million writes in each of five orders, on drives from 20 huge blocks to two million tiny ones, with a
  `hot_window` of a million and reports of up to 100,000 rows. No run took over 4 s.
- A chip of exactly 2^32 - 1 pages, the largest and smallest sector numbers, and a negative budget.
- Releasing two new importers with no cache, one with its own claim and `must only panic explicitly`.
- README.md's figures for the demo, for lowering the share and for the least limit. They're right.

### Known gaps that could hurt a user, for the owner to decide
Each is as README.md or NOTES.md describes it. Drives have 256 blocks, 16 fast pages and the default settings,
and writes are of one sector, unless I say otherwise.

1. **The report misses a stream's fall in speed when it starts to wait for erases.** Write the whole capacity
   as one write, three times. The passes take 200, 257 and 263 µs a sector. The report has one row, "streaming"
   at 239.8 µs, since only a fast sector can have the erasing pace.
2. **The default report can hide a whole burst at full speed, and where it ended.** Write the even sectors from
   0 to 3,998, idle for 100 ms, and write 400 more even sectors. The forecast is 160, and those land in fast
   blocks, but they're inside a row that says "the fast area is full". They're fewer than `recovery_sectors`.
3. **`max_wait` doesn't limit a change of share.** With 1,024 blocks, 64 fast pages and a `max_wait` of 12 ms,
   write the forecast burst and set the share to 0. The call takes 5.87 s. This is NOTES.md's open question.
4. **A burst that fits the forecast can be slower than dense writes.** Twice, write the even sectors from 0 to
   3,454 and trim the whole drive. The forecast is 1,728, but the last 1,088 of those sectors average 237.5 µs
   as they wait for erases, and a dense program takes 200. README.md's example calls the forecast "full speed".
5. **Rest alone never folds hot data.** Write the even sectors from 0 to 3,454 twice, and idle for 1,000 hours.
   The forecast is 720. With a `hot_window` of 0 it's 1,456.
6. **A nearly full drive may get no burst room from any rest.** With a `capacity` of 12,000, fill the drive,
   overwrite 15 sectors and idle for an hour. The forecast is 1, though the fast limit allows 16 sectors.
7. **Raising the share may bring back little of the fast area until a quiet spell.** With a share of 0, make
   40,000 random writes to 4,000 sectors, and set 50. The forecast is 144, and 1,152 after a rest.
8. **A chip that's too large for memory ends the caller's program,** and isn't a `ConfigError`. A million blocks
   of 256 fast pages, with the default sector size, stops in `Drive(…)` with "The program ran out of memory."
9. **With no capacity held back, overwriting is five times slower.** Fill the drive, and overwrite it in a
   scattered order. Once it's compacting, a sector averages 4,655 µs with a `capacity` of 12,096, and 962 µs
   with the default. The longest waits are 624 ms and 98 ms.
