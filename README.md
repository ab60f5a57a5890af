# burstfold

A flash translation layer on a simulated chip. It lands bursts of writes in fast one-bit blocks, folds
three of those into one dense three-bit block during quiet spells, and shrinks the fast area as the
drive fills. It puts off folding data that keeps being rewritten, sends long streams straight to dense
blocks, and reports where write speed falls off. It can also keep every sector's wait within a limit.

Add it with `stet add DIR flash/burstfold`, where DIR is this folder.

```stet
import flash/burstfold { Config, Drive, Geometry }

fn main() {
  var drive = Drive(Config { geometry: Geometry { blocks: 256, fast_pages: 16 } })
  Console.print("{drive.burst_room()} of {drive.capacity} sectors fit in fast blocks")

  for sector in 0..4000 by 2 { drive.write(sector, [u8(7); 4096]) }
  Console.print("{drive.report}")

  drive.idle(1s)  // A quiet spell, in simulated time.
  var bytes = [u8(0); 4096]
  drive.read(0, edit bytes)
  Console.print("sector 0 holds {bytes[0]}, and there's room for {drive.burst_room()} again")
}
```
```text
1728 of 11250 sectors fit in fast blocks
from sector  in use  µs each  longest µs  MB/s  slowest pace
          0       0     50.0          50  81.9  landing in fast blocks
      1,728   1,728    258.2      10,280  15.9  waiting for fast blocks to be folded

sector 0 holds 7, and there's room for 1440 again
```

For a longer tour, run `stet build demo/main.stet -o tmp/demo && tmp/demo`.

## The drive

| Call | What it does |
|-|-|
| `write(first, bytes)` | Writes whole sectors. Its receipt has the simulated time, the slowest pace, and the `longest` time of any one sector. |
| `read(first, edit bytes)` | Reads whole sectors, and returns the time. A sector with no data is zeros. |
| `trim(first, count)` | Discards sectors, which lets the fast area grow again. |
| `idle(budget)` | Erases, folds and compacts for at most that long, and returns the time used. A budget of 0 or less changes nothing. |
| `fast_share()` | Gives the current share. At first it's the one that the drive was made with. |
| `set_fast_share(share)` | Changes the share, from 0 to 100, and returns the time used. A lower one folds the fast blocks that it has no room for. |
| `locate(sector)` | Gives a sector's block, page and mode, in constant time. |
| `burst_room()` | Forecasts how many sectors the fast area can take now. It doesn't cover streams, or waits for erases, and no longer counts once the share changes. |
| `report`, `restart_report()` | Lists where write speed fell and recovered, why, and the average speed and longest wait from there. |
| `used()`, `fast_blocks()`, `fast_limit()`, `is_folding()`, `usage()` | Show the drive's state, and the chip's counts of reads, programs and erases. |

| Setting | Default | Meaning |
|-|-|-|
| `geometry` | 4,096-byte sectors | The blocks, and the sectors in a fast block. The data is held in memory, with about 12 more bytes for each sector, and a chip that doesn't fit ends the program. To model a large drive, use a small `sector_size`, and read the report's µs in place of its MB/s. |
| `timing` | 50 µs fast, 200 µs dense, 3 ms erase | What each operation costs the chip, which does one at a time. |
| `capacity` | 7% under the most | The sectors to advertise. The most is all but four blocks, dense. |
| `fast_share` | 50 | The percentage of the blocks that the data doesn't need yet which may be fast. `set_fast_share` changes it later. |
| `stream_sectors` | 1,024 | The length at which a sequential run is a [stream](#streams), and skips the fast area. |
| `hot_window` | 16,384 | A sector that's rewritten within this many sector writes is hot, and waits to be folded. A quiet spell folds hot blocks early while it finds them with over half of the fast limit. |
| `recovery_sectors` | 16 times the sectors in a fast block | How many quicker sectors in a row the report takes for a recovery, from 1 up. It changes only the report. |
| `max_wait` | none | The longest simulated time that any one written sector may take. |

## Streams

A write continues a run if it starts just where one of the last 64 writes ended, so other writes may come in
between. Otherwise it begins a new run. The write that brings a run to `stream_sectors` goes to dense blocks as a
whole, and so do those that continue it. The run's earlier writes stay where they landed. The rule has two limits:

- **Reordered or overlapping writes break a run.** If 6,400 sectors come in 200 writes, with two of every 30
  swapped, none is streamed. It's the same if each write overlaps the last by a sector.
- **Time doesn't break a run,** so a slow log becomes a stream. Even with an hour's rest after each sector, it
  skips the fast area from its 1,024th on.

## The report

Each written sector has a pace. From the quickest, they're fast, erasing, streaming, overflow, `dense_erasing`,
folding and compacting, whatever the timing. A fast, streaming or overflow sector takes just one program. One that
waits for all or part of an erase, and copies no page, is erasing if it goes to a fast block, and `dense_erasing`
if it goes to a dense one, streamed or not.

The report divides the sectors into stretches, and prints a row for each.
Its first sector begins a stretch, and so does each later one that:

- is slower than the current stretch, or
- is the first of `recovery_sectors` in a row that are all quicker than the current stretch. They needn't
  share a pace or a write. Reads, trims, quiet spells and changes of share neither count nor break the row.

A stretch takes its first sector's pace, and the rules go on from the very next sector. A recovery's sectors
count in the old stretch until the last of them is written, and then it's shown from where it began.
`restart_report()` forgets an unfinished row. `first_falloff()` gives the first stretch that isn't fast.

A sector's time is all that the chip does while it's written, with any copies and erases. A stretch's `longest`
is the greatest time of one of its own sectors, so a recovery that splits a stretch may lower it.

**A recovery that's shorter than the setting gets no row, and nor do the falls within it.** Its sectors are
averaged into the stretch that they're in. A setting of 1 lists every change of pace, and one that's longer
than the trace lists only each fall to the slowest pace so far. The report may grow with the trace, by 48
bytes a stretch, but writes don't slow down as it does.

## Limiting the wait

With no `max_wait`, a write folds only when it can't go on, so one sector may wait for many whole folds. With
one, the drive keeps a free block in reserve and starts to shrink its fast area a few sectors early. When a
fold is due, each written sector copies as many of its pages as the limit allows.

Here's what that costs, from the demo. A drive of 1,024 blocks and 64 fast pages has each of its 182,132
sectors written in a scattered order, and then again in another with no rest. "Burst" is the forecast when it's
new, and after a long quiet spell at the end.

```text
max_wait   burst  fill s  longest µs  overwrite s  longest µs  burst after rest
    none  27,968    44.2      46,520        160.1     455,600             2,168
    12ms  27,968    44.2       8,660        161.2      11,920             2,208
```

The worst wait falls from 456 ms to 12, and the overwrite takes 0.7% longer. More sectors wait, each for less.
The reserve costs more on a drive that holds back only a few blocks, since it's one of them.

**The least limit.** A shorter one is refused with `ConfigError.max_wait_below(least)`, after any other error.
So to learn a drive's least limit, ask for 0. Once writes have opened the reserve block, folds have to free
another before it's full, and the least limit is what that takes in the worst order of writes:

| Step | With D pages in a dense block | 256 blocks, 16 fast pages |
|-|-|-|
| The pages that each fold is sure to win | D − ⌊capacity ÷ (blocks − 3)⌋, and at most D ÷ 3 | 48 − 44 = 4 |
| The folds that it takes to free a block | ⌈D ÷ those pages⌉ | 12 |
| The sectors that each fold can be spread over | ⌊D ÷ those folds⌋ | 4 |
| The pages that each sector has to copy | ⌈D ÷ those sectors⌉ | 12 |
| The time for one copy | the slower read + a dense program | 220 µs |
| The least limit | those copies + the slower program + two erases | 2,640 + 200 + 6,000 = 8,840 µs |

The erases are of the sector's own block and the fold's. Only the geometry, the timing and the capacity count.
With no capacity held back, each sector has to do a whole fold, which makes it 16,760 µs for that chip.

## Changing the share

After `set_fast_share`, the fast limit, the forecast, writes and quiet spells all go by the new share. With 0,
every write goes to a dense block. Raising the share takes no time, and setting the same one changes nothing.

**With a share under 25, a quiet spell compacts as far as it would with 25,** so a drive with the buffer off
gains from its rests too. The fast limit, the forecast and the folding of fast blocks go by the real share.

The fast area is within its limit after every call, so lowering the share folds any excess before it returns.
After a burst of 1,728 sectors on the first example's drive, going from 50 to 25 folds 54 of its 108 fast blocks
in 181 ms. The blocks that it frees are erased later, by a quiet spell or whatever needs them.

The call isn't a write, so its time isn't in the report, and **`max_wait` doesn't limit it.** Later writes still
keep to their `max_wait`, and for that a lower share may fold a little more than the fast limit alone calls for.

## What's proved

These hold for every drive that can be made, after any calls. The main claims are on `Drive` in burstfold.stet,
and proved.stet has those about several calls.

- **A read gives what was last written** to each sector, byte for byte, or zeros if it was never written or
  has been trimmed. No other call changes what a sector holds. So a sector that's overwritten during a fold
  keeps its newer value.
- **A fold's sources stay readable.** Until its copy is complete, no read is sent to the copy, and no source
  is freed or erased. No block is ever erased while it has a sector's newest data.
- **No two sectors share a page,** and a page that `locate` gives has that sector's data.
- **The whole capacity can always be written,** in any order and with no quiet spell. Every valid write
  ends and succeeds, with or without a `max_wait`.
- **The fast area is within its limit after every call.** The limit goes by the current share, and 0 allows no
  fast block. It leaves enough blocks for `used()` sectors to be dense, and never rises as the drive fills.
  That `used()` and `fast_blocks()` are exact is only tested.
- **A change of share keeps every sector's data,** the report, the capacity and any `max_wait`. It always ends,
  and takes no time unless it lowers the share. Setting the same share changes nothing, and a new drive that's
  set to a share is identical to one made with it.
- **A quiet spell with a budget of 0 or less changes nothing,** and takes no time.
- **With a `max_wait`, no sector takes longer.** That's proved for a write of one sector. A write of n sectors is
  proved to take at most n times the limit, and to have a `longest` that's within it. That this `longest`
  really is its slowest sector's time is only tested.
- **The report has each fall and recovery, at its sector, and no others,** provided that each sector's pace is
  right. Every sector written since it began is in exactly one stretch. Only a write or a restart changes it,
  and a restart empties it. The paces, and each stretch's time, `longest` and sectors in use, are only tested.
- **A read, write or trim is refused just when it's out of range or has part of a sector,** and then it
  changes nothing.
- **A configuration is refused just when** its chip has too few blocks, is too large to address or can't hold
  its capacity, or its `max_wait` is under the least. Otherwise the drive has the geometry and any capacity that
  was asked for. With the default timing and capacity, 256 or more blocks and 16 or more fast pages, the least
  is at most 12 ms. That it's just what the table above gives is only tested.
- **No write, read, trim, quiet spell, change of share or lookup panics,** unless a 64-bit counter overflows or
  memory runs out.

The proofs leave out two large things, which are only tested:

- **That the times are right.** The time of a write or a change of share is proved to be all that the chip's
  clock moved by, and `max_wait` is proved by that clock. It isn't proved that each read, program and erase
  adds its full `timing` to the clock.
- **That the drive is fast.** It isn't proved that bursts land in fast blocks, that a quiet spell folds them
  or compacts far enough, that streams skip them or hot data waits, that a lower share folds no more than it
  needs to, or that `burst_room()` is right.

The proofs take about a minute on four cores. In a program that imports the package, `stet prove` and
`stet release` repeat those that its calls rest on, and `stet prove deps` repeats them all.

## What's tested, or checked as it runs

- Every answer, with its simulated time and each sector's place, is compared with that of a plain version
  of the drive, which works a page at a time (tests/plain.tests). It keeps each sector's pace and time, works the
  whole report out afresh at each look, and uses `recovery_sectors` for nothing else. So this tests that the
  stretches' times add up to the receipts', that each `longest` is its slowest sector's, and that
  `recovery_sectors` changes only the report. It runs with and without a `max_wait`, and with and without
  changes of share.
- With no `max_wait`, two long traces have to match recorded checksums of their data, places, times, paces and
  forecasts (test/large.sh).
- What a limit costs in speed and burst room is only tested. tests/worst.tests also tries to break the least limit
  with the worst orders of writes, trims, brief quiet spells and changes of share.
- The speed report agrees with what happened, a burst of `burst_room()` sectors fits, and `idle` ends and
  keeps to its budget. These are tested on generated drives and histories, beside a plain list of sectors. A
  script also fills and checks a drive of 12 million sectors.
- Those histories also test that a streaming or overflow sector takes just one dense program, which sectors are
  `dense_erasing`, and that a share under 25 compacts as far as 25 does.
- Spotting streams and hot data is tested against examples and plain versions. tests/hot.tests checks on
  generated drives that hot data with room to wait isn't folded, whatever spells came before.
- That a lookup takes constant time is tested, and not proved. test/lookup.sh compares its counted work on a
  small drive with that on empty, half full and full drives of 250 times the size.
- That writes don't slow down as the report grows is tested in the same way. test/report.sh compares their
  work after 50,000 stretches, or an unfinished row that long, with their work under a new report.
- That a program which imports the package can be proved and released is tested, with no proofs kept from an
  earlier run. test/importer.sh releases the first example above as a new program. slow/importers.sh, which is
  run by hand, adds one with a `max_wait`, two that set the share, two with claims of their own, and one that
  can make every call. Each program searches for the proofs afresh, and may lose one that only just passes
  here. So test/short_proofs.sh fails if `stet prove` has saved any in proofs/found/ for taking a long search.
- The chip also checks as it runs that a page is programmed before it's read, and that a block is erased
  before it's reused. The drive is proved never to fail those checks.

## Speed of the simulator

bench/trace.stet runs a designer's long trace: bursts with rests, a stream, overwrites of the full drive,
trims, and then lookups and reads. Build it with `stet build bench/trace.stet -o tmp/trace`.

| Command | Drive | Time on four cores | Memory |
|-|-|-|-|
| `tmp/trace 8192 512 4 1` | 11.7 million sectors of 4 bytes | 1.7 s | 143 MB |
| `tmp/trace 1024 64 4096 5` | 182,000 sectors of 4 KiB, five times | 1.25 s | 718 MB, of which 711 is the data |

With 4-byte sectors, a streamed sector takes about 6 ns, a random lookup 28 ns, a random read 66 ns, and a
random write 25 to 55 ns with its share of the folding. Lookups and reads mostly wait for memory.

A sector of over 64 bytes isn't moved when it's folded, since its copy shares its buffer. A read or write of
128 KiB or more may be shared among up to four cores, which is quicker but takes more processor time in all.
Set `STET_CORES=1` to keep to one. The answers are the same.
