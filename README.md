# burstfold

This package lets a drive designer try out a fast write buffer on a simulated flash chip. You give it writes, reads
and rests, and it tells you how long each took, and where and why the write speed fell. It stores real bytes, and
every time that it gives is simulated.

Each block of the chip can run in a *fast* mode, with one bit in a cell, or in a slower *dense* mode that holds three
times as much. The drive lands bursts of writes in fast blocks, and moves them to dense ones later. It uses fewer
fast blocks as it fills, so that its whole capacity can always be written.

## A first run

Make a program, and add the package to it. Here DIR is this folder.

```sh
stet new burst tool empty
cd burst
stet add DIR flash/burstfold
```

Put this in src/main.stet, and run it with `stet run src/main.stet`. It writes a burst that's too long for the fast
blocks, prints where the speed fell, and then lets the drive rest.

```stet
import flash/burstfold { Config, Drive, Geometry }

fn main() {
  var drive = Drive(Config { geometry: Geometry { blocks: 256, fast_pages: 16 } })
  Console.print("{drive.burst_room()} of {drive.capacity} sectors fit in fast blocks")

  for sector in 0..4000 by 2 { drive.write(sector, [u8(7); 4096]) }
  Console.print("{drive.report}")

  drive.idle(1s)  // A quiet spell, in simulated time.
  var bytes = [u8(0); 4096]
  drive.read(0, edit bytes)
  Console.print("sector 0 holds {bytes[0]}, and there's room for {drive.burst_room()} again")
}
```
```text
1728 of 11250 sectors fit in fast blocks
from sector  in use  µs each  longest µs  MB/s  slowest pace
          0       0     50.0          50  81.9  landing in fast blocks
      1,728   1,728    258.2      10,280  15.9  waiting for fast blocks to be folded

sector 0 holds 7, and there's room for 1440 again
```

The first 1,728 sectors took 50 µs each. The others averaged 258 µs, since the drive had to make room for them. For a
longer tour, run `stet build demo/main.stet -o tmp/demo && tmp/demo` in this folder.

## Terms

- A **sector** is the unit that you read and write, and a **page** is a place in a block that holds one. Filling a
  page is called **programming** it, and it can't be programmed again until its whole block has been **erased**. So
  an overwrite goes to a new page, and leaves the old one **dead**. A **trim** discards a sector's data.
- The **fast area** is the blocks that are in the fast mode. The **fast limit** is the most blocks that it may
  have, which is a percentage, called the **share**, of the blocks that the data doesn't need yet.
- To **fold** is to copy the data of fast blocks, usually three, into one dense block, which frees them.
- To **compact** is to do the same with dense blocks that have dead pages, which wins that room back.
- A **quiet spell**, or rest, is time that you give the drive with `idle`. It erases, folds and compacts then, so
  that later writes don't have to wait for that work.
- Data is **hot** if it was rewritten lately, and otherwise it's **cold**. The drive puts off folding hot data, since
  it will probably be overwritten again.
- A **stream** is a long run of sequential writes. It goes straight to dense blocks.
- The **forecast** is the number of sectors that the fast area can take now.
- A written sector's **pace** says where it went and what it waited for. The drive's **report** lists where the
  pace got slower, which is a **fall**, and where it got quicker for long enough, which is a **recovery**.

## The drive

These are the calls on a `Drive`.

| Call | What it does |
|-|-|
| `write(first, bytes)` | Writes whole sectors. Its receipt has the simulated time, the slowest pace, and the `longest` time of any one sector. |
| `read(first, edit bytes)` | Reads whole sectors, and returns the time. A sector with no data is zeros. |
| `trim(first, count)` | Discards sectors, which lets the fast area grow again. |
| `idle(budget)` | Erases, folds and compacts for at most that long, and returns the time used. A budget of 0 or less changes nothing. |
| `fast_share()` | Gives the current share. At first it's the one that the drive was made with. |
| `set_fast_share(share)` | Changes the share, from 0 to 100, and returns the time used. A lower one folds the fast blocks that it has no room for. |
| `locate(sector)` | Gives a sector's block, page and mode, in constant time. |
| `burst_room()` | Forecasts how many sectors the fast area can take now. It doesn't cover streams, or waits for erases, and no longer counts once the share changes. |
| `report`, `restart_report()` | Lists where write speed fell and recovered, why, and the average speed and longest wait from there. |
| `used()`, `fast_blocks()`, `fast_limit()`, `is_folding()`, `usage()` | Show the drive's state, and the chip's counts of reads, programs and erases. |

These are the settings in a `Config`. Only the geometry has to be given.

| Setting | Default | Meaning |
|-|-|-|
| `geometry` | 4,096-byte sectors | The blocks, and the sectors in a fast block. The data is held in memory, with about 12 more bytes for each sector, and a chip that doesn't fit ends the program. To model a large drive, use a small `sector_size`, and read the report's µs in place of its MB/s. |
| `timing` | 50 µs fast, 200 µs dense, 3 ms erase | What each operation costs the chip, which does one at a time. |
| `capacity` | 7% under the most | The sectors to advertise. The most is all but four blocks, dense. |
| `fast_share` | 50 | The percentage of the blocks that the data doesn't need yet which may be fast. `set_fast_share` changes it later. |
| `stream_sectors` | 1,024 | The length at which a sequential run is a [stream](#streams), and skips the fast area. |
| `hot_window` | 16,384 | A sector that's rewritten within this many sector writes is hot. With 0, nothing is. |
| `recovery_sectors` | 16 times the sectors in a fast block | How many quicker sectors in a row the report takes for a recovery, from 1 up. It changes only the report. |
| `max_wait` | none | The longest simulated time that any one written sector may take. |

Two costs are easy to miss:

- **A high share wears the chip, and only `usage()` shows it.** Quiet spells have to compact much more to keep a large
  fast area free, so they erase more blocks. The receipts and the report cover only writes, which may be just as
  quick. In one trace of overwrites and rests, every write took 50 µs at shares of both 50 and 100, but there were
  7,446 and 37,493 erases. So compare `usage().erases` too when you compare shares.
- **A copy of a drive takes the whole chip's memory,** even if the drive is nearly empty and takes little itself. To
  try a large drive with other settings, make a new one and give it the same calls.

## Streams

A write continues a run if it starts just where one of the last 64 writes ended, so other writes may come in
between. Otherwise it begins a new run. The write that brings a run to `stream_sectors` goes to dense blocks as a
whole, and so do those that continue it. The run's earlier writes stay where they landed. The rule has two limits:

- **Reordered or overlapping writes break a run.** If 6,400 sectors come in 200 writes, with two of every 30
  swapped, none is streamed. It's the same if each write overlaps the last by a sector.
- **Time doesn't break a run,** so a slow log becomes a stream. Even with an hour's rest after each sector, it
  skips the fast area from its 1,024th on.

## The report

These are the paces, from the quickest. They count as being in this order whatever the timing.

| Pace | What happened to the sector |
|-|-|
| `fast` | It went to a fast block, and took just one program. |
| `erasing` | It went to a fast block, after waiting for all or part of an erase. |
| `streaming` | It was part of a stream, and took just one dense program. |
| `overflow` | The fast area had no room for it, so it took just one dense program. |
| `dense_erasing` | It went to a dense block, streamed or not, after waiting for all or part of an erase. |
| `folding` | It waited for at least one page of a fast block to be copied. |
| `compacting` | It waited for at least one page of a dense block to be copied. |

The report divides the sectors into stretches, and prints a row for each.
Its first sector begins a stretch, and so does each later one that:

- is slower than the current stretch, or
- is the first of `recovery_sectors` in a row that are all quicker than the current stretch. They needn't
  share a pace or a write. Reads, trims, quiet spells and changes of share neither count nor break the row.

A stretch takes its first sector's pace, and the rules go on from the very next sector. A recovery's sectors
count in the old stretch until the last of them is written, and then it's shown from where it began.
`restart_report()` forgets an unfinished row, and keeps the setting.
`first_falloff()` gives the first stretch that isn't fast.

A sector's time is all that the chip does while it's written, with any copies and erases. A stretch's `longest`
is the greatest time of one of its own sectors, so a recovery that splits a stretch may lower it.

**A recovery that's shorter than the setting gets no row, and nor do the falls within it.** Its sectors are
averaged into the stretch that they're in. A setting of 1 lists every change of pace, and one that's longer
than the trace lists only each fall to the slowest pace so far. The report may grow with the trace, by 48
bytes a stretch, but writes don't slow down as it does.

## Limiting the wait

With no `max_wait`, a write folds only when it can't go on, so one sector may wait for many whole folds. With
one, the drive keeps a free block in reserve and starts to shrink its fast area a few sectors early. When a
fold can't be put off any longer, each written sector copies as many of its pages as the limit allows.

Here's what that costs, from the demo. A drive of 1,024 blocks and 64 fast pages has each of its 182,132
sectors written in a scattered order, and then again in another with no rest. "Burst" is the forecast when it's
new, and after a long quiet spell at the end.

```text
max_wait   burst  fill s  longest µs  overwrite s  longest µs  burst after rest
    none  27,968    44.2      46,520        160.1     455,600             2,168
    12ms  27,968    44.2       8,660        161.2      11,920             2,208
```

The worst wait falls from 456 ms to 12, and the overwrite takes 0.7% longer. More sectors wait, each for less.
The reserve costs more on a drive that holds back only a few blocks, since it's one of them.

**The least limit.** A shorter one is refused with `ConfigError.max_wait_below(least)`, after any other error.
So to learn a drive's least limit, ask for 0. Once writes have opened the reserve block, folds have to free
another before it's full, and the least limit is what that takes in the worst order of writes:

| Step | With D pages in a dense block | 256 blocks, 16 fast pages |
|-|-|-|
| The pages that each fold is sure to win | D − ⌊capacity ÷ (blocks − 3)⌋, and at most D ÷ 3 | 48 − 44 = 4 |
| The folds that it takes to free a block | ⌈D ÷ those pages⌉ | 12 |
| The sectors that each fold can be spread over | ⌊D ÷ those folds⌋ | 4 |
| The pages that each sector has to copy | ⌈D ÷ those sectors⌉ | 12 |
| The time for one copy | the slower read + a dense program | 220 µs |
| The least limit | those copies + the slower program + two erases | 2,640 + 200 + 6,000 = 8,840 µs |

The erases are of the sector's own block and the fold's. Only the geometry, the timing and the capacity count.
With no capacity held back, each sector has to do a whole fold, which makes it 16,760 µs for that chip.

## Changing the share

After `set_fast_share`, the fast limit, the forecast, writes and quiet spells all go by the new share. With 0,
every write goes to a dense block. Raising the share takes no time, and setting the same one changes nothing.

**With a share under 25, a quiet spell compacts as far as it would with 25,** so a drive with the buffer off
gains from its rests too. The fast limit, the forecast and the folding of fast blocks go by the real share.

The fast area is within its limit after every call, so lowering the share folds any excess before it returns.
After a burst of 1,728 sectors on the first example's drive, going from 50 to 25 folds 54 of its 108 fast blocks
in 181 ms. The blocks that it frees are erased later, by a quiet spell or whatever needs them.

The call isn't a write, so its time isn't in the report, and **`max_wait` doesn't limit it.** Later writes still
keep to their `max_wait`, and for that a lower share may fold a little more than the fast limit alone calls for.

## What's proved

In short, it's proved that the drive keeps your data and stays within its limits. How fast it is, and whether its
times and forecasts are right, is only tested. These hold for every drive that can be made, after any calls:

- **A read gives what was last written** to each sector, or zeros if it was never written or has been trimmed. So a
  sector that's overwritten during a fold keeps its newer value.
- **A fold's sources stay readable** until its copy is complete. No block is erased while it has a sector's newest data.
- **No two sectors share a page,** and a page that `locate` gives has that sector's data.
- **The whole capacity can always be written,** in any order and with no quiet spell.
- **The fast area is within its limit after every call.** The limit leaves enough blocks for `used()` sectors to be
  dense, never rises as the drive fills, and is 0 with a share of 0.
- **With a `max_wait`, a write of one sector takes no longer,** by the chip's clock. A write of n sectors takes at most
  n times as long, and its receipt's `longest` is within the limit.
- **The time that a write or a change of share returns** is all that the chip's clock moved by.
- **A change of share ends, and keeps the data, the report, the capacity and any `max_wait`.** It takes no time
  unless it lowers the share. Setting the same share changes nothing, and a new drive that's set to a share is
  identical to one made with it.
- **A quiet spell with a budget of 0 or less changes nothing.**
- **The report has just the falls and recoveries in the paces that the drive recorded,** each at its sector. Every
  sector written since it began is in exactly one stretch. Only a write changes it, or a restart, which empties it.
- **A read, write or trim is refused just when it's out of range or has part of a sector,** and then it changes nothing.
- **A configuration is refused just when** its chip has too few blocks, is too large to address or can't hold its
  capacity, or its `max_wait` is under the least limit. Otherwise the drive has the geometry and any capacity that
  was asked for. With the default timing and capacity, 256 or more blocks and 16 or more fast pages, 12 ms is accepted.
- **No write, read, trim, quiet spell, change of share or lookup panics,** unless a 64-bit counter overflows or
  memory runs out.

## What's only tested

- **The times.** It's only tested that each read, program and erase adds its full `timing` to the chip's clock, that
  each `longest` is its slowest sector's time, and that the least limit is what the table above gives.
- **The figures that the drive reports.** Those are each sector's pace, each stretch's time and sectors in use,
  `used()`, `fast_blocks()` and the forecast. So is the rule that `recovery_sectors` changes only the report.
- **The choices that make it fast.** It's only tested that bursts land in fast blocks, streams skip them, hot data
  waits, and a lower share folds no more than it needs to. The same goes for what a `max_wait` costs in speed.
- **Quiet spells.** It's only tested that each one ends, keeps to its budget, and folds and compacts far enough.
- **The simulator's own work.** It's only tested that a lookup takes constant time, and that writes don't slow down
  as the report grows.
- **Importing.** It's only tested that a program which imports the package can be proved and released.

The main test compares every answer with that of a plain version of the drive, on generated drives and histories.

## The files

| Files | What's in them |
|-|-|
| burstfold.stet, config.stet | These have the calls and the settings that users see, and the main claims. |
| controller.stet, controller/ | These decide where each sector goes and when to fold, with a file for each job. |
| heat.stet, streams.stet, speed.stet | These spot hot data and streams, and keep the report. |
| sizing.stet, pacing.stet | These work out the capacity, the fast limit and the least `max_wait`. |
| fold.stet | This carries out one fold, a few pages at a time. |
| store.stet | This keeps the chip in step with the map of sectors (mapping.stet, staging.stet) and the state of each block (ledger.stet, census.stet, queues.stet). |
| chip.stet, cells.stet, counters.stet | These simulate the chip, hold its bytes and count what it does. |
| proved.stet, proofs/ | The first has the claims about several calls, and the folder has the proofs' terms and lemmas. |
| demo/, bench/ | These are the longer tour, and two programs that time the simulator. |
| NOTES.md | This has the rules that must always hold, and the details that this page leaves out. |

The tests are in four places:

- **Each x.tests** tests the module x.stet beside it.
- **tests/** has Stet tests of a whole drive, as a user sees it. Most files have the cases for one subject.
  same.tests compares the drive with the plain version in plain.tests, and model.tests with a plain list of sectors.
  settings.tests and stamped.tests are shared helpers.
- **test/** has shell scripts. They check large drives against recorded checksums, count the work of lookups and
  writes, and release the first example above as a new program.
- **slow/** has a script that releases six more such programs. It takes several minutes, so it's run by hand.

Before a change lands, run `stet prove --thorough` and then `stet test --thorough --scripts`, which covers all but
slow/. Each takes about two minutes on four cores. A program that imports the package searches for the proofs afresh,
and may lose one that only just passes here. So test/short_proofs.sh fails if any proof took a long search.

## Speed of the simulator

bench/trace.stet runs a designer's long trace: bursts with rests, a stream, overwrites of the full drive,
trims, and then lookups and reads. Build it with `stet build bench/trace.stet -o tmp/trace`.

| Command | Drive | Time on four cores | Memory |
|-|-|-|-|
| `tmp/trace 8192 512 4 1` | 11.7 million sectors of 4 bytes | 1.7 s | 143 MB |
| `tmp/trace 1024 64 4096 5` | 182,000 sectors of 4 KiB, five times | 1.25 s | 718 MB, of which 711 is the data |

With 4-byte sectors, a streamed sector takes about 6 ns, a random lookup 28 ns, a random read 66 ns, and a
random write 25 to 55 ns with its share of the folding. Lookups and reads mostly wait for memory.

A sector of over 64 bytes isn't moved when it's folded, since its copy shares its buffer. A read or write of
128 KiB or more may be shared among up to four cores, which is quicker but takes more processor time in all.
Set `STET_CORES=1` to keep to one. The answers are the same.
