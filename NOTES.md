# Notes

## Open questions about the spec
- **Does the drive have to survive a power cut or a worn-out block?** The spec mentions neither, so the chip never fails, and the sector map lives only in memory.
- **Is a fold always exactly three blocks?** Three full fast blocks fill one dense block. If overwrites have thinned them, we top the dense block up from the next ones in line. If the fast area has to shrink or is full, and has fewer than three to give, we fold those.
- **What happens when a burst outlasts the fast area?** We write the rest straight to dense blocks, which is quicker than making each write wait for a fold.

## Rules that must always hold
1. A read gives me what I last wrote to that sector, or zeros if I never wrote it or have trimmed it.
2. A block that's being folded stays readable until its folded copy is complete.
3. If I overwrite a sector while it's being folded, I keep the newer value.
4. I can always write the whole advertised capacity, in any order and with no quiet spell, because the fast area shrinks in time.
5. Finding a sector takes the same few steps, however large or full the drive is.
6. A request that's refused changes nothing.
7. The speed report tells the truth: each fall to a slower pace is reported at the sector where it happened, and a burst that I was told would fit does fit.
