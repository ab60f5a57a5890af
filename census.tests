import random

type BlockCount = u32 where 1 <= it <= 300

test "the emptiest block is the first such in a list that changed blocks go to the end of" (
  block_count: BlockCount,
  seed: u32,
) {
  var census = Census(block_count), rng = random.new(seed)
  var lists = List.filled(2, List<u32>())
  for _ in 0..1000 {
    var block = u32(rng.below(block_count))
    if rng.chance(0.2) { block = census.emptiest(Mode.all[rng.below(2)]) else block }
    if lists.find_where(list => list.has(block)) is some(league) {
      lists[league].retain(other => other != block)
      is_empty = census.lose(block, 1)
      expect is_empty == (census.live(block) == 0)
      if is_empty or rng.chance(0.2) { census.unrank(block) } else { lists[league].push(block) }
    } else {
      census.gain(block, u32(rng.between(2, 5)))
      expect not census.lose(block, 1)
      league = rng.below(2)
      census.rank(block, Mode.all[league])
      lists[league].push(block)
    }

    for mode in Mode.all {
      expect census.emptiest(mode) == lists[Int(mode)].min_by(other => census.live(other))
    }
  }
}
