// Changes the fast share of a drive that's in use.

part of controller

// Changes the share, and folds the fast blocks that it has no room for. Returns the time that it
// used.
pub fn Controller.set_fast_share(edit self, share: Percent) -> Duration {
  proved require @is_within_limit() and @is_on_schedule()

  claim @fast_share == share and result.micros() == @store.time_since(old @store)
  claim if share >= old @fast_share { result == 0us }
  claim if share == old @fast_share { identical(self, old self) }
  claim if (old self).is_settled() and old @store.ledger.fast_blocks == 0 {
    identical(self, Controller { ..old self, fast_share: share })
  }

  if share == @fast_share { return 0us }
  @settle()
  (start, is_lower) = (@store.chip.busy(), share < @fast_share)
  proof higher_share_allows_more(
    @store.chip.geometry, @fast_share, share, @store.ledger.fast_blocks,
  )
  @fast_share = share
  if is_lower { @fold_down_to_goal() }
  @store.chip.busy() - start
}
