const geometry = Geometry { blocks: 104, fast_pages: 10 }

expect max_capacity(geometry) == 3000

test fast_limit {
  geometry, 100, 0    => 100
  geometry, 100, 1    => 99
  geometry, 100, 30   => 99
  geometry, 100, 31   => 98
  geometry, 50, 0     => 50
  geometry, 50, 1500  => 25
  geometry, 0, 0      => 0
  geometry, 100, 2971 => 0
}

test "sectors_allowed is the last count at which the limit allows the blocks" (
  share: Percent,
  blocks: u8,
) {
  most = sectors_allowed(geometry, share, blocks)
  for used in 0..=max_capacity(geometry) {
    expect (blocks <= fast_limit(geometry, share, used)) == (used <= most)
  }
}
