const small = Geometry { blocks: 256, fast_pages: 16 }

test least_wait {
  small, Timing {}, 1                                        => 6860us
  small, Timing {}, 11_250                                   => 8840us
  small, Timing {}, 12_096                                   => 16_760us
  small, Timing { fast_read: 1ms, fast_program: 1s }, 11_250 => 1_020_400us
  small, Timing { erase: chip.end_of_clock }, 11_250         => chip.end_of_clock
  Geometry { blocks: 5, fast_pages: 1 }, Timing {}, 3        => 6860us
}

test pacing_for {
  small, Timing {}, 11_250, 8840us            => Pacing { pages: 12, sectors: 4 }
  small, Timing {}, 11_250, 9059us            => Pacing { pages: 12, sectors: 4 }
  small, Timing {}, 11_250, 12ms              => Pacing { pages: 26, sectors: 2 }
  small, Timing {}, 11_250, chip.end_of_clock => Pacing { pages: 48, sectors: 1 }
}
