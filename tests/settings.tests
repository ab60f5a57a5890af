// Settings that several files of tests use. It has no cases of its own.

import burstfold { Config, Drive, Geometry, Percent }
import random

// The drive of README.md and the worked cases, which has 11,250 sectors.
pub const standard = Config { geometry: Geometry { blocks: 256, fast_pages: 16 } }

// The shortest `max_wait` that's accepted with these other settings.
pub fn least_limit(config: Config) -> Duration {
  _ = Drive(Config { ..config, max_wait: 0us }) catch :max_wait_below(least) { return least }
  panic("a limit of 0 was accepted")
}

// A share for a generated history, which is often an extreme or next to the current one.
pub fn any_share(current: Percent, edit rng: random.Rng) -> Percent {
  match rng.below(6) {
    0 => 0
    1 => 100
    2 => rng.between(max(current - 1, 0), min(current + 1, 100))
    else => rng.between(0, 100)
  }
}
