// A user's program that can make every call, with settings and requests that no proof can foresee.
//
// Its input's first line is `BLOCKS FAST_PAGES [SETTING=NUMBER]...`, and each other is a request.
// Times are in microseconds.

import burstfold { Config, Count, Delay, Drive, Geometry, Percent, RecoverySectors }
import io

data BadInput {}

fn number(word: [u8]) -> Int { word.to_int() else fail BadInput {} }
fn count(word: [u8]) -> Count { Count.of(number(word)) else fail BadInput {} }

fn parse_settings(line: [u8]) -> Config {
  words = line.words().list()
  [blocks, fast_pages, ..] = words else fail BadInput {}
  var config = Config {
    geometry: Geometry { blocks: count(blocks), fast_pages: count(fast_pages) },
  }

  for setting in words[2..] {
    [name, word] = setting.split('=').list() else fail BadInput {}
    value = number(word)
    match name {
      "sector_size" => config.geometry.sector_size = count(word)
      "erase" => config.timing.erase = Delay.of(1us * value) else fail BadInput {}
      "capacity" => config.capacity = value
      "fast_share" => config.fast_share = Percent.of(value) else fail BadInput {}
      "stream_sectors" => config.stream_sectors = Size.of(value) else fail BadInput {}
      "hot_window" => config.hot_window = u32.of(value) else fail BadInput {}
      "recovery_sectors" => config.recovery_sectors = RecoverySectors.of(value)
        else fail BadInput {}
      "max_wait" => config.max_wait = 1us * value
      else => fail BadInput {}
    }
  }

  config
}

fn answer(edit drive: Drive, request: [u8]) {
  match request.words().list() {
    ["write", first, sectors, byte] => {
      filler = u8.of(number(byte)) else fail BadInput {}
      receipt = drive.write(number(first), List.filled(count(sectors) * drive.sector_size, filler))
      Console.print("{receipt.pace} {receipt.longest.micros()}")
    }
    ["read", first, sectors] => {
      var bytes = List.filled(count(sectors) * drive.sector_size, u8(0))
      drive.read(number(first), edit bytes)
      Console.print("{bytes[0]}")
    }
    ["trim", first, sectors] => drive.trim(number(first), number(sectors))
    ["idle", budget] => Console.print("{drive.idle(1us * number(budget)).micros()}")
    ["set_fast_share", word] => {
      share = Percent.of(number(word)) else fail BadInput {}
      Console.print("{drive.set_fast_share(share).micros()}")
    }
    ["fast_share"] => Console.print("{drive.fast_share()}")
    ["locate", sector] => Console.print(drive.locate(number(sector))?.mode.name else "nowhere")
    ["burst_room"] => Console.print("{drive.burst_room()}")
    ["report"] => Console.print("{drive.report}")
    ["restart_report"] => drive.restart_report()
    ["used"] => Console.print("{drive.used()}")
    ["fast_blocks"] => Console.print("{drive.fast_blocks()}")
    ["fast_limit"] => Console.print("{drive.fast_limit()}")
    ["is_folding"] => Console.print("{drive.is_folding()}")
    ["usage"] => Console.print("{drive.usage()}")
    [] => {}
    else => fail BadInput {}
  }
}

fn main() {
  input = io.read_stdin()
  (settings, requests) = input.cut('\n')
  var drive = Drive(parse_settings(settings))
  for request in (requests else "").split('\n') { answer(edit drive, request) }
}
