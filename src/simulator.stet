// Makes a damaged volume to practice on. A logger commits its stations' readings every hour, to a
// disk that ends by acknowledging writes that it never saves.
import cli
import io
import random
import time
import ./draft { Draft }
import ./layout { Address, block_size }
import ./tree
import ./volume { Volume }

const first_hour = Moment.from_seconds(1_798_761_600)  // The start of 2027.

pub type Count = u16 where it >= 1
pub type Percent = u8 where it <= 100

pub data Options {
  stations: Count = 3,   // how many stations there are
  hours: Count = 50,     // how many hours they log
  lying_hours: u16 = 3,  // for how many of the last hours the disk loses blocks
  loss: Percent = 15,    // the percentage that it loses
  seed: u64 = 1,         // picks the readings, and the blocks
}

pub Options is cli.Cli

pub fn run(path: Path, options: Options) {
  var rng = random.new(options.seed)
  volume.create(path, first_hour)
  var disk = volume.open_to_write(path)
  var logs: List<Text> = List.filled(options.stations, "")
  var honest_end = disk.block_count
  for hour in 0..Int(options.hours) {
    log_hour(edit disk, edit logs, edit rng, first_hour + 1h * hour)
    if hour < Int(options.hours) - options.lying_hours { honest_end = disk.block_count }
  }

  lost = lose_blocks(path, honest_end, disk.block_count, options.loss, edit rng)
  io.write_stdout(
    "Logged {Int(options.hours).with_noun("hour", "hours")}."
      + " The disk lost {lost} of the last {disk.block_count - honest_end} blocks.\n"
  )
}

// Each station has a file for each day. `logs` holds today's.
fn log_hour(edit disk: Volume, edit logs: [Text], edit rng: random.Rng, start: Moment) {
  var draft = Draft(disk, disk.newest_root())
  for station, edit log in logs {
    if time.time_of_day(start).hour == 0 { log = "time,liters_per_second,ph\n" }
    for minute in 0..60 {
      log.add("{start + 1m * minute},{400 + rng.below(60)},7.{rng.below(6)}\n")
    }

    path = tree.parse_path("station-{station + 1}/{time.date(start)}.csv")
    draft.write_bytes(edit disk, path, copy log.bytes)
  }

  draft.commit(edit disk, start + 1h)
}

// The logger could read its recent blocks from the disk's cache, so they only vanish now, as the
// power fails. They were fresh, so what's left in their place is zeros.
fn lose_blocks(path: Path, from: Address, to: Address, loss: Percent, edit rng: random.Rng) -> Int {
  file = io.open_to_write(path, create: false)
  var lost = 0
  for block in from..to {
    if rng.below(100) < loss {
      file.write_at(block * block_size, [0; block_size])
      lost += 1
    }
  }

  file.sync()
  lost
}
