// The recovery commands.
import io
import ./plan { Plan }
import ./report
import ./scan { Scan }
import ./survey { Survey }
import ./volume { Volume }

pub data NoSoundRoot {}

// Prints the verdict on each root, and what a rewind would lose. Returns the plan, or none if the
// newest root is sound.
fn examine(disk: Volume) -> Plan? {
  newest = disk.newest_root()
  survey = Survey(Scan(disk, disk.ring.roots.map(root => root.top)))
  found = plan.make(survey, disk.ring.roots)
  io.write_stdout(report.roots(survey, disk.ring, found?.chosen))

  rewind = found else fail NoSoundRoot {}
  if rewind.chosen == newest {
    io.write_stdout("The newest root is sound, so there's nothing to rewind.\n")
    return none
  }

  io.write_stdout(report.losses(rewind))
  rewind
}

pub fn preview(volume_path: Path) {
  if examine(volume.open_to_read(volume_path)) is not none {
    io.write_stdout("This was a preview, and nothing was written.\n")
  }
}
