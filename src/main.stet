import cli
import io
import system
import ./file_commands
import ./recovery { NoSoundRoot, NoSpareRoot }
import ./rescue { UnsteadyRead }
import ./simulator
import ./tree { PathProblem }
import ./volume { Damage, NoRoots }

// Rewinds a damaged copy-on-write volume to its newest sound root, and salvages later files.
type Command =
  | preview(volume: cli.File)  // test the roots, and list what a rewind would salvage and lose
  // rewind, and put salvaged files in a recovery folder, or with --in-place at their own paths
  | restore(volume: cli.File, recovery.Options)
  // copy every file that can be reached, even a damaged one, into a new folder
  | rescue(volume: cli.File, folder: cli.File)
  | simulate(volume: cli.File, simulator.Options)  // make a damaged volume to practice on
  | create(volume: cli.File)                       // make an empty volume
  | put(volume: cli.File, path: Text)              // save standard input as a file
  | remove(volume: cli.File, path: Text)           // delete a file
  | get(volume: cli.File, path: Text)              // print a file
  | list(volume: cli.File)                         // print each file's size and path

Command is cli.Cli

const damaged_exit_code = 1
const error_exit_code = 2

fn run(command: Command) {
  // Asking for a preview runs nothing that can write.
  claim if command is :preview(_) { io.open_to_write never called and io.save_new never called }

  // A restore is forced, or in place, just if that was asked for.
  claim before recovery.restore(_, force, in_place) {
    command is :restore(_, options) and force == options.force and in_place == options.in_place
  }

  // Only a rescue makes a folder of copies.
  claim before rescue.run(_, _) { command is :rescue(_, _) }

  claim never uses files except [
    files.read,
    io.open_to_write,
    io.save_new,
    io.File.lock,
    io.File.write_at,
    io.File.sync,
    volume.Volume.cut_back_and_reopen,
    rescue.run,
  ]

  match command {
    :preview(file) => recovery.preview(file.path())
    :restore(file, options) => recovery.restore(file.path(), options.force, options.in_place)
    :rescue(file, folder) => rescue.run(file.path(), folder.path())
    :simulate(file, options) => simulator.run(file.path(), options)
    :create(file) => volume.create(file.path(), Clock.now())
    :put(file, path) => file_commands.put(file.path(), tree.parse_path(path))
    :remove(file, path) => file_commands.remove(file.path(), tree.parse_path(path))
    :get(file, path) => file_commands.get(file.path(), tree.parse_path(path))
    :list(file) => file_commands.list(file.path())
  }
}

fn report(exit_code: u8, message: Str) -> u8 {
  io.report(exit_code, "rewind: {system.unquoted_line(message)}")
}

fn main() -> u8 {
  command = cli.read<Command>("rewind") catch e { return cli.report(e) }
  run(command) catch e {
    return match e {
      Damage(damage) => report(damaged_exit_code, "the volume is damaged: {damage}")
      NoRoots(_) => report(damaged_exit_code, "no root is readable, or this isn't a volume")
      NoSoundRoot(_) => report(
        damaged_exit_code,
        "no root's whole tree verifies; nothing was changed. Use rescue to copy what's left",
      )
      NoSpareRoot(_) => report(
        error_exit_code,
        "the ring has no root to spare; nothing was changed. Copy the volume, and then use --force",
      )
      UnsteadyRead(unsteady) => report(
        error_exit_code,
        "block {unsteady.block} read differently the second time; the rescue is unfinished",
      )
      PathProblem(problem) => report(error_exit_code, problem.description)
      io.Error(error) => report(error_exit_code, "{error}")
    }
  }

  0
}
