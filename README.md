# rewind

rewind recovers a copy-on-write volume whose disk claimed to save blocks that it lost. It tests the trees of the volume's last 16 roots, rewinds to the newest one that's wholly intact, and salvages the later files that still verify. It can also copy the files, even damaged ones, to an ordinary folder.

A volume is one ordinary file, in a simulated file system that this program also provides.

## Recovering a volume
Build the program, make a damaged volume to practice on, and preview what a rewind would do.

    stet build -o tmp/rewind
    tmp/rewind simulate tmp/log.vol --stations 2 --hours 4 --lying-hours 2 --loss 30 --seed 7
    tmp/rewind preview tmp/log.vol

```
Checked 5 roots by reading 24 blocks.
  generation 5  2027-01-01T04:00:00.000Z  damaged: block 36 doesn't match its checksum
  generation 4  2027-01-01T03:00:00.000Z  damaged: block 27 doesn't match its checksum
  generation 3  2027-01-01T02:00:00.000Z  sound, and chosen
  generation 2  2027-01-01T01:00:00.000Z  sound
  generation 1  2027-01-01T00:00:00.000Z  sound
Rewinding to generation 3 affects these files:
  lost        station-1/2027-01-01.csv  (damaged in generation 5)
  salvaged    station-2/2027-01-01.csv  (from generation 4; a later version, in 5, is damaged)
1 salvaged, 1 lost, 0 unreadable.
This was a preview, and nothing was written.
```

The version that's salvaged is the newest intact one that you saved after the chosen root, even if you deleted the file afterwards.

**Stop writing to a damaged volume, and rescue its files to another disk first.** Then restore it.

    tmp/rewind rescue tmp/log.vol tmp/rescued
    tmp/rewind restore tmp/log.vol
    tmp/rewind list tmp/log.vol

```
        5966  recovered-6/generation-4/station-2/2027-01-01.csv
         242  recovered-6/report.txt
        3986  station-1/2027-01-01.csv
        3986  station-2/2027-01-01.csv
```

- **`rescue`** makes a new folder, and needs no sound root. `whole/` has each file's newest intact version. `partial/` has later, damaged versions, with zeros for the bytes that its list calls missing. report.txt is saved last, so if it's not there, rescue again into a new folder.
- **`restore`** leaves every path as the chosen root had it. Its recovery folder has each salvaged file under the generation that it came from, and the list in report.txt.
- **`restore --in-place`** puts each salvaged file at its own path instead, so that a logger can carry on. The recovery folder gets the chosen root's versions of those files, and any file that couldn't be put in place.
- **`restore --force`** goes ahead when the ring has no root to spare, because the salvaged files depend on all 15 besides the chosen one. It replaces the oldest of those, so copy the volume first. Without it, such a restore is refused.

`create`, `put`, `remove`, `get` and `list` work with a volume's files, and `--help` describes each command.

The exit code is 0 for success, even if files are lost. It's 1 if no root is sound or damage is in a command's way, and 2 for any other failure. A rescue exits with 1 only if no root is readable.

## Limits
- **Writing to a damaged volume.** Each `put` pushes an older root off the ring, and that can be the last sound one. A root whose write is wholly lost leaves no sign.
- **Restoring on a failing disk.** A restore puts partial copies out of reach, and may replace a root that has one. If the disk loses a recovery folder and the logger carries on, only the logger's newer version is salvaged. Each damaged plain restore doubles the list. So rescue first, and restore on a disk that works.
- **Bad sectors.** A read error isn't taken for damage, and stops the command. Copy the volume first, with zeros for the gaps, as `dd if=log.vol of=copy.vol bs=4096 conv=noerror,sync` does.
- **Pipes and copies.** Piping a restore, or the volume, into a `put` on that volume can hang or grow without end. `cp` over a volume that's in use corrupts it.
- **A failed sync.** A change whose last sync fails exits with 2, but may be there.
- **A rescue's copies.** They get the usual umask, whatever the volume's mode. A rescue stops if the other disk refuses a name or takes two names for one, so use a Linux file system.
- **Forged volumes.** Checksums detect accidents, not forgery. A forged volume can make a restore swap two files that have one name, or keep a command busy without end.
- **Damage that hides an earlier restore.** What a restore put back or left out doesn't count as your change, but a restore is known only by its folder's name, `recovered-N`. In these cases you may get an older version than the newest, or no word of a deletion or of later damage:
  - The restore's own tree is unreadable at the file's path.
  - A top folder is damaged, and no later tree shows that it lacked such a name.
  - The file is empty or a multiple of 4,096 bytes, and you may have gone back to that version in an unreadable tree before the restore.
  - You removed a recovery folder, and every tree that had it is lost.

## What's proved
**Choosing a root**
- The chosen root is the newest readable one whose whole tree verifies, and a command says that there's none only if none does. Remembering shared branches doesn't change a verdict.
- Each block is judged by its own bytes, and no bytes can make the decoders panic.
- Each slot of the ring that should have been used has a readable root, or is noted as unreadable.

**Listing the changes**
- Every file that's known to differ in a newer tree is either salvaged or lost, and no other file is. If damage hides a path, a folder above it is called unreadable. Each of those has a line in the list.
- Of a file's new versions, the newest that verifies is salvaged. A file is never lost if an intact version differs from the chosen root's.
- Given which generations are restores', a version that differs from the chosen root's is new if no restore put it back. If one did, it isn't, unless it's empty or a multiple of 4,096 bytes. Going back to the chosen root's version is new just if a `put` can have done that and no restore can have.
- The generation that a file is salvaged from or lost in has that version at that path, and a later version is called damaged just when one was found. A deletion is dated by the oldest tree that's known to lack the file. For a salvaged file, that's after its last version, where no restore can have left it out.

**Writing**
- `preview` can only read. `get` reads only the ring and blocks that it checks. `put` writes nothing until it has read any file that it finds at its path.
- A restore writes no block until it has printed its list. With nothing to rewind, it can only write the newest root again, and only if it finds a restore's folder name there.
- A restore adds one root at most, after its blocks are synced, and otherwise writes only past the volume's end. It syncs that root before it succeeds.
- The new root never replaces the chosen one. It replaces one that the salvaged files were found to need only with `--force`, in a ring with none to spare. A restore warns just in that case, and one that refuses writes nothing.
- A restore starts from the chosen tree, and asks the file system to add each salvaged file, at its own path if it's counted as put in place, and otherwise in the recovery folder. Only `--in-place` moves a file, and only the chosen root's version of a salvaged one.

**Rescuing**
- Every file that can be reached in the chosen tree or a newer one is found. If it has an intact version, it gets a whole copy that's no older than the chosen root's or any intact new one.
- Each copy is a new file with the full size of the version named. Just the blocks that verify are written, each at its own place, and just the other bytes are found to be missing.
- Of the later versions that it's given, the function that picks a partial copy takes the one with the most bytes that verify.
- A rescue writes only files that it creates, through the folder that it has just made. It saves report.txt only after every copy is written and synced.

The proofs suppose that no folder has the same name twice, that a block reads the same each time, that a parallel map gives a plain loop's result, and that the generation numbers haven't run out. They leave out a block that the volume's end cuts off, and calls that panic.

`get` and `rescue` also check each block as they copy it, and stop at one that doesn't match. A command would panic before it wrote anything if it needed a block that the scan hadn't reached.

## What's only tested
- The ring is read from the right place, the decoders and the hash follow the format, and each shared block is read once.
- The program finds which generations are restores', and which roots a salvaged version depends on. It tells whether a restore put back a file that's empty or a multiple of 4,096 bytes.
- The restored tree has each file at the right path, a file is put in place whenever nothing is in its way, and no folder has a name twice.
- Each rescued file gets the right partial copy and path, and no name leads out of the folder.
- `put` notices all damage to the file that it would replace.
- The wording, numbers and order of all that's printed or saved in report.txt are right, and so are the exit codes. A rescue's list is complete, and no two paths are shown alike.
- A change happens completely or not at all under kills, power cuts and disk errors, a failed write is taken back, and commands that run at once take turns. A damaged restore can be run again for the same versions.

The tests compare random histories of changes, damage and restores with a plain model of the volume, and with a journal of what the user saved. They also run the built program on a 277 MB file and on 12,000 folders.

## How it works
Blocks are 4 KiB, and each pointer has the xxHash64 of its block. The format is at the top of src/layout.stet and src/ring.stet.

In src/, scan.stet reads all the trees at once, survey.stet judges them, and changes.stet compares them. restores.stet and edits.stet tell your changes from a restore's, and plan.stet decides each file's fate. sparing.stet finds the roots that a restore must spare, and restored_tree.stet builds its tree. For a rescue, inventory.stet picks the versions, and rescue.stet copies them.

On four cores, with a 6.7 GB volume of 65,535 stations in the page cache, a preview or a restore takes under 2 s and a rescue about 5 s, each in about 310 MB.
