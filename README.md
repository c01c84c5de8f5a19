# rewind

Recovers a copy-on-write volume whose disk claimed to save blocks that it lost. It tests the trees of the last 16 roots, rewinds to the newest one that's wholly intact, and attaches the later files that still verify in a recovery folder.

A volume is one ordinary file, in a simulated file system that this program also provides.

## Try it

    stet build -o tmp/rewind
    tmp/rewind simulate tmp/log.vol    # a logger's volume, on a disk that lies
    tmp/rewind preview tmp/log.vol

```
Checked 16 roots by reading 225 blocks.
  generation 51  2027-01-03T02:00:00.000Z  damaged: block 545 doesn't match its checksum
  generation 50  2027-01-03T01:00:00.000Z  damaged: block 545 doesn't match its checksum
  generation 49  2027-01-03T00:00:00.000Z  damaged: block 545 doesn't match its checksum
  generation 48  2027-01-02T23:00:00.000Z  sound, and chosen
  …
Rewinding to generation 48 affects these files:
  salvaged    station-1/2027-01-02.csv  (from generation 51)
  salvaged    station-1/2027-01-03.csv  (from generation 51)
  salvaged    station-2/2027-01-02.csv  (from generation 51)
  salvaged    station-2/2027-01-03.csv  (from generation 51)
  lost        station-3/2027-01-02.csv  (damaged in generation 51)
  salvaged    station-3/2027-01-03.csv  (from generation 51)
5 salvaged, 1 lost, 0 unreadable.
This was a preview, and nothing was written.
```

    tmp/rewind restore tmp/log.vol
    tmp/rewind list tmp/log.vol
    tmp/rewind get tmp/log.vol recovered-52/generation-51/station-1/2027-01-03.csv

After a restore, every path is as the chosen root had it, even if a later version was lost. The recovery folder has each salvaged file under the generation that it came from, and the list above in report.txt.

`create`, `put` and `remove` make and change a volume of your own, and `--help` describes each command. **Stop writing to a damaged volume until it's restored,** since each change pushes the oldest root off the ring.

The exit code is 0 for success, even if files are lost. It's 1 if no root is sound, or damage is in a command's way, and 2 for any other failure.

## How it works
Blocks are 4 KiB, and each pointer has the xxHash64 of its block. The format is at the top of src/layout.stet and src/ring.stet. src/scan.stet reads all the trees at once, survey.stet judges them, changes.stet compares them, and plan.stet decides each file's fate.

On four cores, with the volume in the page cache, a preview of 16 roots that share a 4 GiB file takes 0.4 s and 40 MB. One of a 6.5 GB volume, in which every root rewrote 30,000 folders, takes 2.7 s and 340 MB.

## What's proved
Here "verifies" means by the blocks as they were read. Reading, hashing and decoding them correctly is only tested.
- The chosen root is the newest readable one whose whole tree verifies, and there's no choice only if none does. Remembering shared branches gives the same verdicts as walking each tree in full.
- A preview can only read files. A restore writes no block unless it has found a root to rewind to.
- Each changed file that was found gets one fate. It's salvaged from the newest of its found versions that verifies, and is lost only if none does. Finding the changes, printing them and attaching the files are only tested.
- A new root is written only after a sync that follows its blocks, and a restore never puts it in the chosen root's slot.
- No bytes can make the decoders of roots, indexes and folder pages panic.

## What's tested
- Random histories of changes, lost blocks and restores are compared with a plain model that reads the raw image: the chosen root, the salvaged and lost lists, and every restored file.
- A restore or a put happens completely or not at all, under kills, power cuts and disk errors, and commands that run at once take turns.
- A scan reads each block once.
- The built program recovers a 277 MB file, and a volume with 3,000 folders.

`get` checks each block against its checksum as it runs, and stops at the first that doesn't match.
