# rewind

Recovers a copy-on-write volume whose disk claimed to save blocks that it lost. It tests the trees of the last 16 roots, rewinds to the newest one that's wholly intact, and attaches the later files that still verify, in a recovery folder or at their own paths. It can also copy the files, even damaged ones, to an ordinary folder.

A volume is one ordinary file, in a simulated file system that this program also provides. A device or a pipe is refused.

## Try it

    stet build -o tmp/rewind
    tmp/rewind simulate tmp/log.vol    # a logger's volume, on a disk that lies
    tmp/rewind preview tmp/log.vol

```
Checked 16 roots by reading 225 blocks.
  generation 51  2027-01-03T02:00:00.000Z  damaged: block 545 doesn't match its checksum
  generation 50  2027-01-03T01:00:00.000Z  damaged: block 545 doesn't match its checksum
  generation 49  2027-01-03T00:00:00.000Z  damaged: block 545 doesn't match its checksum
  generation 48  2027-01-02T23:00:00.000Z  sound, and chosen
  …
Rewinding to generation 48 affects these files:
  salvaged    station-1/2027-01-02.csv  (from generation 51)
  salvaged    station-1/2027-01-03.csv  (from generation 51)
  salvaged    station-2/2027-01-02.csv  (from generation 51)
  salvaged    station-2/2027-01-03.csv  (from generation 51)
  lost        station-3/2027-01-02.csv  (damaged in generation 51)
  salvaged    station-3/2027-01-03.csv  (from generation 51)
5 salvaged, 1 lost, 0 unreadable.
This was a preview, and nothing was written.
```

**Rescue the files to another disk before you restore.** Afterwards the newest root is sound, so a rescue would no longer look at the damaged ones.

    tmp/rewind rescue tmp/log.vol tmp/rescued    # for real, a new folder on another disk
    tmp/rewind restore tmp/log.vol
    tmp/rewind list tmp/log.vol
    tmp/rewind get tmp/log.vol recovered-52/generation-51/station-1/2027-01-03.csv

After a plain restore, every path is as the chosen root had it, even if a later version was lost. The recovery folder has each salvaged file under the generation that it came from, and the list above in report.txt.

**The ring has no root to spare** if a file is salvaged from each of the 15 roots besides the chosen one. A root also counts if another version of some file would be salvaged without it. A restore would have to replace one of them, and if the disk failed that restore, the files from there could be lost. So `preview` warns of it, and `restore` prints the same findings and warning, changes nothing and exits with 2. Copy the volume to another disk, and then run `restore --force VOLUME`, which replaces the oldest of the 15. On any other volume, `--force` makes no difference.

`create`, `put` and `remove` make and change a volume of your own, and `--help` describes each command. **Stop writing to a damaged volume until it's restored,** since each change pushes an older root off the ring. `put` won't replace a file that doesn't wholly verify: it names the damage as `get` does, and changes nothing. `remove` can still delete that file.

If a slot of the ring is unreadable, `get`, `list`, `put` and `remove` first say so on standard error, and then carry on from the newest root that they can read.

The exit code is 0 for success, even if files are lost. It's 1 if no root is sound, or damage is in a command's way, and 2 for any other failure. A rescue needs no sound root, and exits with 1 only if none is readable.

## Which version is salvaged
It's the newest intact one that you saved after the chosen root. That may be the chosen root's own, if the file changed and then went back, as an outbox does when it's emptied again. A file is salvaged even if it was deleted afterwards, and its line ends with the oldest tree after its last version that's known to lack it.

```
  salvaged    log  (from generation 3; a later version, in 4, is damaged)
  salvaged    outbox/1  (from generation 3; deleted in generation 4)
```

What an earlier restore put back or left out is no new version and no deletion, in its own tree or in later ones that keep it so. So if the disk damages a restore, run it again, and you get the same versions. If that restore took the last root to spare, this one needs `--force`. A version that only a restore's tree and later ones still have is salvaged from there.

## Restoring in place
`restore --in-place VOLUME` lets a logger carry on from its newest intact logs. It chooses the same root and prints the same findings as `restore`, but puts each salvaged file at its own path, all in one change. It can be given with `--force`. With no sound root, nothing to rewind or no root to spare, it does just what `restore` does.

```
Restored generation 48 as generation 52, with 5 files put in place. The other versions and this list are in recovered-52/.
```

| Afterwards | What it is |
|-|-|
| `PATH` | The salvaged version, even of a file that was later deleted. A file that's listed as lost stays as the chosen root had it. |
| `recovered-52/generation-48/PATH` | The chosen root's version of a salvaged file, if it had one. |
| `recovered-52/generation-G/PATH` | A salvaged file that couldn't be put in place. |
| `recovered-52/report.txt` | The same list as after a plain restore. |

A file can't be put in place if one name would have to be both a file and a folder, as with `a` and `a/b`. A lost file then keeps its place, and of two salvaged files the newer gets it. The last line counts only those that are in place, so if that's fewer than were salvaged, `list` shows the rest in the recovery folder.

## Rescuing files
`rescue VOLUME FOLDER` only reads the volume. FOLDER mustn't exist yet, and the folder above it must. It copies every file that it can reach from the chosen root and the newer ones, even if it's unchanged or was later deleted. If no root is sound, it uses all that are readable.

| In FOLDER | What it is |
|-|-|
| `whole/PATH` | The version that a restore would salvage, or else the chosen root's. With no sound root, it's the newest intact one. |
| `partial/PATH` | Of the damaged versions newer than that, the one with the most bytes that verify. It has its full size, with zeros for the rest. |
| `whole-G/PATH`, `partial-G/PATH` | A copy from generation G, whose path was needed for a folder. Its line says so. |
| `report.txt` | All that was printed. It's saved last, so **a folder without it is unfinished:** rescue again, into a new one. |

After the verdicts on the roots, each file has one line. Byte ranges count from 0 and include both ends.

```
  whole       a.csv  (from generation 48)
  whole       b.csv  (from generation 48; a later version, in 51, is damaged)
  partial     c.csv  (from generation 50; missing bytes 0-8191, 20480-20999; whole from generation 48)
  partial     d.csv  (from generation 51; missing bytes 4096-8191)
  lost        e.csv  (damaged in generation 51)
  unreadable  logs/  (generation 51 may have other changes here)
2 whole, 2 partial, 1 lost, 1 unreadable.
```

## Limits
- **Bad sectors.** A read error isn't taken for damage, and stops the command with exit code 2. If your disk has bad sectors, first copy the volume to another disk, by a tool that fills the gaps with zeros, such as `dd if=log.vol of=copy.vol bs=4096 conv=noerror,sync`. Then recover the copy.
- **Damage that hides what a restore did.** A restore is known only by the name of its folder, `recovered-N`. It can't be told whether a restore or you made a change if the restore's own tree is unreadable at that path, or if a top folder is damaged and no later tree shows that it lacked such a name. Nor can it for a file that's empty or a multiple of 4,096 bytes, if you may have gone back to that version in an unreadable tree before the restore. Any version that differs from the chosen root's then counts as new, going back to the chosen root's doesn't, and no deletion is named for a salvaged file. So you may get an older version than the newest, or no word of a later damaged one. If you remove a recovery folder, and every tree that had it is then lost, that restore's changes may be taken for yours.
- **Names that the other disk can't hold.** A rescue stops with exit code 2 if that disk refuses a name, or takes two files' names for one, as a disk that ignores case may. Use a disk with a Linux file system then.
- **Forged volumes.** Checksums detect accidents, not forgery, so don't give the program a volume from someone you don't trust. A forged one can make a restore swap two files that have one name, or keep a command busy without end.

## How it works
Blocks are 4 KiB, and each pointer has the xxHash64 of its block. The format is at the top of src/layout.stet and src/ring.stet. src/scan.stet reads all the trees at once, survey.stet judges them, changes.stet and folders.stet compare them, restores.stet and edits.stet tell your changes from a restore's, and plan.stet decides each file's fate. placement.stet puts files in place. For a rescue, inventory.stet picks the versions, pieces.stet finds which of their bytes verify, and rescue.stet copies them.

On four cores, with the volume in the page cache, a preview of 16 roots that share a 4 GiB file takes 0.4 s and 40 MB. One of a 6.5 GB volume, in which every root rewrote 30,000 folders, takes 2.7 s and 340 MB. A rescue of a 4 GiB file takes about 8 s and 85 MB, and one of 65,535 stations from a 13 GB volume takes 15 s and 490 MB. An in-place restore of 65,535 stations on a 6.7 GB volume takes about 2 s and 340 MB.

## What's proved
**Choosing a root**
- The chosen root is the newest readable one whose whole tree verifies, and a command says that there's none only if none does. Remembering shared branches gives the same verdicts as walking each tree in full.
- Each slot of the ring that should have been used by now has a readable root, or is noted as unreadable. That root may be an old one, so a new root that the disk never saved can go unnoticed.
- Each block is judged by its own bytes. The proof supposes that a block reads the same each time, and leaves out any that the volume's end cuts off.
- No bytes can make the decoders of roots, indexes and folder pages panic. That they and the hash follow the format, and that the ring is decoded from the volume's first blocks, is only tested.

**Listing the changes**
- Every file that's known to differ in a newer tree is either salvaged or lost. If damage hides a path, a folder above it is listed as unreadable.
- Of a file's new versions, the newest that verifies is salvaged. The file is lost only if none does, and never if an intact version differs from the chosen root's.
- A version that differs from the chosen root's is new, unless a restore put it back from an older readable tree. It then isn't, though a file that's empty or a multiple of 4,096 bytes has the limit above, and is only tested. Such a file that went back to the chosen root's version has a new one just if no restore can have done that. **Finding which generations are restores', or may be, is only tested.**
- No other file is listed, and the generation that a file is salvaged from or lost in has that version at that path.
- A lost file's deletion is dated by the oldest of the newer trees that's known to lack the file. A salvaged file's is dated by the oldest after its last version, among those where no restore can have left it out.
- A later version is said to be damaged just when a damaged later version was found.
- The printed list has a line for each of those files and folders, and a file's line has the right label and its path. How a path is made safe to show is only tested. So are the rest of the wording, the numbers, the order, the totals and the verdicts printed for the roots.

**Writing**
- `preview` can only read.
- If `put` finds a file at its path, it writes nothing until it has read that file without an error. That finding and reading a file notice all of its damage is only tested.
- A restore writes no block until it has found a root to rewind to and printed its list.
- If there's nothing to rewind, a restore writes nothing, with one exception: it may write the newest root again, in its own slot, if a restore made that root. It tells that by the name `recovered-N` in the top folder of generation N. Reading that folder's names is only tested.
- A restore adds one root at most. Apart from that root's slot, it writes only past the volume's end. The root is written after its blocks are synced, and is synced itself before the restore succeeds. Cutting the volume back after a failed write is only tested.
- The new root never replaces the chosen one. It replaces a root that a file is salvaged from, or one that was found to decide which version that is, only with `--force`, and only if the ring has none to spare. It then replaces the oldest of them. Finding the roots that decide a version is only tested.
- A restore asks for `--force` only if the ring has no root to spare, and it then writes nothing. `preview` and `restore` both warn just when `--force` is needed. The wording and the exit codes are only tested.

**What a restore keeps**
- It starts from the chosen tree, and adds each salvaged file.
- Without `--in-place`, it removes no file, and adds no other file from the volume.
- With `--in-place`, it moves only the chosen root's versions of salvaged files, which go to the recovery folder. So it never moves a file that's listed as lost.
- Each file that an in-place restore counts is added at its own path, in the salvaged version, and isn't removed again. Every other salvaged file goes to the recovery folder.

Those four are proved of the steps that a restore asks the file system to take. **The tree that results is only tested:** that each file reads back at the right path, and that the chosen root's other files stay as they were. So are report.txt, the last line as it's printed, and that a file is put in place whenever nothing is in its way.

**Rescuing**
- Every file that can be reached in the trees that a rescue uses is found. If any of its versions there is intact, it gets a whole copy, which is no older than the chosen root's or any intact new one.
- Each copy is of the version that the generation named has at that path. A whole copy's version verifies, and a partial copy's is newer.
- A byte is listed as missing just if it's in the file and doesn't verify, and no two ranges touch.
- The partial copy is of the version with the most bytes that verify, the newest in a tie, among those newer than the whole copy. The function that picks it is proved. That every file gets the partial copy that it should is only tested.
- Each copy is a new file of its version's full size. Every block that verifies is written at its own place, just after it has verified again, and nothing else is written.
- The only files that a rescue writes are ones that it creates, below the folder that it has just made, so it can't change the volume or overwrite anything. That no name leads out of that folder rests on Stet's library, and is tested.
- report.txt is saved only after every copy has been written and the folder has been synced.

**The list, as it's printed and saved in report.txt, is only tested:** that it's complete, its wording, order and numbers, and which folders it calls unreadable. So are the path that each copy gets, and the exit codes.

**What the proofs leave out**
- The rules about which files and versions are found suppose that no folder has the same name twice. That the program never writes such a folder is only tested, and nothing checks for a forged one.
- The proofs are about calls that end without a panic, and take a parallel map to give a plain loop's result. Those about a root to spare suppose that the generation numbers, which go up to 2^63, haven't run out.

## What's checked as it runs
- `get` checks each block against its checksum, and stops at the first that doesn't match. It's proved to read the volume in no other way, apart from its ring.
- A rescue checks each block again as it copies it. If one no longer matches, it stops with exit code 2 and saves no report.
- If a verdict or a comparison needed a block that the scan hadn't reached, the command would panic before it wrote anything.

## What's tested
- Random histories of changes, damage and restores are compared with a plain model that reads the raw image: all that `preview` and `restore` print, report.txt and every restored file, with and without `--in-place`. In some, files and folders keep taking each other's paths. The damage is zeroed blocks, flipped bits, misplaced blocks, lost roots and a volume that's cut short. Some files have two levels of index.
- Other histories are compared with a journal of what the user saved and deleted, which doesn't read the volume. In those, files keep going back to earlier versions, and the disk damages each restore.
- After an unforced restore of a full ring loses its root or a block that it wrote, the next gives the same version of every file.
- `put` refuses a file that `get` can't read, whichever of its blocks is lost. `get`, `list`, `put` and `remove` warn of the same slots as `preview`.
- Each shared block is read once, in those histories and in a file of 2^60 bytes that has just seven blocks.
- Damage is found at the edges of the scan's reads and jobs, and at every level of a file's index.
- A restore, in place or not, or a put happens completely or not at all, under kills, power cuts and disk errors, and commands that run at once take turns. A restore that was cut short can still salvage the same files, unless it was forced to replace a root that it salvages from.
- A restore that succeeds outlasts a power cut, even if an earlier one couldn't sync its root.
- The warning that the ring has no root to spare is printed just when that's so, and a restore then refuses unless it's forced.
- No two paths are shown alike, and the unchanged parts of a file keep their blocks.
- A read error, or findings that can't be printed, stop a restore before it writes.
- Rescues of random histories are compared with the model too: all that's printed, and every file on the disk afterwards. Some have no sound root, and in some, files and folders take each other's paths.
- If report.txt is there after a power cut or a disk error at any step of a rescue, so is every copy. A rescue changes nothing if anything is at FOLDER, and can run beside other commands.
- The built program rescues and restores a 277 MB file, and a volume with 12,000 changed files in as many folders. It restores both in place too.
