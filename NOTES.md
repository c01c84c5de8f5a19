# Notes

## Rules that must always hold
1. The volume is rewound to the newest root whose whole tree verifies. If there's none, I'm told so, and nothing is changed.
2. Previewing writes nothing.
3. Every file that differs in a readable newer tree is listed as salvaged or as lost, and never as both.
4. A branch that several trees share is checked once.
5. Unless damage hides whether a restore made a change, a salvaged file or a whole copy is the newest intact version.
6. If a lost file's line names a deletion, no older readable tree after the chosen one is known to lack that file. A salvaged file's line names the oldest such tree after its last version, apart from what a restore may have left out. A tree in which damage hides the path doesn't count.
7. After a restore I have every file of the chosen root, and every salvaged file, byte for byte. I'm never given damaged bytes as if they were good.
8. Only with `--in-place` does a restore change a path that the chosen root has, and a file that's listed as lost stays as it was even then. Each file that its last line counts can be read at its own path, byte for byte the version that the findings name.
9. A restore, in place or not, is one change, which happens completely or not at all. One that's cut short leaves the volume no worse, and can be run again. The one exception is a forced restore with no root to spare, which may lose the files that only the replaced root had.
10. Unless I give `--force`, a restore never replaces a root that it salvages a file from, or one without which it would salvage another version. So if the disk damages an unforced restore, running it again straight away still gives me every salvaged version that's intact. If the damaged one took the last root to spare, the next needs `--force`, since the damaged one's recovery folder is salvaged too.
11. A restore that refuses changes no byte, and `preview` warns of it just when it would refuse.
12. Every whole copy that a rescue makes is byte for byte the version named. Every byte of a partial copy either verified at that place in the version named, or is a zero in a range listed as missing. No byte that verifies is listed as missing.
13. A rescue never changes the volume, overwrites nothing, and writes nothing outside FOLDER, whatever names the volume holds.
14. If a rescue's report.txt is there, even after a power cut, so is every copy that it lists, complete.
15. `put` never replaces a damaged file.

## Other rules
**What's listed**
- A file differs if it leads to other blocks. So one that was deleted and written again with the same bytes is listed, but one that was just overwritten with them isn't.
- A file that changed, and then went back to the chosen root's version, has a new version like any other.
- What a restore puts back or leaves out is no new version and no deletion, in its own tree or in later ones that keep it so. But a version that no older readable tree from the chosen one on still has is salvaged like any other.
- A root is a restore's if its top folder has the name `recovered-N` for its own generation N, so don't give your own files or folders such names. If that root or its top folder can't be read, it's a restore's just if a later tree has that name. A later tree that's seen to lack it, with no restore between, clears it.
- Where damage hides whether a restore made a change, any version that differs from the chosen root's is new, going back to the chosen root's isn't, and no deletion is named for a salvaged file.
- A salvaged file's line says so if a later version is damaged, and if the file was then deleted. A rescue's lines name no deletions.
- A file that was deleted after the chosen root, and has no new version, is listed as lost, even if only a restore's tree is known to lack it. Its line says that what's lost is the deletion: the file comes back.
- If a newer tree is only partly readable, every file that can be reached in it is listed. A folder whose names can't all be read is listed as unreadable, and nothing is guessed about the files that it hides. A preview or a restore has a line for each such version of a folder, and a rescue only for the newest.
- A garbled slot in the ring is pointed out, and so is a blank one that the generations have reached, until a new root takes it. `get`, `list`, `put` and `remove` first do that on standard error, unless the path is invalid or no root is readable. They then carry on from the newest readable root, even if the warning can't be printed.

**Restoring**
- A restore prints its findings before it writes, and changes nothing if they can't be printed. If only its last line can't be, it exits with 2 though the volume is restored.
- If the newest readable root is sound, a restore changes no byte. If an earlier restore made that root, it's written again, in case its sync failed. Should a power cut garble it then, restore once more.
- A restore adds a root in the ring's next slot, but skips generation numbers to spare the chosen root and those of rule 10. Later changes carry on from there, so for one lap the root that they replace may not be the oldest. `--force` makes no difference unless there's no root to spare.
- The recovery folder is `recovered-N`, for the new generation N, with `-2`, `-3` and so on if that name is taken, even by a file that the same restore puts in place.
- An in-place restore leaves a salvaged file out of place only if a file that ends up in the tree is in its way, as `a` is of `a/b`. A lost file keeps its place, and of two salvaged files the newer gets it. Either way, the chosen root's version of a salvaged file moves to the recovery folder, under the chosen generation.

**Rescuing**
- A rescue uses the chosen root and every newer readable one, or all readable roots if none is sound. Every file that it can reach there gets one line, even if it's unchanged or was later deleted. Byte ranges count from 0 and include both ends.
- The whole copy is the version that a restore would salvage, under the generation that it would name, or else the chosen root's, under the chosen generation.
- The partial copy is of the damaged version with the most bytes that verify, the newest in a tie, among those newer than the whole copy. There's none if no byte verifies. Versions are never mixed, and all that's below a damaged index is missing.
- A copy from generation G goes in `whole-G/` or `partial-G/` only if another copy of the same kind needs its path for a folder, and its line says so. Like `whole/` and `partial/`, these are made only if they get a file.
- A rescue makes FOLDER, but not the folders above it. If FOLDER exists, it says so and exits with 2, even if no root is readable either.
- A rescue prints the roots before it copies, and the list after it has saved both in report.txt. So if only the list can't be printed, it exits with 2 though the folder is finished. One that stops earlier leaves its unfinished folder, and never resumes it.

**The file system**
- A device or a pipe is refused as a volume.
- A name is 1 to 255 bytes of UTF-8, other than `.` and `..`, with no slash or ASCII control character. A byte on the command line that isn't UTF-8 is stored as a private-use character, which counts as four. A folder exists only while it has a file below it.
- In a report or a listing, a direction mark, a control character, a byte that isn't UTF-8 or U+FFFD is shown as U+FFFD followed by its bytes in hex, as in `M�[fc]ller`. `get` takes the bytes themselves, and a rescue names its copies with them.
- `put` refuses a damaged file in `get`'s words, before it reads its input, so not even the file's right bytes can mend it. `remove` can delete it. Both refuse to change a folder that's damaged.
- `put` reads a redirected file up to the size that it had, and fails if it shrinks meanwhile.
- Writers wait for each other, and readers never wait.
- Blocks are never reused, so a volume only grows. A new version of a file shares the blocks whose bytes are the same and haven't moved.
