# Notes

## Rules that must always hold
1. The volume is rewound to the newest root whose whole tree verifies. If there's none, I'm told so, and nothing is changed.
2. Previewing writes nothing.
3. Every file that differs in a readable newer tree is listed as salvaged or as lost, and never as both.
4. After a restore I have every file of the chosen root, and every salvaged file, byte for byte. I'm never given damaged bytes as if they were good.
5. A restore that's cut short leaves the volume no worse, and can be run again. The one exception is a forced restore with no root to spare, which may lose the files that only the replaced root had.
6. A branch that several trees share is checked once.
7. Unless I give `--force`, a restore never replaces a root that it salvages a file from.
8. A restore that refuses changes no byte, and `preview` warns of it just when it would refuse.
9. If a lost file's line names a deletion, no older readable tree after the chosen one is known to lack that file. A salvaged file's line names the oldest such tree after its last version, apart from what a restore may have left out. A tree in which damage hides the path doesn't count.
10. Every whole copy that a rescue makes is byte for byte the version named. Every byte of a partial copy either verified at that place in the version named, or is a zero in a range listed as missing. No byte that verifies is listed as missing.
11. A rescue never changes the volume, overwrites nothing, and writes nothing outside FOLDER, whatever names the volume holds.
12. If a rescue's report.txt is there, even after a power cut, so is every copy that it lists, complete.
13. An in-place restore is one change to the volume, which happens completely or not at all.
14. Each file that an in-place restore's last line counts can then be read at its own path, byte for byte the version that the findings name.
15. Only with `--in-place` does a restore change a path that the chosen root has. Even then, a file that's listed as lost stays as the chosen root had it.
16. `put` never replaces a damaged file.
17. Unless damage hides whether a restore made a change, a salvaged file or a whole copy is the newest intact version.
18. If the disk damages an unforced restore, running it again straight away still gives me every salvaged version that's intact. If it took the last root to spare, the next restore needs `--force`, since the damaged one's recovery folder is salvaged too.

## Other rules
- If a file's newest version is damaged, but an earlier one that the rewind would also drop is intact, it's listed as salvaged. Its line says that a later version is damaged.
- A file that was deleted after the chosen root, and has no other newer version, is listed as lost. Its line says that what's lost is the deletion: the file comes back. By rule 3, that holds even if only a restore's tree is known to lack it.
- If a newer tree is only partly readable, every file that can be reached in it is listed. A folder whose names can't all be read is listed as unreadable, and nothing is guessed about the files that it hides.
- A read error isn't damage, since it may pass. It stops the command with exit code 2, and no option changes that.
- The program needn't withstand a forged volume.
- A file differs if it leads to other blocks. So one that was deleted and written again with the same bytes is listed, but one that was just overwritten with them isn't.
- A file that changed, and then went back to the chosen root's version, has a new version like any other. It hasn't if a restore may have put that version back.
- What a restore puts back is no new version, in its own tree or in later ones that keep it. But a version that no older readable tree from the chosen one on still has is salvaged like any other.
- A restore salvages only a file's newest intact version, and only whole. It's salvaged even if a still newer tree deleted it, and its line then says so, except in a rescue. What a restore leaves out is no deletion.
- If the newest readable root is sound, a restore changes no byte. If an earlier restore made that root, it's written again, in case its sync failed. Should a power cut garble it then, restore once more.
- A root counts as a restore's if its top folder has the name `recovered-N` for its own generation N, since the format has no other sign. If that root or its top folder can't be read, it counts as one just if a later tree has that name. So don't give your own files or folders such names.
- A garbled slot in the ring is pointed out, and so is a blank one that the generations have reached. Otherwise a root whose write was lost leaves no trace.
- `get`, `list`, `put` and `remove` warn of such a slot until a new root takes it. They don't if the path is invalid or no root is readable, and they carry on even if the warning can't be printed.
- A restore adds a root in the ring's next slot, but skips generation numbers so as not to replace the chosen root, one that it salvages a file from, or one without which it would salvage another version of a file. None of those is a root to spare. Later changes carry on from there, so for one lap the root that they replace may not be the oldest.
- A restore that was itself damaged uses up a spare root, so repeating it on a disk that still lies can leave the ring with none.
- The recovery folder is `recovered-N`, for the new generation N, with `-2`, `-3` and so on if that name is taken, even by a file that the same restore puts in place.
- An in-place restore leaves a salvaged file out of place only if a file that ends up in the tree is in its way. Either way, the chosen root's version of it moves to the recovery folder.
- A restore prints its findings before it writes, and changes nothing if they can't be printed. If only its last line can't be, it exits with 2 though the volume is restored.
- A rescue uses the chosen root and every newer readable one, or all readable roots if none is sound. Every file that it can reach there gets one line, even if it's unchanged or was later deleted. Each unreadable folder gets one too, with the newest generation in which it's unreadable.
- In a rescue, a version's generation is the one that a restore would name, but the chosen root's versions have the chosen generation, unless the file went back to them. The whole copy is the newest intact version.
- The partial copy is of the damaged version with the most bytes that verify, the newest in a tie, among those newer than the whole copy. There's none if no byte verifies. Versions are never mixed, and all that's below a damaged index is missing.
- A copy goes in `whole-G/` or `partial-G/` only if another copy of the same kind needs its path for a folder. Like `whole/` and `partial/`, these are made only if they get a file.
- A rescue makes FOLDER, but not the folders above it. It prints the roots before it copies, and the list after it has saved report.txt. So if only the list can't be printed, it exits with 2 though the folder is finished.
- If FOLDER exists, a rescue says so and exits with 2, even if no root is readable either.
- If a block verifies when the trees are checked, but not when a rescue reads it again to copy it, the rescue stops with 2 and leaves no report.txt.
- A rescue that stops leaves its unfinished folder, and never resumes it.
- A name is 1 to 255 bytes of UTF-8, other than `.` and `..`, with no slash or ASCII control character. A byte on the command line that isn't UTF-8 is stored as a private-use character, which counts as four. A folder exists only while it has a file below it.
- In a report or a listing, a direction mark, a control character, a byte that isn't UTF-8 or U+FFFD is shown as U+FFFD followed by its bytes in hex, as in `M�[fc]ller`. `get` takes the bytes themselves, and a rescue names its copies with them.
- `put` refuses a damaged file before it reads its input, so not even the file's right bytes can mend it. Remove it first.
- `put` and `remove` refuse to change a folder that's damaged. Writers wait for each other, and readers never wait.
- Blocks are never reused, so a volume only grows. A new version of a file shares the blocks whose bytes are the same and haven't moved.
- `put` reads a redirected file up to the size that it had, and fails if it shrinks meanwhile.
