# Notes

## Open questions about the spec
- **A file's newest version is damaged, but an earlier one that the rewind would also drop is intact.** It can't be listed as both. It's listed as salvaged, and its line says that a later version is damaged.
- **A file was deleted after the chosen root.** It differs, and there's nothing to salvage, so it's listed as lost. Its line says that what's lost is the deletion: the file comes back.
- **A newer tree is only partly readable.** Every file that can be reached in it is listed. A folder whose names can't all be read is listed as unreadable, and nothing is guessed about the files that it hides.

## Rules that must always hold
1. The volume is rewound to the newest root whose whole tree verifies. If there's none, I'm told so, and nothing is changed.
2. Previewing writes nothing.
3. Every file that differs in a readable newer tree is listed as salvaged or as lost, and never as both.
4. After a restore I have every file of the chosen root, and every salvaged file, byte for byte. I'm never given damaged bytes as if they were good.
5. A restore that's cut short leaves the volume no worse, and can be run again.
6. A branch that several trees share is checked once.
