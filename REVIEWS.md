# Reviews

## 2027-01-09, at a865080

One bug was found. `rewind` below is the built program.

### Bug: an in-place restore refills a file that had been emptied again

    rewind create v
    rewind put v outbox < /dev/null       # generation 2, which will be chosen
    echo x | rewind put v other           # 3
    echo reading | rewind put v outbox    # 4
    rewind put v outbox < /dev/null       # 5: the reading was sent, and the outbox emptied
    dd if=/dev/zero of=v bs=4096 seek=17 count=1 conv=notrunc    # loses only `other`
    rewind restore --in-place v
    rewind get v outbox

**The right answer** is an empty outbox. It's empty in the chosen root, and empty and intact in the newest. NOTES.md says that a restore salvages only a file's newest intact version, and README.md that the logger carries on from its newest intact logs. The exception for a file that was later deleted doesn't apply, since this one wasn't.

**What it did.** It printed `salvaged    outbox  (from generation 4)`, with no remark about a later version, and "with 1 file put in place". `get` then printed `reading`. So a logger would send that reading twice, or raise an alarm that had been cleared. A rescue before the restore also gives `reading` as whole/outbox, and no copy of generation 5's version.

If the outbox has any text in generation 2, the same steps rightly leave it empty, "from generation 5". The fault isn't only with empty files: one of 4,096 bytes that grew to 43,893 and was cut back again is restored with all 43,893.

### For the owner to decide
Each of these was seen. They follow from rules that README.md or NOTES.md gives, but could hurt a user.

1. **Appending to a damaged log hides the damage, and its intact versions.** After `simulate v`, with f as station-3/2027-01-02.csv, run `(rewind get v $f; echo reading) | rewind put v $f`. `get` reports the damage, but `put` saves the 8 bytes that it got, and exits with 0. The newest root is then sound, so `restore` has nothing to rewind and `rescue` copies the 8 bytes. Generation 48 still has 45,566 good bytes, which no command can reach.
2. **`put` gives no warning as it pushes the last sound root off the ring.** After `simulate v`, 13 puts of other files all succeed, and `restore` then finds no sound root. `rescue` still works.
3. **If the disk loses only the newest root's write, that change vanishes without a sign.** After a `put`, I set a full ring back to its earlier bytes. `preview` said that the newest root is sound, and `rescue` said "0 lost", without the file.
4. **A restore puts partial copies out of reach, and doesn't advise a rescue first.** Only README.md does. On `simulate v --stations 2 --hours 4 --lying-hours 2 --loss 30 --seed 7`, a rescue gets a partial copy before the restore, and none after it.
5. **`rewind restore v | rewind put v restore.log` can hang for good,** since each writer waits for the other. It hung in 10 of 40 runs on the sample volume, and in the one run on `simulate v --stations 2000 --hours 4 --lying-hours 1 --loss 1 --seed 2`, which I ended after a minute. A long wait does print a message about the lock. If the restore is then killed, the `put` goes ahead on the damaged volume.
6. **An in-place restore doesn't name the files that it leaves out of place.** If the file `logs` was deleted to make way for `logs/a.csv`, the deleted file comes back. `logs/a.csv` is listed as salvaged, but goes in the recovery folder, and "0 files put in place" is the only sign. This is NOTES.md's first open question.

### What else was tried, with no fault found
- 1,000 random histories through the built program, against a separate model of what each generation held. They had zeroed and garbled blocks, cut volumes, files and folders taking each other's paths, and up to three restores each, about 1,500 of them in place. Every restored file and rescued copy was compared.
- 200,000 changed files in one folder, over 15 roots: an in-place restore took 1 s, and a rescue 6 s. A path 60,000 folders deep: 1 s and 36 s.
- 44 odd names through `put`, `get` and `rescue`, odd names for FOLDER, a volume inside a volume, and one reached through a link. A volume that was replaced while a restore waited for it stopped that restore with an error.
- Closed and full output, input from /proc, /sys, a part-read file and a non-blocking pipe, and signals during a `put`.
- `--in-place` with no root to spare, with and without `--force`, with the recovery folder's name taken, and with a newer version hidden in an unreadable folder.

### What the proofs leave out
In a scratch copy, `stet prove` still passed with these three slips in it. README.md now calls those jobs only tested.
- A rescue makes no partial copy of a file that has more than one version.
- A rescue's list stops after 100 lines.
- A restore writes its list to report.txt in the top folder, where it would overwrite a user's file.

README.md also called it proved that a rescue's whole copy is of the newest intact version. The claim leaves out the bug's case, and README.md now says so.
