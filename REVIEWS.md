# Reviews

## 2027-01-09, at a865080

One bug was found. `rewind` below is the built program.

### Bug: an in-place restore refills a file that had been emptied again

    rewind create v
    rewind put v outbox < /dev/null       # generation 2, which will be chosen
    echo x | rewind put v other           # 3
    echo reading | rewind put v outbox    # 4
    rewind put v outbox < /dev/null       # 5: the reading was sent, and the outbox emptied
    dd if=/dev/zero of=v bs=4096 seek=17 count=1 conv=notrunc    # loses only `other`
    rewind restore --in-place v
    rewind get v outbox

**The right answer** is an empty outbox. It's empty in the chosen root, and empty and intact in the newest. NOTES.md says that a restore salvages only a file's newest intact version, and README.md that the logger carries on from its newest intact logs. The exception for a file that was later deleted doesn't apply, since this one wasn't.

**What it did.** It printed `salvaged    outbox  (from generation 4)`, with no remark about a later version, and "with 1 file put in place". `get` then printed `reading`. So a logger would send that reading twice, or raise an alarm that had been cleared. A rescue before the restore also gives `reading` as whole/outbox, and no copy of generation 5's version.

If the outbox has any text in generation 2, the same steps rightly leave it empty, "from generation 5". The fault isn't only with empty files: one of 4,096 bytes that grew to 43,893 and was cut back again is restored with all 43,893.

### For the owner to decide
Each of these was seen. They follow from rules that README.md or NOTES.md gives, but could hurt a user.

1. **Appending to a damaged log hides the damage, and its intact versions.** After `simulate v`, with f as station-3/2027-01-02.csv, run `(rewind get v $f; echo reading) | rewind put v $f`. `get` reports the damage, but `put` saves the 8 bytes that it got, and exits with 0. The newest root is then sound, so `restore` has nothing to rewind and `rescue` copies the 8 bytes. Generation 48 still has 45,566 good bytes, which no command can reach.
2. **`put` gives no warning as it pushes the last sound root off the ring.** After `simulate v`, 13 puts of other files all succeed, and `restore` then finds no sound root. `rescue` still works.
3. **If the disk loses only the newest root's write, that change vanishes without a sign.** After a `put`, I set a full ring back to its earlier bytes. `preview` said that the newest root is sound, and `rescue` said "0 lost", without the file.
4. **A restore puts partial copies out of reach, and doesn't advise a rescue first.** Only README.md does. On `simulate v --stations 2 --hours 4 --lying-hours 2 --loss 30 --seed 7`, a rescue gets a partial copy before the restore, and none after it.
5. **`rewind restore v | rewind put v restore.log` can hang for good,** since each writer waits for the other. It hung in 10 of 40 runs on the sample volume, and in the one run on `simulate v --stations 2000 --hours 4 --lying-hours 1 --loss 1 --seed 2`, which I ended after a minute. A long wait does print a message about the lock. If the restore is then killed, the `put` goes ahead on the damaged volume.
6. **An in-place restore doesn't name the files that it leaves out of place.** If the file `logs` was deleted to make way for `logs/a.csv`, the deleted file comes back. `logs/a.csv` is listed as salvaged, but goes in the recovery folder, and "0 files put in place" is the only sign. This is NOTES.md's first open question.

### What else was tried, with no fault found
- 1,000 random histories through the built program, against a separate model of what each generation held. They had zeroed and garbled blocks, cut volumes, files and folders taking each other's paths, and up to three restores each, about 1,500 of them in place. Every restored file and rescued copy was compared.
- 200,000 changed files in one folder, over 15 roots: an in-place restore took 1 s, and a rescue 6 s. A path 60,000 folders deep: 1 s and 36 s.
- 44 odd names through `put`, `get` and `rescue`, odd names for FOLDER, a volume inside a volume, and one reached through a link. A volume that was replaced while a restore waited for it stopped that restore with an error.
- Closed and full output, input from /proc, /sys, a part-read file and a non-blocking pipe, and signals during a `put`.
- `--in-place` with no root to spare, with and without `--force`, with the recovery folder's name taken, and with a newer version hidden in an unreadable folder.

### What the proofs leave out
In a scratch copy, `stet prove` still passed with these three slips in it. README.md now calls those jobs only tested.
- A rescue makes no partial copy of a file that has more than one version.
- A rescue's list stops after 100 lines.
- A restore writes its list to report.txt in the top folder, where it would overwrite a user's file.

README.md also called it proved that a rescue's whole copy is of the newest intact version. The claim leaves out the bug's case, and README.md now says so.

## 2027-01-09, second review, at 7b85218

No new bug was found. This review looked where the first didn't: at a disk that goes on lying after a restore, at real system calls that fail, and at the edges of the format. Below, "lose block N" means `dd if=/dev/zero of=v bs=4096 seek=N count=1 conv=notrunc`.

The first review's bug is still there, and has one more form. If the empty outbox is removed in generation 4 and put back empty in 5, it's listed as `lost  outbox  (only its deletion in generation 4: it comes back)`, though the newest root has it and nothing is lost.

### For the owner to decide
Each of these was seen. None is clearly ruled out by README.md or NOTES.md, but each could hurt a user. The worst is first.

1. **If a restore's recovery folder is lost and the logger carries on, the salvaged readings are dropped, though they're intact.** Run `simulate v` and `restore v`, add a line to station-1/2027-01-02.csv by `get` and `put`, and lose block 569. A rescue and a second restore both keep only generation 53's version, which grew from the stale log. Generation 51's has 60 more readings, and is still in the ring, but no command reaches it. The only sign is `unreadable  recovered-52/`. This follows from salvaging only a file's newest intact version.
2. **An in-place restore that the disk damages hides an earlier loss.** On a new volume, put `other`, then `seq 2000` as `log`, then `seq 9000` as `log`, and lose blocks 16 and 25. `restore --in-place` says that a later version of `log` is damaged, and a rescue before it gives a partial copy that lacks one block. Now lose block 34, which is the restore's report.txt. A second restore says just `salvaged  log  (from generation 5)`, and a rescue calls the short log `whole`, with no remark and no partial copy. So no file records the loss.
3. **A restore can overwrite the only root that has a partial copy, with no warning and no `--force`.** I made generation 2 the only sound one of 2 to 17, with a `log` that lacks one block in 3, and is replaced by a wholly lost one in 4. A rescue gave a partial copy from 3. The restore took generation 3's slot, and once its report.txt was lost too, a rescue gave no copy. Zeroing that slot, as if a power cut had garbled it, does the same. NOTES.md's rule 5, "leaves the volume no worse", names only a forced restore as its exception.
4. **If the newest root's slot is blanked, `get` gives the version before, and exits with 0.** After 20 puts of one file, lose block 5: `get` prints the 19th, with no warning. `preview` does point out the slot, but the next `put` fills it without a word, and then no sign is left.
5. **An in-place restore brings back a file that was made and then deleted, and its line doesn't say so.** Put `other`, put `outbox/1`, remove `outbox/1`, and lose block 16. The line is `salvaged  outbox/1  (from generation 3)`, and the file is back at its path, so a logger would send it again. README.md gives the rule, but the list doesn't show which files it applies to.
6. **A change can be reported as failed, and yet be there.** If the root's sync fails with EIO or ENOSPC, and so does every later one, `put`, `remove` and `restore` exit with 2, but the change reads back in full. A logger that then repeats an append would record the reading twice.
7. **Each plain restore that the disk damages doubles the list,** since it salvages the earlier recovery folders too. With only report.txt lost each time, the sample's 5 salvaged files became 40 at the fourth restore, and 20,480 at the thirteenth. A rescue after ten took 134 MB, where the first took 324 KB.
8. **`cat v | rewind put v f` keeps growing the volume,** here from 3 MB to the 500 MB limit that I'd set. The volume was then cut back to its old size. `put v f < v` is safe.
9. **If `cp` overwrites a volume while a `put` waits for its input,** the `put` writes over three of the new volume's blocks and exits with 0, and its file isn't there. A volume that's replaced by `mv` rightly stops it with 2.
10. **A rescue's copies can be read by everyone,** under the usual umask, even if the volume's mode is 0600.

### What else was tried, with no fault found
- 1,267 runs of the built `restore`, `restore --in-place`, `put`, `remove`, `rescue` and `preview`, each with an error, an interruption or a kill injected at a system call. The volume was always as before or as after, exit code 0 always meant that the job was done, and a report.txt always had all of its copies.
- A volume of 13 generations, cut at 401 places, on and between block boundaries, and then restored in place. The root and its files were right each time.
- 14 file sizes at the edges of a leaf and of one, two and three levels of index, with leaves and indexes lost. The missing ranges and the partial copies' bytes were right in all 53 rescues. So were the findings for a folder of 258 pages, with each index or an end page lost.
- Eight writers making 1,200 puts, beside 2,300 runs of `preview`, `list` and `restore`. No put was lost, and no reader saw damage.
- 65,535 hours of logs, on a 2.6 GB volume: a preview, a rescue and an in-place restore each took under a second. The edges of `simulate`'s other options.
- About 50 more names, such as ones that look like Stet's temporary files, or like the escapes for bytes that aren't UTF-8. Misspelt options, a closed or unreadable standard input, /dev/stdin as the volume, `..` after a link, `restore v >> v`, one core, and low limits on file size and on open files.

## Since these reviews
The first review's bug is fixed, in both of its forms. So are its case 1, and the second review's cases 2, 4 and 5. The first review's case 6 is settled as it works now.
