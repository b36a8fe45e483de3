# Reviews

## 2027-01-06, at badc379
Three bugs, all in the Rust tool. I found none in the library. Below, `L`, `R` and `A` are the left, the right and the record.

### Bugs, worst first
**1. Two runs that overlap delete a new file, and can lose it for good.**
```sh
mkdir L R A; truncate -s 500M L/video R/video   # So a run takes about 2 s.
dirsync L R A --apply
echo new > L/thesis.txt
dirsync L R A --apply & sleep 0.2; dirsync L R A --apply; wait
```
- **Right answer:** both sides have `thesis.txt`. Nobody deleted it, and SPEC.md says that nothing changed since the last agreement is deleted. README.md warns only of a write in the instant before a file is replaced or deleted, and not of a run by hand that meets a scheduled one.
- **What it did,** 5 times out of 5: the first run printed `copy "thesis.txt" to the right`, and the second `delete "thesis.txt" on the left`. Both exited with 0. It also happened with 30,000 small files in place of the video. When the first run restored a file by the choice `right`, the second deleted the chosen file on the right.
- A later run normally copies the file back. But when I killed the second run just after its deletion, the next run printed `delete "thesis.txt" on the right` and exited with 0, and **neither side had the file**.

**2. An overwrite opens a file to another group.** `pay` is agreed, and has mode 660 and group 4242 on both sides. Edit it on the left, and run `--apply` as someone whose own group is another (here 0).
- **Right answer:** that group still can't read or write `R/pay`. README.md says that a copy belongs to whoever runs the tool, but also that it "gives others no more than the file that it replaces did".
- **What it did:** `R/pay` has mode 660 and group 0, and the run exited with 0. So the runner's whole group can read and write it, and group 4242 can't. Where users share a group such as `staff` or `users`, that's all of them.

**3. The record shows everyone what's in a private folder.** With umask 022, make the three folders by `mkdir`, as README.md does. `L/private` has mode 700, and `L/private/pin` has mode 600 and holds `4711`. Run `--apply`.
- **Right answer:** other users learn nothing of what's in `private`, since both sides keep them out. Nothing says that the record has to be hidden.
- **What it did:** `A` and `A/private` have mode 755, and `A/private/pin` has 644 and holds the file's SHA-256. So anyone who can reach the record can read the private names, and test guesses at the contents. I got `4711` back from the record alone.

For 2 and 3 I went by the modes and groups, and didn't act as another user.

### Known gaps that could hurt, for the owner to decide
README.md or NOTES.md names each of these, and I saw each happen.
- **What I chose to keep can be deleted after a stop, if the patterns change.** `p/a` and `p/.DS_Store` are agreed, and the left replaces `p` with a file. With `--ignore .DS_Store` I choose `right`, and the run is killed just after it deletes the left's file. A plain `--apply` then deletes all of the right's `p`, and exits with 0. Neither item is left. The ticket on choices ruled this out, and rule 9 has since gained "with the same patterns".
- **An unmounted side with one ignored file wipes up to 25 files.** If the left holds only `.DS_Store`, `--ignore .DS_Store --apply` deletes everything on the right, and exits with 0. An empty mount point inside a side, and another pair's record, also delete files with no warning.
- **An ignored file blocks deleting or renaming its folder** (the open question). If the left renames `p` to `q`, and the right's `p` holds a `.DS_Store`, the right gets both folders, and the choice `left` is refused. Someone whose machines each write a `.DS_Store` will meet this often.
- **An ignored file is still read whole.** A sparse 4 GB `vm.img` under `--ignore '*.img'` took 8 s and 4 GB of memory.
- **Restoring a folder takes its ignored items out of the record,** though the ticket and README.md say that they stay. A run without the pattern copies them as new, so nothing is lost.
- **A clash names an ignored item,** as with a new `a.TMP` and an ignored `a.tmp`, though the ticket says that nothing is printed about what's skipped. `a.TMP` isn't synced while the other is there.

### What I tried that held
- About 20,000 random syncs through the tool, in histories of six, with links, clashing names, patterns and 3,900 settled choices. A checker of my own looked for lost changes, undone deletions, touched ignored items, new clashes, leftover differences, unmirrored actions and any effect of the patterns' order.
- 1,500 patterns against 1,040 names, with `?`, `\`, brackets, newlines, accents and emoji, compared with a regular expression.
- The library from Rust, on 100,000 conflicts that are all spellings of one name, as many taken ` (conflict N)` names, a folder with 100,000 ignored files, and one 2,000 deep. Asking, choosing and failing the actions took 4 s at most.
- A record's file cut short, another pair's record inside a side, a folder replaced by a link, an ignored pipe and name that isn't UTF-8, `--ask` piped into `--choices`, the same choices twice, a new name that's too long, and bad options.

## 2027-01-07, at fa26fa5
Two more bugs, both in the Rust tool, and again none in the library. The code is as it was for the review above, so those three are still open. I looked at what a person does after a run goes wrong, at access lists, and at the library inside a long-lived program.

### Bugs, worst first
**1. A file that I restore after a stopped or failed run is deleted, and neither side has it.**
```sh
mkdir L R A; echo k > L/k; echo mine > L/thesis
dirsync L R A --apply
mv L/thesis .   # To the trash, by mistake.
strace -o /dev/null -e inject=fsync:signal=INT:when=1 dirsync L R A --apply   # A well-timed Ctrl-C.
mv thesis L     # Back from the trash.
dirsync L R A --apply
```
- **Right answer:** the left keeps `thesis`, and it's copied back or is a conflict. I put it there, and I never deleted it on the right. Rule 2 in NOTES.md says that no change of mine is deleted, rule 7 says the same of failures, and README.md calls stopping safe.
- **What it did:** the stopped run printed nothing, but deleted `R/thesis`. The last run printed `delete "thesis" on the left` and exited with 0, and **neither side had the file**.
- It needs no special timing. I moved an agreed folder of 20 files away, sent Ctrl-C within 4 ms of the first deletion's line, moved the folder back, and synced. One of the files was gone from both sides in **8 tries of 20**.
- Overwrites do it too. With the 20 files spoiled, and the good ones put back after Ctrl-C, a good one was overwritten by its spoiled copy in 9 tries of 20.
- A record that can't be changed does it to every file. With `EROFS` put into the record's `unlink` calls, the run said `couldn't delete "f1" on the right` for each of three files, **though it had deleted them**. I restored them on the left, and the next run deleted all three and exited with 0.

**2. An overwrite opens a file to people whom its access list kept out.** In each case `pay` is agreed. Edit it on the left, and run `--apply`. Unlike bug 2 of the last review, the file's owner and group stay the same.
- **Right answer:** nobody gains access to `R/pay`, since README.md says that a copy "gives others no more than the file that it replaces did".
- **What it did,** exiting with 0 each time:

| Before | `R/pay` afterwards |
|-|-|
| Both copies are mode 600, and then shared with one user (`u:1234:rw`). | It's mode 660 with no list, so the whole group can read and write it. |
| Both copies are mode 644, with one user shut out (`u:1234:---`). | It's mode 644 with no list, so that user can read it. |
| Both copies are mode 640 with no list, and `R` has the default entry `u:1234:rwx`. | It has that entry with the mask `r`, so that user can read it. |

I set and read the lists through their extended attributes, and didn't act as another user.

### Known gaps that could hurt, for the owner to decide
README.md names each of these, the last review didn't list them, and I saw each happen.
- **An older copy of a side undoes any number of edits,** since overwrites don't count toward the limit. I edited 100 files, synced, and put last time's copy of the right in its place, as with two backup disks used in turn. `--apply` overwrote all 100 on the left with the old contents, and exited with 0.
- **A choice goes ahead after what I chose is gone,** since its code is only checked when the plan is made. `v` is a new file on the left and a new folder on the right, and I chose `left`. While the run copied a large file, I changed my mind and deleted the left's `v`. It still deleted the right's folder, and then failed to copy the file, so neither was left. The ticket on choices asked that both sides be just as when I was asked.
- **A rename on one side makes a private folder public on the other,** since permissions alone aren't synced. `L/p` has mode 700 and `R/p` has 755. After the right renamed `p` to `q`, `L/q` had 755, and its files were readable by all.
- **A first sync to an unmounted disk isn't noticed,** since the record is empty too. The files go into the mount point. Once the disk is there, with files of its own, the next run deletes up to 25 of them on the left, and the only copies are hidden under the mount. I swapped folders in place of mounting.

Two smaller things: an overwrite drops the file's extended attributes, such as tags. And a copied folder doesn't have "its source's permissions", as the umask applies and the sticky bit is lost, so 2770 became 750.

### What I tried that held
- About 35,000 runs of the tool on 640 random histories with patterns and choices. Each had a kill or an error at one system call, or an error from that call on, and was then synced again **with no edit in between**. None lost contents that the whole run would have kept, panicked or stayed stuck. I reran about half with a closer check, and those without choices differed from a whole run only at a half-done replacement, as NOTES.md says.
- The library from 16 threads at once, with one `Patterns` shared by 8, from inside its own callback, with a callback that fails or panics, and on a 128 KB stack with a folder 1,500 deep. Memory stayed flat over 12,000 calls and 300,000 `Backlog`s.
- Clashes among 157,000 names, which cover every character of Unicode 14 but for private use, compared with Python's case folding. No action's text had a raw control character or direction override.
- Asking and choosing for 100,000 conflicts in as many folders, and for a kept folder of 400,000 names that aren't ASCII. Each took about 4 s at most.
- A file over 4 GB, whose fingerprint matches `sha256sum`, and one larger than memory, which is a conflict and holds up nothing else.
