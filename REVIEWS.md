# Reviews

## 2027-01-06, at badc379
Three bugs, all in the Rust tool. I found none in the library. Below, `L`, `R` and `A` are the left, the right and the record.

### Bugs, worst first
**1. Two runs that overlap delete a new file, and can lose it for good.**
```sh
mkdir L R A; truncate -s 500M L/video R/video   # So a run takes about 2 s.
dirsync L R A --apply
echo new > L/thesis.txt
dirsync L R A --apply & sleep 0.2; dirsync L R A --apply; wait
```
- **Right answer:** both sides have `thesis.txt`. Nobody deleted it, and SPEC.md says that nothing changed since the last agreement is deleted. README.md warns only of a write in the instant before a file is replaced or deleted, and not of a run by hand that meets a scheduled one.
- **What it did,** 5 times out of 5: the first run printed `copy "thesis.txt" to the right`, and the second `delete "thesis.txt" on the left`. Both exited with 0. It also happened with 30,000 small files in place of the video. When the first run restored a file by the choice `right`, the second deleted the chosen file on the right.
- A later run normally copies the file back. But when I killed the second run just after its deletion, the next run printed `delete "thesis.txt" on the right` and exited with 0, and **neither side had the file**.

**2. An overwrite opens a file to another group.** `pay` is agreed, and has mode 660 and group 4242 on both sides. Edit it on the left, and run `--apply` as someone whose own group is another (here 0).
- **Right answer:** that group still can't read or write `R/pay`. README.md says that a copy belongs to whoever runs the tool, but also that it "gives others no more than the file that it replaces did".
- **What it did:** `R/pay` has mode 660 and group 0, and the run exited with 0. So the runner's whole group can read and write it, and group 4242 can't. Where users share a group such as `staff` or `users`, that's all of them.

**3. The record shows everyone what's in a private folder.** With umask 022, make the three folders by `mkdir`, as README.md does. `L/private` has mode 700, and `L/private/pin` has mode 600 and holds `4711`. Run `--apply`.
- **Right answer:** other users learn nothing of what's in `private`, since both sides keep them out. Nothing says that the record has to be hidden.
- **What it did:** `A` and `A/private` have mode 755, and `A/private/pin` has 644 and holds the file's SHA-256. So anyone who can reach the record can read the private names, and test guesses at the contents. I got `4711` back from the record alone.

For 2 and 3 I went by the modes and groups, and didn't act as another user.

### Known gaps that could hurt, for the owner to decide
README.md or NOTES.md names each of these, and I saw each happen.
- **What I chose to keep can be deleted after a stop, if the patterns change.** `p/a` and `p/.DS_Store` are agreed, and the left replaces `p` with a file. With `--ignore .DS_Store` I choose `right`, and the run is killed just after it deletes the left's file. A plain `--apply` then deletes all of the right's `p`, and exits with 0. Neither item is left. The ticket on choices ruled this out, and rule 9 has since gained "with the same patterns".
- **An unmounted side with one ignored file wipes up to 25 files.** If the left holds only `.DS_Store`, `--ignore .DS_Store --apply` deletes everything on the right, and exits with 0. An empty mount point inside a side, and another pair's record, also delete files with no warning.
- **An ignored file blocks deleting or renaming its folder** (the open question). If the left renames `p` to `q`, and the right's `p` holds a `.DS_Store`, the right gets both folders, and the choice `left` is refused. Someone whose machines each write a `.DS_Store` will meet this often.
- **An ignored file is still read whole.** A sparse 4 GB `vm.img` under `--ignore '*.img'` took 8 s and 4 GB of memory.
- **Restoring a folder takes its ignored items out of the record,** though the ticket and README.md say that they stay. A run without the pattern copies them as new, so nothing is lost.
- **A clash names an ignored item,** as with a new `a.TMP` and an ignored `a.tmp`, though the ticket says that nothing is printed about what's skipped. `a.TMP` isn't synced while the other is there.

### What I tried that held
- About 20,000 random syncs through the tool, in histories of six, with links, clashing names, patterns and 3,900 settled choices. A checker of my own looked for lost changes, undone deletions, touched ignored items, new clashes, leftover differences, unmirrored actions and any effect of the patterns' order.
- 1,500 patterns against 1,040 names, with `?`, `\`, brackets, newlines, accents and emoji, compared with a regular expression.
- The library from Rust, on 100,000 conflicts that are all spellings of one name, as many taken ` (conflict N)` names, a folder with 100,000 ignored files, and one 2,000 deep. Asking, choosing and failing the actions took 4 s at most.
- A record's file cut short, another pair's record inside a side, a folder replaced by a link, an ignored pipe and name that isn't UTF-8, `--ask` piped into `--choices`, the same choices twice, a new name that's too long, and bad options.
