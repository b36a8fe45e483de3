# Notes

## Open questions
After these two kinds of trouble, planning again needs a person before it ends as the whole plan would have. Neither loses anything.

- **Should the Rust tool recover by itself if the first half of a replacement can't be recorded?** Here it doesn't. If the old item is deleted and then the record can't be changed, or the tool is killed, the next plan takes that deletion for mine, and reports a conflict. Taking the name out of the record settles it. To avoid that, the tool would have to keep a journal.
- **Should a side that the Rust tool itself left empty still wait?** Here it does, like any empty side. That happens if all that it had was deleted, the copies to it failed, and the record still has something.

## What must always hold
1. A folder that couldn't be listed is never treated as empty.
2. Nothing that I changed since the last agreement is overwritten or deleted, even deep inside a folder that the other side deleted. A deletion is a change too, so what I deleted isn't copied back.
3. Swapping the two sides gives exactly the mirrored plan.
4. A copy never lands on another file whose name differs only in letter case, but for the dotless `ı` below.
5. The actions work in the order given, and I can stop after any of them and plan again. That ends as the whole plan would have, but for the stop halfway through a replacement below, and the open questions.
6. No difference is passed over: once the actions are done, the sides and the record agree everywhere but at the conflicts.
7. Whichever actions fail, each one that's still tried finds what its step expects, loses no change of mine, and never puts a new name beside another spelling of it. Once the trouble is gone, planning again ends as after a stop.
8. A run of the Rust tool that's refused for its deletions changes neither side, nor the record.

## Other rules
- In each folder the deletions come first, then the other files, and then each subfolder, all in byte order of name. A folder is emptied before it's deleted, and made before it's filled.
- A file may replace a folder, or the reverse, if the other side is as agreed. If both sides changed, it's a conflict.
- A stop halfway through such a replacement leaves the name new, since the old item is gone and forgotten. If another spelling of it is in that folder, the next plan reports a case clash. Nothing is lost.
- If anything in a deleted folder has changed, none of it is deleted. The whole folder waits for a person.
- A deletion inside a folder doesn't keep the other side from deleting that folder. Anything new does, even an empty folder.
- The same change on both sides is no conflict, and only updates the record.
- A rename is a deletion and a copy. One that changes only letter case is no clash, if the other side left the old name alone: the old name is deleted, and then the new one is made.
- A new `a` beside `A` is always a conflict, even if both disks tell them apart. Once a person has put both names on both sides, they sync as usual.
- Names clash by Unicode's canonical caseless match, so `ß` clashes with `SS`, and `é` with `e` and a combining accent.
- The Turkish dotless `ı` doesn't clash with `I` or `i`, so `ışık` is copied beside `IŞIK`. On a disk that joins them, only the tool's check that nothing is in the way stops the copy.
- The library believes a root that lists as empty, and deletes everything unchanged on the other side. A tool has to report an unmounted disk as a failed listing.
- A listing counts as failed if it repeats a name, or has one that's empty, is `.` or `..`, or holds `/` or NUL.
- A folder that the record can't list is left alone too. The record may still drop it if neither side has a folder there any more.
- An unreadable item is a conflict in every plan that lists its folder, even if both sides have it.
- Explanations write a control character in a name as `\u{a}`.
- The Rust tool's limit counts every file that the plan deletes, even one that was renamed, or replaced by a folder. A refused run prints no conflicts either.
- `--allow-deletes` comes after `--apply`, and its number is digits alone, of any size.
- An action waits whichever side the one that holds it up was on, even if that one only updates the record.
