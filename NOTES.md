# Notes

## Open questions
The spec is a short brief. These are the choices that its owner is likeliest to want otherwise.

- **Should part of a deleted folder go, if something else in it has changed?** Here none of it does. The whole folder waits for a person.
- **Is a rename that changes only letter case a clash?** Not here, if the other side left the old name alone: the old name is deleted, and then the new one is made.
- **Should two sides that both tell letter case apart be free to copy `a` beside `A`?** Here that's always a conflict, since the library can't see what a disk does. Once a person has put both names on both sides, they sync as usual.
- **Should the Turkish `ı` clash with `I`?** Here it doesn't, so `ışık` is copied beside `IŞIK`. It's the one letter that Unicode's match keeps apart from its capital. On a disk that joins them, only the tool's check that nothing is in the way stops the copy. Joining them here would also make `kır` clash with `kir`.
- **Should a stop halfway through replacing a file with a folder, or the reverse, ever need a person?** Here it does if another spelling of the name is in that folder. The old item is gone and forgotten, so the next plan sees a new name, and reports a case clash. Nothing is lost. To avoid that, a tool would have to do both steps as one.
- **Should a root that lists as empty be believed?** Here it is, and everything unchanged on the other side is deleted. The tool has to report an unmounted disk as a failed listing.

## What must always hold
1. A folder that couldn't be listed is never treated as empty.
2. Nothing that I changed since the last agreement is overwritten or deleted, even deep inside a folder that the other side deleted. A deletion is a change too, so what I deleted isn't copied back.
3. Swapping the two sides gives exactly the mirrored plan.
4. A copy never lands on another file whose name differs only in letter case, but for `ı` in the open questions.
5. The actions work in the order given, and I can stop after any of them and plan again. That ends as the whole plan would have, but for the one stop in the open questions, which leaves a case clash.
6. No difference is passed over: once the actions are done, the sides and the record agree everywhere but at the conflicts.
7. Whichever actions fail, each one that's still tried finds what its step expects, loses no change of mine, and never puts a new name beside another spelling of it. Once the trouble is gone, planning again ends as after a stop.
8. A run of the Rust tool that's refused for its deletions changes neither side, nor the record.

## Other rules
- In each folder the deletions come first, then the other files, and then each subfolder, all in byte order of name. A folder is emptied before it's deleted, and made before it's filled.
- A file may replace a folder, or the reverse, if the other side is as agreed. If both sides changed, it's a conflict.
- A deletion inside a folder doesn't keep the other side from deleting that folder. Anything new does, even an empty folder.
- The same change on both sides is no conflict, and only updates the record.
- A rename is a deletion and a copy.
- Names clash by Unicode's canonical caseless match, so `ß` clashes with `SS`, and `é` with `e` and a combining accent.
- A listing counts as failed if it repeats a name, or has one that's empty, is `.` or `..`, or holds `/` or NUL.
- A folder that the record can't list is left alone too. The record may still drop it if neither side has a folder there any more.
- An unreadable item is a conflict in every plan that lists its folder, even if both sides have it.
- Explanations write a control character in a name as `\u{a}`.
- The Rust tool's limit counts every file that the plan deletes, even one that was renamed, or replaced by a folder. A refused run prints no conflicts either.
- `--allow-deletes` comes after `--apply`, and its number is digits alone, of any size.
- An action waits whichever side the one that holds it up was on, even if that one only updates the record.
