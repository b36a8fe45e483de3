# Notes

## Open questions
- **Should one choice's first change protect the run's other choices too?** I read "once a choice has changed either side" as being about that choice. So if a run with two choices is killed before it reaches the second, a sync without the patterns treats that folder as if I hadn't chosen, and deletes it if only an ignored item kept it.
- **Are these two limits of rule 13 acceptable?** Where a run hadn't yet changed a side, going back to the agreed version looks just like never having left it, so the other side's own change is still carried over. And if I delete what a stopped run had just copied, the tool can't tell whether the copy was made, so it keeps the file and copies it back.

## What must always hold
1. A folder that couldn't be listed is never treated as empty.
2. Nothing that I changed since the last agreement is overwritten or deleted, even deep inside a folder that the other side deleted. A deletion is a change too, so what I deleted isn't copied back. The only exception is a change that I chose against, while both sides there are just as when I was asked, apart from what's ignored. Keeping both loses nothing.
3. Swapping the two sides gives exactly the mirrored plan. With choices of the same items, it gives the mirrored actions and conflicts.
4. A copy never lands on another file whose name differs only in letter case, but for the dotless `ı` below.
5. The actions work in the order given, and I can stop after any of them and plan again. Without choices, that ends as the whole plan would have, but for the two stops halfway through a replacement below, and a side that's left empty.
6. No difference is passed over: once the actions are done, the sides and the record agree everywhere but at the conflicts and at what's ignored.
7. Whichever actions fail, each one that's still tried finds what its step expects, loses no change of mine, and never puts a new name beside another spelling of it. Once the trouble is gone, planning again ends as after a stop, but for a conflict where the record is left in doubt.
8. A run of the Rust tool that's refused for its deletions changes neither side, nor the record.
9. Wherever a run stops, and whichever actions fail, even between a side and the record, syncing again never deletes or overwrites any part of what I chose to keep, with my choices or without. It may ask me again. Once that choice has changed either side, this holds whatever the next run's patterns are. Until then, it needs the same patterns.
10. A rename never overwrites anything.
11. An ignored item is never copied, and ignoring it never makes it look deleted. No action or conflict is at or inside its path, and it's never listed.
12. The order of the patterns, and any repeats, make no difference. With none, nothing is ignored.
13. Wherever a run stops, and whatever fails, the next sync never deletes or overwrites a change that I made afterwards, unless I choose against it.
14. The Rust tool never says that it couldn't do what it did to a side.
15. Two runs of the Rust tool never change the same record at once.
16. An overwrite gives nobody but the person running the tool any access that they lacked.
17. An ignored item is never deleted with its folder, since it may be the only copy. The whole folder is kept as a conflict, and a choice that would delete it is refused.

## Other rules
- In each folder the deletions come first, then the other files, and then each subfolder, all in byte order of name. A folder is emptied before it's deleted, and made before it's filled.
- A file may replace a folder, or the reverse, if the other side is as agreed. If both sides changed, it's a conflict.
- A stop halfway through such a replacement leaves the name new, since the old item is gone and forgotten. If another spelling of it is in that folder, the next plan reports a case clash. Nothing is lost.
- If the old item of a replacement is deleted and then the record can't be changed, or the Rust tool is killed, the next plan takes that deletion for mine, and reports a conflict. Nothing is lost.
- The Rust tool marks an item that's in doubt by an empty `.dirsync-doubt-` file beside it in the record. A conflict there is worded as if both sides had changed. A mark that a kill leaves beside nothing has no effect.
- An action of the Rust tool that changed its side but wasn't recorded counts as failed: it's told only as an error, and what relies on it waits.
- A side that the Rust tool itself left empty waits like any empty side, while the record still has something.
- If anything in a deleted folder has changed, none of it is deleted. The whole folder waits for a person.
- A deletion inside a folder doesn't keep the other side from deleting that folder. Anything new does, even an empty folder.
- The same change on both sides is no conflict, and only updates the record.
- A rename of mine is a deletion and a copy. One that changes only letter case is no clash, if the other side left the old name alone: the old name is deleted, and then the new one is made.
- A new `a` beside `A` is always a conflict, even if both disks tell them apart. Once a person has put both names on both sides, they sync as usual.
- Names clash by Unicode's canonical caseless match, so `ß` clashes with `SS`, and `é` with `e` and a combining accent.
- The Turkish dotless `ı` doesn't clash with `I` or `i`, so `ışık` is copied beside `IŞIK`. On a disk that joins them, only the tool's check that nothing is in the way stops the copy.
- The library believes a root that lists as empty, and deletes everything unchanged on the other side. A tool has to report an unmounted disk as a failed listing.
- A listing counts as failed if it repeats a name, or has one that's empty, is `.` or `..`, or holds `/` or NUL.
- A folder that the record can't list is left alone too. The record may still drop it if neither side has a folder there any more.
- An unreadable item is a conflict in every plan that lists its folder, even if both sides have it.
- Explanations write a control character in a name as `\u{a}`.
- The Rust tool's limit counts every file that the plan deletes, even one that was renamed, or replaced by a folder. A refused run prints no conflicts either.
- A run without `--apply` may print a plan that's out of date, if another run is changing the folders.
- If someone else owned an overwritten file, its group and the others get no more than that owner had. If the source leaves a file with a list no group permissions, the others get no more than everyone that the list names had.
- An overwrite fails if the file's permissions change while it's being copied.
- `--allow-deletes` comes after `--apply`, and its number is digits alone, of any size.
- An action waits whichever side the one that holds it up was on, even if that one only updates the record.
- A kept folder's explanation gives its first five obstacles, and then `; and N more`. The library returns them all.
- A choice's clashes and free names are judged as if the ordinary actions and the earlier choices were done. A refused choice takes no name. An unreadable item counts as a spelling.
- A name that a side already has isn't new to it. So if both sides have `a`, a choice at `a` isn't refused for an `A` beside it, even one that deletes or renames `a` before it copies the other.
- The kind of the item that's renamed decides where ` (conflict)` goes. If the new name is too long for the disk, the rename fails and both copies wait.
- The library gives no plan if a code is chosen twice.
- In a file of choices, any line that begins with `?` is ignored, and so are spaces around words. A code has to be letters and digits, or it counts as missing.
- A run that's refused for its deletions prints no stale or refused choices.
- An ignored item keeps its folder from being deleted or replaced, even if it's as agreed. The explanation never names or counts such items, and only says that there's one if nothing else keeps the folder.
- An ignored item that either side has still counts as a spelling, so a new `a.TMP` beside an ignored `a.tmp` is a clash, whose explanation names both. One that only the record has doesn't count, except that a rename avoids its name.
- The record drops an ignored item along with a folder above it: if neither side has the item any more, or if a choice restores or renames that folder. After such a choice, a run without the pattern copies the item as new.
- A code leaves out what's ignored. So it outlasts any change to an ignored item, but goes stale if other patterns ignore more or less of what the sides have there.
- A folder that a choice renames takes its ignored items with it. Keeping both is refused if the first free name would be ignored.
- A listing with a bad or repeated name fails even if that name is ignored.
- A side with nothing at all in it waits even if all that the record has is ignored.
- The word after `--ignore` is always the pattern, even `--apply`, and it's a bad one if it isn't UTF-8.
