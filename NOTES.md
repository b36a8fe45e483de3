# Notes

## What must always hold
1. A folder that couldn't be listed is never treated as empty.
2. Nothing that I changed since the last agreement is overwritten or deleted, even deep inside a folder that the other side deleted. A deletion is a change too, so what I deleted isn't copied back. The only exception is a change that I chose against, while both sides there are just as when I was asked, apart from what's ignored. Keeping both loses nothing, and a rename never overwrites anything.
3. Swapping the two sides gives exactly the mirrored plan. With choices of the same items, it gives the mirrored actions and conflicts.
4. A side is never given a new name beside another spelling of it, so a copy never lands on a file whose name differs only in letter case, but for the dotless `ı` below.
5. No difference is passed over: once the actions are done, the sides and the record agree everywhere but at the conflicts and at what's ignored.
6. The actions work in the order given. Wherever I stop, and whichever actions fail, each one that's still tried finds what its step expects, and rules 2 and 4 hold. Without choices, planning again once the trouble is gone ends as the whole plan would have, but for a replacement that's half done, a path that's left in doubt and a side that's left empty.
7. Wherever a run stops, and whatever fails, the next sync never deletes or overwrites a change that I made afterwards, unless I choose against it. This has two limits. Where the run hadn't yet changed a side, going back to the agreed version is no change, so the other side's own change is still carried over. And if I delete what the run had just copied or made, it can be copied back.
8. Wherever a run stops, and whatever fails, even between a side and the record, syncing again never deletes or overwrites any part of what I chose to keep, with my choices or without. It may ask me again. Once that choice itself has changed either side, this holds whatever the next run's patterns are. Until then, it needs the same patterns.
9. An ignored item is never listed, copied or deleted, and ignoring it never makes it look deleted. No action or conflict is at or inside its path. Since it may be the only copy, a folder that holds it is kept whole as a conflict, and a choice that would delete that folder is refused. The order of the patterns, and any repeats, make no difference.
10. A run of the Rust tool that's refused for its deletions changes neither side, nor the record.
11. The Rust tool never says that it couldn't do what it did to a side.
12. Two runs of the Rust tool never change the same record at once.
13. An overwrite gives nobody but the person running the tool any access that they lacked.

## Other rules
**Plans**
- In each folder the deletions come first, then the other files, and then each subfolder, all in byte order of name.
- Conflicts are in order of path, with at most one for each. Choices are planned in that order too.
- The same change on both sides is no conflict, and only updates the record.
- A file may replace a folder, or the reverse, if the other side is as agreed. If both sides changed, it's a conflict.
- If anything in a deleted folder is changed or new, even an empty folder, none of it is deleted. A deletion inside it doesn't keep it.
- A folder that the record can't list is left alone too, unless neither side has a folder there any more.
- An unreadable item is a conflict in every plan that lists its folder, even if both sides have it.
- A listing counts as failed if it repeats a name, or has one that's empty, is `.` or `..`, or holds `/` or NUL, even if that name is ignored.
- A kept folder's explanation gives its first five obstacles, and then `; and N more`. The library returns them all.
- Explanations write a control character in a name as `\u{a}`.

**Spellings**
- Names clash by Unicode's canonical caseless match, so `ß` clashes with `SS`, and `é` with `e` and a combining accent.
- The Turkish dotless `ı` doesn't clash with `I` or `i`, so `ışık` is copied beside `IŞIK`. On a disk that joins them, only the tool's check that nothing is in the way stops the copy.
- A new `a` beside `A` is always a conflict, even if both disks tell them apart. Once a person has put both names on both sides, they sync as usual.
- A rename that changes only letter case is no clash, if the other side left the old name alone: the old name is deleted, and then the new one is made.

**Choices**
- A code depends on just the path and all that each side has there, apart from what's ignored. So it goes stale if other patterns ignore more or less of that.
- A choice's clashes and free names are judged as if the ordinary actions and the earlier choices were done. A refused choice takes no name. An unreadable item counts as a spelling.
- A name that a side already has isn't new to it. So if both sides have `a`, a choice at `a` isn't refused for an `A` beside it, even one that deletes or renames `a` before it copies the other.
- ` (conflict)` goes before the last dot if the item that's renamed is a file and that dot doesn't begin its name, and else at the end. If any spelling of that name is taken, it's ` (conflict 2)`, and so on.
- If the other side has nothing, keeping both is a plain `left` or `right`.
- In a file of choices, blank lines, lines that begin with `?`, spaces around words and text after a code are passed over. A code has to be letters and digits. An unknown choice, a missing code or a code that comes twice is an error, and nothing is done.

**Ignored items**
- One keeps its folder even if it's as agreed. The explanation never names or counts such items, and only says that there's one if nothing else keeps the folder.
- The explanation of a clash with one names it. One that only the record has isn't a spelling, except that a rename avoids its name.
- The record drops one along with a folder above it: if neither side has the item any more, or if a choice restores or renames that folder. After such a choice, a run without the pattern copies the item as new. A folder that's renamed takes its ignored items with it.

**The Rust tool**
- A choice that does nothing prints `stale: CODE` or `refused: CODE REASON`, between the actions and the conflicts.
- `--allow-deletes` takes digits alone, of any size. The limit counts every file that the plan deletes, even one that I renamed or replaced by a folder, but a choice's rename deletes none. A refused run prints nothing but its error.
- The word after `--ignore` is always the pattern, even `--apply`, and it's a bad one if it isn't UTF-8.
- Of several mistakes, only the first in this order is reported: usage, a pattern, a folder, the lock, the file of choices.
- A run without `--apply` takes no lock, so it may print a plan that's out of date, if another run is changing the folders.
- An action that changed its side but wasn't recorded counts as failed: it's told only as an error, and what relies on it waits.
- An item that's in doubt has an empty `.dirsync-doubt-` file beside it in the record. A conflict there is worded as if both sides had changed. A mark beside nothing has no effect.
- If someone else owned an overwritten file, its group and the others get no more than that owner had. If the source leaves a file with a list no group permissions, the others get no more than everyone that the list names had.
- An overwrite fails if the file's permissions change while it's being copied.
