# foldersync

Plans a two-way folder sync for a tool written in Rust. The tool lists one folder at a time, from the left side, the right side or its record of their last agreement. The library compares the three, and returns ordered actions and explained conflicts. It also plans how to settle a conflict, once a person has chosen. It never touches a disk.

## Try it
Build the crate, and run the small tool in hosts/rust on two folders:

```sh
stet release --lib rust foldersync.stet -o dist/rust
mkdir -p tmp/demo/left/docs tmp/demo/right tmp/demo/record
echo plan > tmp/demo/left/docs/plan.txt
echo mine > tmp/demo/left/README
echo yours > tmp/demo/right/readme
cargo run --quiet --manifest-path hosts/rust/Cargo.toml -- tmp/demo/left tmp/demo/right tmp/demo/record --apply
```
```text
make the folder "docs" on the right
copy "docs/plan.txt" to the right
conflict: "README" is new on the left, but some disks can't tell its name from "readme"
conflict: "readme" is new on the right, but some disks can't tell its name from "README"
```

Without `--apply` it only prints the plan. It exits with 1 if there are conflicts, and with 2 on an error. If an action fails, it reports that and goes on. It prints each action that has to wait after `waiting: `, and then the conflicts, and exits with 2. Output that can't be written ends the run.

While one `--apply` is going, another with the same record does nothing, says that a sync is `already running`, and exits with 2. The lock ends with the run, even if that's killed. Runs without `--apply`, and runs with other records, are neither refused nor hold anything up.

**After a stop or a failure,** whatever you put back or save is safe from the next sync. An error that begins `couldn't` means that the side is as it was. One that begins `did` means that the side changed but the record may not have, and `tried to` that the tool can't tell. While the record can't be changed, nothing that's in it is deleted or overwritten. The limits are:

- **Where the tool can't tell how far an action got, it keeps the file.** So that path can be a conflict, even if you've changed nothing since, and so can a deleted folder that it's in. Settle it like any other. If both sides are the same there, it clears up by itself.
- For the same reason, if you delete what the run had just copied or made, it can be copied back.
- Where the run hadn't yet changed a side, going back to the agreed version is no change, just as if there had been no run. If the other side has a change of its own there, that's still carried over.

If the plan deletes more than 25 files on a side, `--apply` does nothing at all, and its error gives the side and the count. A wrong folder or an unmounted disk looks just like that. If you meant it, `--apply --allow-deletes N` puts N in place of 25. Each side is counted by itself, and folders and overwritten files don't count. **A smaller mistake still goes through.**

**Settling conflicts.** `--ask` changes nothing, and prints `? CODE EXPLANATION` for each conflict that a choice can settle. Save that, put a choice in place of any `?`, and run with `--choices FILE`, before any `--apply`:

```sh
dirsync left right record --ask > choices.txt
dirsync left right record --choices choices.txt --apply
```

| Choice | What happens at the conflict's path |
|-|-|
| `left`, `right` | The other side becomes exactly like this one, even if this one has nothing. |
| `both-left`, `both-right` | The other side's item is renamed, as to `notes (conflict).txt`, and each side gets both items. If the other side has nothing, it's a plain `left` or `right`. |

The mark goes before a file's last dot, unless that begins the name, and else at the end. If any spelling of that name is taken, it's ` (conflict 2)`, and so on.

Blank lines, `?` lines and text after a code are ignored. An unknown choice, a missing code or a code that's chosen twice is an error, and nothing is done. A choice does nothing, and prints `stale: CODE`, if either side has changed there since you asked. It prints `refused: CODE REASON` if it would give a side a new name beside another spelling. The exit code goes by the conflicts that remain. Files that choices delete count toward the limit, and a rename deletes none.

**Ignoring names.** Give `--ignore PATTERN` any number of times, straight after the three folders:

```sh
dirsync left right record --ignore .DS_Store --ignore '*.o' --ignore node_modules --apply
```

A pattern is matched against an item's whole name, at any depth. `*` stands for any run of characters, even none, and every other character for exactly itself, so letter case counts. A file, folder or link that matches is left alone in silence, with all that's inside it. It stays in the record, and patterns aren't remembered, so a run without the pattern syncs it as usual. A pattern that's empty or holds `/` is an error, and nothing is done. Use the same patterns for `--choices` as for `--ask`. If that run is stopped, keep to them, since a choice that hasn't changed a side yet isn't remembered.

An ignored item can still hold up another:

- **It's never deleted, since it may be the only copy, so it keeps its folder.** If the other side deleted or replaced that folder, it's a conflict, and a choice that would delete it is refused. Delete the item yourself, or settle the folder in a run without the pattern.
- It counts as a spelling, so a new `a.TMP` isn't copied while a side has an ignored `a.tmp`.
- Keeping both is refused if the ` (conflict)` name would be ignored.

It's a demo for Unix, with these limits:

- It reads each file whole on every run, even an ignored one, though none in an ignored folder. It's slow on trees that are hundreds of folders deep.
- The sides' disks need hard links, which FAT and exFAT lack. The record's disk has to hold every name that the sides do.
- It checks a file just before replacing or deleting it, but doesn't lock the file, so a write in that instant can be lost. A choice's code is checked when the plan is made, and not again for each action.
- It locks the record's folder with `flock`, and `--apply` is an error on a disk that can't do that. On a network disk the lock may only hold among one machine's runs.
- The record's folder has to start empty. The tool puts `.dirsync-record` in it, and refuses any other folder in that place. If a record of yours lacks that file, make an empty one. Keep a record for each pair of folders, since with another pair it would cause deletions.
- **Keep the record's folder private,** as with `mkdir -m 700`. It shows the name of all that's synced, and each file's fingerprint, with which someone can test guesses at its contents.
- A side that's empty, when the record isn't, is taken for a disk that isn't mounted, and nothing is done, whatever `--allow-deletes` says. So is a side whose top folder holds only ignored items, if the record's has anything that isn't ignored. If you did empty it, put in a file that isn't ignored. An unmounted disk inside a side isn't noticed, so its files count as deleted.
- If a file is replacing a folder, or the reverse, and the old item is deleted but the record can't then be changed, the next run reports a conflict there. Take that name out of the record.
- Names that begin with `.dirsync-` are reported, and never synced. A run that's killed can leave half a copy under such a name, which you can delete.
- It renames a file by making a hard link and removing the old name, and a folder by first making an empty one. A run that's killed in between leaves that extra item, which is then synced. The rename fails if the system won't let you link the file, as with another user's, or if the new name is too long.
- A copy belongs to whoever runs the tool. It has its source's permissions, without setuid or setgid. A change of permissions alone isn't synced.
- **An overwrite gives nobody else any new access.** The file keeps its group, and its access list or its lack of one, and its permissions are narrowed to the source's. If the system won't allow that, only its owner gets access, and nothing is reported. Only Linux's POSIX lists are kept, so on other systems a list can be lost.
- **A new copy gets neither its source's group nor its list.** Like any new file, it gets your own group, or its folder's if that's setgid, and its folder's default list, if there is one. Its source's group permissions then apply to those, and for a source with a list that means the list's mask. So it can be open to people whom the source keeps out.

## Call it
Add `stet_foldersync = { path = "dist/rust" }` to your dependencies, and implement `Trees`:

```rust
use stet_foldersync::{file_fingerprint, plan, stet::BoxError, Entry, Item, Listing, Tree, Trees};

struct Example;

impl Trees for Example {
    fn list(&mut self, tree: Tree, folder: Vec<String>) -> Result<Listing, BoxError> {
        if !folder.is_empty() {
            return Ok(Listing::Failed("permission denied".into()));
        }
        let contents = if tree == Tree::Left { "edited" } else { "agreed" };
        Ok(Listing::Entries(vec![
            Entry { name: "notes.txt".into(), item: Item::File(file_fingerprint(contents.as_bytes())?) },
            Entry { name: "private".into(), item: Item::Folder(None) },
        ]))
    }
}

fn main() -> Result<(), BoxError> {
    let plan = plan(&mut Example)?;
    assert_eq!(plan.actions[0].to_string(), r#"overwrite "notes.txt" on the right"#);
    assert_eq!(plan.conflicts[0].path, ["private"]);
    Ok(())
}
```

**Listing**
- A name that you leave out counts as deleted. So return `Listing::Failed` if you can't list all of a folder, or if its disk isn't mounted. Give `Item::Unreadable` for a single entry that you can't read or don't sync. Returning `Err` ends the call with no plan.
- A file's fingerprint is any bytes that are equal only for equal contents, in all three trees.
- A folder whose fingerprint is the same in all three trees is skipped. Make it with `folder_fingerprint`, or give `None` to have the folder listed. If you store these, drop or remake them for every folder above an action's path, in the record as well as on the side.
- Give a name that your system can't use safely, such as `a\b` or `C:` on Windows, as `Item::Unreadable`, from whichever side it comes. Do the same with a name that isn't UTF-8, and if several turn into the same text, give just one entry for them.

**Doing the actions**
- Do them in order. If one fails, go on as shown below, or just stop. Either is safe, and you can plan again from there.
- Each `Step` says what it expects to find. Check that just before you act, since a side can change after it was listed, and never delete a folder recursively.
- **Before you change a side, put what's recorded at that path in doubt, durably,** or the file that's recorded above it, if there is one. Until a step records that item anew, list it as an `Item::File` with a fingerprint that no file has, such as an empty one, even if it's a folder. Otherwise a stop or a failure leaves the old item recorded, and **if a person puts that item back, the next plan deletes or overwrites it.** It can also delete a folder that they chose to keep. If you can't put it in doubt, don't do the step. If the step fails, take your doubt back only if you can see that the side is as it was. hosts/rust/src/doubt.rs shows one way.
- Each `Step` also says how the record changes. First make what both sides have at that path durable, even if you didn't write it, or after a power cut a lost copy would look like a deletion. Then make the record durable too.
- `Step::RestoreFolder` is the exception: forget the folder durably **before** you make it, or a stop in between would look like a deletion of its files.

**Going on after a failure.** Make a `Backlog` for each plan, and ask it about every action in turn. An action waits if an earlier one that failed or waited has the same path, or a path above or inside its own. Spellings that clash count as one name, at every level, and a rename is at both of its paths. With your own `perform`:

```rust
let mut backlog = stet_foldersync::Backlog::new()?;
for action in &plan.actions {
    if !backlog.admit(action)? {
        println!("waiting: {action}");
    } else if let Err(error) = perform(action) {
        backlog.note_failure(action)?;
        eprintln!("couldn't {action}: {error}");
    }
}
```

Call `note_failure` for any action that you didn't finish, even one that you chose to skip.

**Conflicts.** Nothing at or inside a conflict's path is touched. A person settles one by a choice, by making the two sides the same, or by renaming one of the items. To keep something that the other side deleted, take it out of the record, and it's copied back as new. An item that's unreadable in the record has to be mended or taken out there.

**Choices.** `ask` returns the conflicts. Four kinds get a code: different files, deleted and changed, file and folder, and a kept folder. There's none if anything at or inside the path is unreadable or can't be listed, in any tree. A code depends on just the path and all that each side has there. What's ignored counts for neither. With your own `ask_the_person`, which returns an `Option<Keep>`:

```rust
let mut choices = vec![];
for question in stet_foldersync::ask(&mut trees)? {
    let Some(code) = question.code else { continue };
    choices.extend(ask_the_person(&question.conflict).map(|keep| Choice { code, keep }));
}
let Settlement { plan, ignored } = stet_foldersync::plan_with_choices(&choices, &mut trees)?;
```

The plan has the ordinary actions, and then each choice's, in order of path. It leaves out the conflicts that it settles. `ignored` has the stale and the refused choices, and a code that comes twice is an error. Only choices give `Step::Rename` and `Step::RestoreFolder`. Both calls list all that's inside such conflicts, and keep every listing in memory until they return.

**Patterns.** Each of the three calls has a form that takes `Patterns`, with the rules under "Ignoring names" above. `Patterns::new` fails with `BadPattern` if one is empty or holds `/`.

```rust
let patterns = stet_foldersync::Patterns::new(&[".DS_Store".into(), "*.o".into()])?;
let plan = stet_foldersync::plan_ignoring(&patterns, &mut trees)?;
let questions = stet_foldersync::ask_ignoring(&patterns, &mut trees)?;
let settlement = stet_foldersync::plan_with_choices_ignoring(&choices, &patterns, &mut trees)?;
```

Keep the ignored names in your listings, since the library has to know what's in the way. If you take an empty side for an unmounted disk, don't count the names for which `patterns.matches(name)` is true. Only patterns give `Obstacle::Ignored`, for an item that keeps its folder, and `Ignored::Blocked`, for a choice that would delete an ignored item or rename something to an ignored name.

## What's proved
These are proved of `plan` and `plan_ignoring`, which take no choices, provided that each listing which succeeds is true. They hold whatever is in a folder that was skipped or couldn't be listed.

- **A failed listing is never taken for an empty folder.** No action is at or inside a folder that any tree can't list, except that the record may drop one which neither side has any more. If a side has a folder that can't be listed, or an unreadable item, a conflict covers it, unless it was skipped or ignored. A list of entries counts as failed if, and only if, it has a bad or repeated name.
- **No change is lost.** A file is only deleted or overwritten if it has the fingerprint that the record has. A folder is only deleted if nothing in it is new, changed or unreadable, at any depth. What a side deleted isn't copied back to it. That holds whichever action the tool stops after.
- **What's in doubt is kept.** If the record has a file that neither side has at that path, nothing at or inside the path is deleted or overwritten. That the Rust tool puts the record in doubt in time is only tested.
- **No action is needless.** Something is only deleted if the other side has deleted or replaced it, and only copied if it's new or changed there. The record is only told what both sides have and it lacks. No action comes twice.
- **Swapping the sides gives exactly the mirrored plan,** with the same order and the mirrored reasons.
- **A side is never given a new name while it has another spelling of it** in that folder.
- **The actions work in order.** Each finds what its `Step` expects, so a folder is made before it's filled, and emptied before it's deleted.
- **It's safe to go on after failures.** Whichever actions fail or wait, each that a `Backlog` admits still finds what its `Step` expects, loses no change, and puts no new name beside another spelling. A `Backlog` follows the rule under "Going on after a failure" exactly.
- **No difference is passed over.** Once the actions are done, the three trees agree everywhere but in conflicts, skipped folders and what's ignored.
- **Each conflict has the cause that it gives,** and no action is at or inside its path. They're in order of path, with at most one for each.
- **What's ignored is left alone.** No action or conflict is at or inside its path, and it's never listed. Whichever actions are done, it's neither copied nor deleted, and the record stays as it was there if either side has the item. `plan` ignores nothing. A pattern is refused if, and only if, it's empty or holds `/`.

Just two things are proved of plans with choices:

- A `Backlog` follows the same rule, renames included.
- The actions that keep one side delete or overwrite nothing on that side, and those that keep both delete or overwrite nothing at all. That your choice gets those actions, for the conflict and the side that you meant, is only tested.

The claims are on `plan` and `plan_ignoring` in foldersync.stet, those on patterns are in planner/patterns.stet, the mirror and the one on doubt are in proved.stet, those on `Backlog` are in planner/backlog.stet, and the one on a choice is in planner/settle.stet. Their words are defined in planner/safety.stet and planner/promises.stet. Most are proved in two steps: the planner gives just the plan that planner/reference.stet describes, and that plan keeps each promise.

**Where the proofs stop**
- They believe fingerprints. A wrong one on a file can cost that file, and a stale one on a folder can hide a change, which a later plan may then undo.
- They assume that all three trees hold still while they're listed. **So never let two syncs of the same folders overlap,** or one can take the other's new file for a deleted one, and delete it. Hold a lock from before you plan until the last action is recorded, as the Rust tool does for runs that share a record.
- They assume that the tool does just what each `Step` says, either in full or not at all. A failure or a stop partway through an action, as between a side and the record, is only tested.
- Which names are spellings of one another, and which names your patterns match, is only tested. That includes an empty list of patterns matching nothing.
- They're about calls that return. It isn't proved that a call ends, or how much time or memory it takes. No index in the library's own code can be out of range, but asking and choosing have a few internal checks that would panic. That those always pass is only tested.

## What's only tested
The tests run on generated histories and on every combination of some small trees. They try the rules above again, and compare the plans with a plain model.

- Which names clash, by letter case or by how an accent is encoded.
- Which names a pattern matches, and that the patterns' order and repeats make no difference.
- Planning again after a stop, or after any failures, ends as the whole plan would have. The one exception is a stop halfway through replacing a file with a folder, or the reverse, beside another spelling of its name. That leaves a case clash, and loses nothing. The Rust tool has three more in its limits above: an action whose end it can't tell, a replacement that it can't record, and a side that's left empty.
- Unchanged branches are skipped without changing the plan, and no folder is listed twice.
- The proofs' conditions are met by the generated trees, so the proofs aren't about nothing.
- The wording, the fingerprints and the Rust tool. Its listings are made to fail in each tree, by a path that's too long and by a folder that vanishes. An error partway through a folder is faked.
- The Rust tool's care for files: wrong folders, the limit on deletions, a side that's swapped for an empty one or one with only ignored items, links and saves during a run, a kill or a failed write partway through a copy, permissions, and the order of its flushes.
- That the Rust tool loses no change that's made after a stop or a failure, and that its errors are true. For each step that changes a side, it's killed and failed at each call that writes, and other trees are then put on each side.
- That two runs of the Rust tool never change a record at once. One is paused at each listing and each write while others start.
- That an overwrite lets nobody in, for mixes of owners, groups, modes and lists, and with each call that sets them refused. The tests work out each person's access from what's on the disk, and never act as another user. Other owners and groups are only tried if they run as root.
- That the Rust tool goes on as its `Backlog` says. Each kind of step is made to fail, by errors put into its system calls, and most kinds also between the side and the record.

**For plans with choices,** the rules under "What's proved" are only tested, but for the two things that are named there. These are tested against a plain model too:

- Which conflicts get a code, and that a change on either side there changes it. The format of a code is pinned.
- The ordinary actions come first, unchanged. The actions work in order, and the three trees then agree at each settled conflict.
- A change is only deleted or overwritten if it was chosen against, with a code that's still right. Keeping both loses nothing.
- Wherever a run stops, and whichever actions fail, even between a side and the record, the next sync leaves all that was chosen, with the choices or without. Once a choice has changed either side, that holds for it whatever the next sync's patterns are. It may ask again.
- Swapping the sides, and choosing the same items, gives the mirrored actions and conflicts.
- Which choices are stale or refused, the new names, and that no side is given a new name beside another spelling.
- Asking and choosing list no ignored folder. A choice copies or deletes no ignored item, and doesn't make one look deleted.
- The Rust tool's file of choices, that its renames overwrite nothing, and the order of its flushes for a restored folder and a renamed file.

Nothing tests the Rust tool under a real power cut or unmount, a permission that's really refused or a disk that ignores letter case.

The Rust tests also plan a million files, which takes about 3 seconds and 1 GB if all are new and in one folder, and a tree 2,048 folders deep. Twenty patterns add about 3 seconds to the million. They put 100,000 failing actions through a `Backlog`, in about a second. Asking about 100,000 conflicts and planning their choices takes about 2 seconds. There's no limit on depth, so don't follow links that could loop.
