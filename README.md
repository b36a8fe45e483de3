# foldersync

This library plans a two-way folder sync for a tool written in Rust. Your tool lists one folder at a time, from the left side, the right side or its record of their last agreement. The library compares the three, and returns ordered actions and explained conflicts. It never touches a disk. A small tool, `dirsync`, shows it at work on real folders.

## Plan a sync
Build the crate from this folder:

```sh
stet release --lib rust foldersync.stet -o dist/rust
```

Add `stet_foldersync = { path = "dist/rust" }` to your dependencies, with the path as your crate sees it. Then implement `Trees`, and call `plan`. This program prints `overwrite "notes.txt" on the right`:

```rust
use stet_foldersync::{file_fingerprint, plan, stet::BoxError, Action, Backlog, Entry, Item, Listing, Tree, Trees};

struct Example;

impl Trees for Example {
    fn list(&mut self, tree: Tree, _folder: Vec<String>) -> Result<Listing, BoxError> {
        let contents = if tree == Tree::Left { "edited" } else { "agreed" };
        let item = Item::File(file_fingerprint(contents.as_bytes())?);
        Ok(Listing::Entries(vec![Entry { name: "notes.txt".into(), item }]))
    }
}

// A real tool changes a side and the record here, as "What your tool must do" says.
fn perform(action: &Action) -> std::io::Result<()> {
    println!("{action}");
    Ok(())
}

fn main() -> Result<(), BoxError> {
    let plan = plan(&mut Example)?;
    let mut backlog = Backlog::new()?;
    for action in &plan.actions {
        if !backlog.admit(action)? {
            println!("waiting: {action}");
        } else if let Err(error) = perform(action) {
            backlog.note_failure(action)?;
            eprintln!("{action}: {error}");
        }
    }
    plan.conflicts.iter().for_each(|conflict| println!("conflict: {conflict}"));
    Ok(())
}
```

**Conflicts.** Nothing at or inside a conflict's path is touched. A person settles one by making the sides the same, by renaming an item, or by a choice. An item that's taken out of the record is copied back as new, and one that's unreadable there has to be mended or taken out.

**Choices.** `ask` returns the conflicts. Those about different files, a deletion and a change, a file and a folder, or a kept folder come with a code, unless something there can't be read or listed. Give `plan_with_choices` a `Choice` of `Keep` for any of the codes, each at most once. It returns the ordinary actions followed by the choices' own, and its `ignored` has the choices that do nothing. A choice is stale if either side has changed there since you asked, and is refused if it would put a new name beside another spelling.

**Patterns.** `plan_ignoring`, `ask_ignoring` and `plan_with_choices_ignoring` also take `Patterns`. A pattern matches an item's whole name at any depth, letter case counts, and `*` stands for any run of characters. It can't be empty or hold `/`. What matches is left alone with all that's inside it. It stays in the record unless a folder above it is dropped from there, as NOTES.md explains, and a run without the pattern syncs it. An ignored item can hold up others:

- It's never deleted, so a folder that holds it becomes a conflict if the other side deletes or replaces that, and a choice to delete it is refused. Delete the item yourself, or settle the folder without the pattern.
- It counts as a spelling, so a new `a.TMP` isn't copied beside an ignored `a.tmp`.
- Keeping both items is refused if the first free new name would be ignored.

## What your tool must do
**Never let two syncs of the same folders overlap,** or one can delete the other's new file. Hold a lock from before you plan until the last action is recorded.

When it lists:
- A name that you leave out counts as deleted, and an empty root is believed. So keep the ignored names in, and return `Listing::Failed` if you can't list all of a folder or its disk isn't mounted. If you take an empty side for an unmounted disk, don't count names that `patterns.matches`. Returning `Err` gives no plan.
- Give `Item::Unreadable` for an entry that you can't read or don't sync. That includes a name that's unsafe on your system, such as `a\b` or `C:` on Windows, from either side, and one that isn't UTF-8. If several turn into the same text, give one entry.
- A file's fingerprint must be equal only for equal contents, in all three trees. A wrong one can cost the file.
- A folder is skipped if its fingerprint is the same in all three trees. Make it with `folder_fingerprint`, or give `None`. If you store these, drop or remake them above each action's path, on the side and in the record. A stale one can hide a change, which a later plan may undo.
- There's no limit on depth, so don't follow links that could loop.

When it acts:
1. Do the actions in order. After a failure, either stop or go on with a new `Backlog` for each plan, as above. Ask it about every action, and call `note_failure` for any that you didn't finish, even one that you skipped. An action waits if one that failed or waited, on any side, is at, above or inside its path, in any spelling. A rename is at both of its paths.
2. **Before you change a side, put what's recorded at that path in doubt, durably,** or else any file that's recorded above it. Until a step records that item anew, list it as an `Item::File` with a fingerprint that no file has, even if it's a folder. Otherwise, after a stop, the next plan can destroy an item that a person put back or chose to keep. If you can't do this, don't do the step. If the step fails, end your doubt only if you can see that the side is as it was. hosts/rust/src/record.rs shows one way.
3. Just before you act, check that the side is as the `Step` expects. Never delete a folder recursively, or let a rename overwrite anything.
4. Make what both sides have at that path durable, even if you didn't write it, or a power cut could look like a deletion. Only then change the record as the `Step` says, durably. `Step::RestoreFolder` is the exception: forget the folder durably **before** you make it, or a stop would look like a deletion of its files.

Choose with the same patterns that you asked with. If that run stops, keep to them, since a choice isn't remembered until it has changed a side.

## Try the tool
Once the crate is built, this builds `dirsync` and syncs two folders:

```sh
cargo build --quiet --release --manifest-path hosts/rust/Cargo.toml
PATH="$PWD/hosts/rust/target/release:$PATH"
mkdir -p tmp/demo/left/docs tmp/demo/right
cd tmp/demo
mkdir -m 700 record
echo plan > left/docs/plan.txt
echo junk > left/main.o
echo mine > left/notes.txt
echo yours > right/notes.txt
dirsync left right record --ignore '*.o' --apply
```
```text
make the folder "docs" on the right
copy "docs/plan.txt" to the right
conflict: "notes.txt" is new or changed on both sides, and they differ
```

Without `--apply` it only prints the plan. Any `--ignore` options come straight after the folders. It exits with 1 if conflicts remain, and with 2 on an error. It goes on after an action fails, but not if its output can't be written. An error that begins `couldn't` means that the side is as it was, `did` that the side changed but the record may not have, and `tried to` that the tool can't tell.

`--ask` changes nothing, and prints `? CODE EXPLANATION` for each conflict that has a code. Save that, and put a choice in place of any `?`. With `left` or `right`, the other side becomes exactly like that one, even if that one has nothing. With `both-left` or `both-right`, the other side's item is renamed, and each side gets both:

```sh
dirsync left right record --ignore '*.o' --ask | sed 's/^?/both-left/' > choices.txt
dirsync left right record --ignore '*.o' --choices choices.txt --apply
```
```text
rename "notes.txt" to "notes (conflict).txt" on the right
copy "notes.txt" to the right
copy "notes (conflict).txt" to the left
```

### The tool's limits
It's a demo for Unix. It reads every file whole on each run, even an ignored one, though none in an ignored folder, and it's slow on trees that are hundreds deep.

**Wrong folders and unmounted disks**
- `--apply` does nothing if it would delete more than 25 files on a side, counting those that choices delete. `--apply --allow-deletes N` sets another limit. Folders don't count, and **a smaller mistake still goes through.**
- Overwrites don't count either, so **an older copy of a side, put in its place, undoes any number of edits.**
- A side is taken for an unmounted disk, and nothing is done whatever the limit, if it's empty and the record isn't, or if it holds only ignored items and the record has others. If you or the tool emptied it, put in a file that isn't ignored.
- An unmounted disk inside a side isn't noticed, so its files count as deleted.
- A first sync to a disk that isn't mounted fills its mount point. Once the disk is mounted, those files look deleted.

**The record and the disks**
- **Keep the record private,** as with `mkdir -m 700`. It shows every name, and its fingerprints let someone test guesses at a file's contents.
- Keep a record for each pair of folders, since another pair's would cause deletions. It has to start empty, and the tool puts `.dirsync-record` in it. If yours lacks that file, make an empty one.
- The sides' disks need hard links, which FAT and exFAT lack. The record's disk has to hold every name that they do.
- `--apply` locks the record with `flock`, so a second one says `already running`. It fails on a disk without locks, and on a network disk the lock may only hold on one machine.
- Files aren't locked, so a write just as one is replaced or deleted can be lost. A choice's code is only checked when the plan is made.

**After a stop or a failure,** what you put back or save is safe, with these limits:
- If the tool can't tell how far an action got, it keeps the file. So that path, or a deleted folder above it, can become a conflict, and a fresh copy that you delete can be copied back.
- Where the run hadn't yet changed a side, going back to the agreed version is no change, so the other side's change is still carried over.
- Halfway through replacing a file with a folder, or the reverse, the next run reports a conflict if the deletion wasn't recorded. Take that name out of the record. If it was recorded, another spelling beside it makes a case clash. Nothing is lost.
- A kill can leave half a copy, which you can delete. Its name begins with `.dirsync-`, and such names are never synced.
- A kill during a choice's rename can leave an extra link or empty folder, which is then synced. The rename fails if the file can't be linked, as with another user's, or if the new name is too long.

**Permissions**
- A change of permissions alone isn't synced. A copy belongs to whoever runs the tool, and doesn't get its source's setuid, setgid or sticky bit. A file gets the rest of its source's permissions. A folder gets those that the umask allows, with full access for its owner.
- Renaming is a deletion and a copy, so a renamed folder takes the permissions of the side that renamed it.
- **A new copy can be open to people whom its source keeps out.** It gets the group and default access list that any new file would, and its source's group permissions, or its list's mask, apply to those.
- An overwrite keeps the file's group and access list, and narrows its permissions to the source's. If the system refuses, only the owner gets access, and nothing is reported. Only Linux's POSIX lists are kept, and other extended attributes are dropped.

## What's proved
These are proved of `plan` and `plan_ignoring`, whatever is in a folder that was skipped or couldn't be listed:

- **A failed listing is never taken for an empty folder.** No action is at or inside it, except that the record may drop a folder that neither side has. Unless it's skipped or ignored, whatever can't be listed or read on a side is within a conflict.
- **No change is lost, whichever action you stop after.** A file is only deleted or overwritten if it's as recorded, and a folder only if nothing in it is new, changed or unreadable. What a side deleted isn't copied back, and nothing in doubt is deleted or overwritten.
- **Swapping the sides gives exactly the mirrored plan.**
- **The actions work in order,** and none gives a side a new name beside another spelling of it.
- **It's safe to go on after failures.** A `Backlog` follows its rule exactly, and each action that it admits still finds what it expects, loses no change and adds no clash.
- **No action is needless, and no difference is passed over.** Afterward the three trees agree, but for conflicts, skipped folders and what's ignored.
- **Each conflict has the cause that it gives,** and no action touches it.
- **What's ignored is never listed, copied or deleted,** and it stays in the record if either side has it.

Just two things are proved of plans with choices. A `Backlog` follows the same rule. And the actions that keep a side delete or overwrite nothing on it, or on either side if both are kept.

The proofs assume that listings and fingerprints are true, that the trees hold still while they're listed, and that your tool does each `Step` in full or not at all. They don't say that a call ends, or what it costs. The main claims are in foldersync.stet and proved.stet, and `stet prove --list-claims` lists them all.

## What's only tested
The tests try the rules again on generated histories and on every mix of some small trees, and compare the plans with a plain model. These things are tested and not proved:

- The right names count as spellings of one another or match a pattern, and the fingerprints and the wording are right.
- Unchanged branches are skipped without changing the plan, no folder is listed twice, and the generated trees meet the proofs' conditions.
- Planning again after a stop or a failure ends as the whole plan would have, within the limits above.
- Plans with choices keep the other rules. A code changes if a side does there, your choice gets the right actions, what you chose outlasts a stop, and no internal check panics.
- The Rust tool handles files with care, and puts the record in doubt in time. Nothing about the tool is proved. The tests kill it, fail it and pause it at each call that writes.

Nothing tests a real power cut, a real unmount, a permission that's really refused or a disk that ignores letter case. Access is worked out from what's on the disk, never by acting as another user, and other owners and groups are only tried as root.

A million new files in one folder take about 3 seconds and 1 GB to plan, and twenty patterns add 3 seconds. Asking about 100,000 conflicts and settling them takes about 2 seconds, and those calls keep every listing in memory.
