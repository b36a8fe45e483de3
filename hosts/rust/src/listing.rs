//! Turns what's in a real folder into a listing for the library.

use std::{collections::BTreeSet, fs::DirEntry, io};
use stet_foldersync::{Entry, Item, Listing};

/// An error at any point fails the whole listing, since a missing name means "deleted".
pub fn read(
    opened: io::Result<impl Iterator<Item = io::Result<DirEntry>>>,
    describe: impl FnOnce(Vec<DirEntry>) -> Vec<Entry>,
) -> Listing {
    match opened.and_then(Iterator::collect) {
        Ok(found) => Listing::Entries(describe(found)),
        Err(error) => Listing::Failed(error.to_string()),
    }
}

/// What can't be examined, or has a name that isn't UTF-8, is given as unreadable.
pub fn entries(mut found: Vec<DirEntry>, examine: impl Fn(&DirEntry) -> io::Result<Item>) -> Vec<Entry> {
    // Several names can turn into the same text if any isn't UTF-8. One entry stands for them all,
    // since a name that came twice would fail the listing.
    let name_of = |entry: &DirEntry| entry.file_name().to_string_lossy().into_owned();
    let garbled = BTreeSet::from_iter(found.iter().filter(|entry| entry.file_name().to_str().is_none()).map(name_of));
    found.retain(|entry| !garbled.contains(&name_of(entry)));

    let items = found.iter().map(|entry| (name_of(entry), examine(entry)));
    let refused = garbled.into_iter().map(|name| (name, Err(io::Error::other("its name isn't UTF-8"))));
    let unreadable = |error: io::Error| Item::Unreadable(error.to_string());
    items.chain(refused).map(|(name, item)| Entry { name, item: item.unwrap_or_else(unreadable) }).collect()
}

#[test]
fn an_error_partway_through_a_folder_fails_its_listing() {
    let found = || std::fs::read_dir(concat!(env!("CARGO_MANIFEST_DIR"), "/src")).unwrap();
    for good in 0..=found().count() {
        let broken = found().take(good).chain([Err(io::Error::other("bad sector"))]).chain(found().skip(good));
        assert_eq!(read(Ok(broken), |_| vec![]), Listing::Failed("bad sector".into()));
    }
}
