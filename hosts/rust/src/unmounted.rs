//! A disk that isn't mounted leaves a folder with nothing to sync, which would look like a deletion of everything.

use crate::{ignoring::Ignoring, record::Record};
use stet_foldersync::{stet::BoxError, Listing};

/// `top` is the listing of a side's top folder.
pub fn looks_unmounted(top: &Listing, record: &Record, ignoring: &Ignoring) -> Result<bool, BoxError> {
    if is_empty(top) {
        // A bare mount point is suspect if the record has anything at all, even something that's now ignored.
        Ok(!is_empty(&record.list(&[])))
    } else {
        // One can gather ignored items, such as `.DS_Store`. But so can a side that has had nothing else yet.
        Ok(ignoring.covers(top)? && !ignoring.covers(&record.list(&[]))?)
    }
}

pub fn advice(has_patterns: bool) -> &'static str {
    if has_patterns {
        "it's empty but for anything that's ignored, so its disk may not be mounted; \
         if you emptied it, put in a file that isn't ignored"
    } else {
        "it's empty, so its disk may not be mounted; if you emptied it, put any file in it"
    }
}

fn is_empty(listing: &Listing) -> bool {
    matches!(listing, Listing::Entries(entries) if entries.is_empty())
}
