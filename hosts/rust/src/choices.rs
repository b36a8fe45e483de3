//! Reads the file that `--ask` printed, once a person has put choices in it.

use std::{collections::HashSet, fs, path::Path};
use stet_foldersync::{Choice, Keep};

pub fn read(file: &Path) -> Result<Vec<Choice>, String> {
    let bytes = fs::read(file).map_err(|error| format!("{}: {error}", file.display()))?;

    // An editor may have saved the explanations in another encoding, or begun with a byte order mark.
    let text = String::from_utf8_lossy(&bytes);
    let (mut choices, mut codes) = (vec![], HashSet::new());
    for (at, line) in text.trim_start_matches('\u{feff}').lines().enumerate() {
        let error = |problem: &str| format!("{}: line {}: {problem}", file.display(), at + 1);
        let Some(choice) = parse(line).map_err(|problem| error(&problem))? else { continue };
        if !codes.insert(choice.code.clone()) {
            return Err(error("an earlier line has a choice for this code"));
        }
        choices.push(choice);
    }
    Ok(choices)
}

fn parse(line: &str) -> Result<Option<Choice>, String> {
    let mut words = line.split_whitespace();
    let keep = match words.next().filter(|word| !word.starts_with('?')) {
        None => return Ok(None),
        Some("left") => Keep::Left,
        Some("right") => Keep::Right,
        Some("both-left") => Keep::BothLeft,
        Some("both-right") => Keep::BothRight,
        Some(word) => return Err(format!("{word:?} isn't left, right, both-left, both-right or ?")),
    };
    let code = words.next().filter(|word| word.bytes().all(|byte| byte.is_ascii_alphanumeric()));
    Ok(Some(Choice { code: code.ok_or("the choice has no code after it")?.into(), keep }))
}
