// Puts actions, conflicts and choices that do nothing into words for a person.

part of plans

pub Action is Shown {
  fn text(self) -> Text {
    path = quoted(@path)
    match @step {
      :copy_file(to, _, none) => "copy {path} to the {to}"
      :copy_file(to, _, some(_)) => "overwrite {path} on the {to}"
      :make_folder(on) | :restore_folder(on) => "make the folder {path} on the {on}"
      :delete_file(on, _) => "delete {path} on the {on}"
      :delete_folder(on) => "delete the folder {path} on the {on}"
      :record_file(_) | :record_folder => "record that both sides have {path}"
      :forget => "record that both sides deleted {path}"
      :rename(on, to, _) => "rename {path} to {quoted(to)} on the {on}"
    }
  }
}

pub Conflict is Shown {
  fn text(self) -> Text {
    path = quoted(@path)
    match @reason {
      :different_files => "{path} is new or changed on both sides, and they differ"
      :deleted_and_changed(side) =>
        "{path} was deleted on the {side}, but changed on the {side.other()}"
      :file_and_folder(side) => "{path} is a file on the {side}, but a folder on the {side.other()}"
      :folder_kept(side, is_replaced, obstacles) => {
        fate = if is_replaced { "replaced by a file" } else { "deleted" }
        reasons = explain_obstacles(obstacles)
        "the folder {path} was {fate} on the {side}, but is kept on the {side.other()}: {reasons}"
      }
      :case_clash(side, rival) =>
        "{path} is new on the {side}, but some disks can't tell its name from {quoted([rival])}"
      :unlisted(faults) => explain_unlisted(@path, faults)
      :unreadable(faults) => "{path} can't be synced {explain_faults(faults)}"
    }
  }
}

pub Ignored is Shown {
  fn text(self) -> Text {
    match self {
      :stale(code) => "stale: {printable(code)}"
      :refused(code, clash) =>
        "refused: {code} {quoted(clash.path)} would be new on the {clash.on}, "
          + "but some disks can't tell its name from {quoted([clash.rival])}"
      :blocked(code, :holds_ignored(folder, on)) =>
        "refused: {code} the folder {quoted(folder)} can't be deleted on the {on}, "
          + "since it holds something that's ignored"
      :blocked(code, :ignored_name(path)) =>
        "refused: {code} the new name {quoted(path)} would be ignored"
    }
  }
}

const most_obstacles_shown = 5

// What's ignored is only mentioned if there's no other reason to give.
fn explain_obstacles(obstacles: [Obstacle]) -> Text {
  count = obstacles.count(obstacle => obstacle is not :ignored(_))
  if count == 0 { return "it holds something that's ignored" }

  var parts = List<Text>()
  for obstacle in obstacles {
    if parts.size == most_obstacles_shown { break }
    if explain_obstacle(obstacle) is some(part) { parts.push(part) }
  }

  if count > parts.size { parts.push("and {count - parts.size} more") }
  parts.join("; ")
}

fn explain_obstacle(obstacle: Obstacle) -> Text? {
  match obstacle {
    :changed(path) => "{quoted(path)} is new, changed or unreadable"
    :unlisted(path, faults) => explain_unlisted(path, faults)
    :ignored(_) => none
  }
}

fn explain_unlisted(path: [Text], faults: Faults) -> Text {
  "{quoted(path)} couldn't be listed {explain_faults(faults)}"
}

fn explain_faults(faults: Faults) -> Text {
  var parts = List<Text>()
  if faults.left is some(why) { parts.push("on the left ({printable(why)})") }
  if faults.right is some(why) { parts.push("on the right ({printable(why)})") }
  if faults.agreed is some(why) { parts.push("in the record ({printable(why)})") }
  parts.join(" or ")
}

fn quoted(path: [Text]) -> Text {
  if path.is_empty() { "the root" } else { "\"{printable(path.join("/"))}\"" }
}

// A file's name could otherwise forge a line of the report, or take over the terminal.
pub fn printable(text: Str) -> Text {
  var safe = ""
  for char in text.chars {
    if char.is_unsafe_to_print() {
      safe.add("\\u\{{Int(char).hex(1)}}")
    } else {
      safe.push_char(char)
    }
  }

  safe
}
