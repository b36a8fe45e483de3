// Laws that compare two calls. The planner doesn't use this file.

import ./planner/plans { Obstacle, Reason, Step }
import ./planner/rules { Verdict, decide, decide_among }
import ./planner/spelling { Spellings }
import ./planner/trees { Faults, Row }

// Neither side is favored in what's decided about a name.
pub proof fn swapping_sides_mirrors_the_verdict(spellings: Spellings, name: Str, row: Row) {
  claim decide(mirror_row(row)) == mirror_verdict(decide(row))
  claim decide_among(spellings, name, mirror_row(row))
    == mirror_verdict(decide_among(spellings, name, row))
}

fn mirror_row(row: Row) -> Row { Row { ..row, left: row.right, right: row.left } }

fn mirror_verdict(verdict: Verdict) -> Verdict {
  match verdict {
    :leave => :leave
    :perform(step) => :perform(mirror_step(step))
    :enter(opening) => :enter(opening.map(step => mirror_step(step)))
    :remove_folder(side, replacement) => :remove_folder(side.other(), replacement)
    :ask(reason) => :ask(mirror_reason(reason))
  }
}

pub fn mirror_step(step: Step) -> Step {
  match step {
    :copy_file(to, version, replacing) => :copy_file(to.other(), version, replacing)
    :make_folder(on) => :make_folder(on.other())
    :delete_file(on, version) => :delete_file(on.other(), version)
    :delete_folder(on) => :delete_folder(on.other())
    :record_file(_) | :record_folder | :forget => step
  }
}

pub fn mirror_reason(reason: Reason) -> Reason {
  match reason {
    :different_files => reason
    :deleted_and_changed(side) => :deleted_and_changed(side.other())
    :file_and_folder(side) => :file_and_folder(side.other())
    :folder_kept(side, is_replaced, obstacles) =>
      :folder_kept(side.other(), is_replaced, obstacles.map(obstacle => mirror_obstacle(obstacle)))
    :case_clash(side, rival) => :case_clash(side.other(), rival)
    :unlisted(faults) => :unlisted(mirror_faults(faults))
    :unreadable(faults) => :unreadable(mirror_faults(faults))
  }
}

fn mirror_obstacle(obstacle: Obstacle) -> Obstacle {
  match obstacle {
    :changed(_) => obstacle
    :unlisted(path, faults) => :unlisted(path, mirror_faults(faults))
  }
}

fn mirror_faults(faults: Faults) -> Faults {
  Faults { ..faults, left: faults.right, right: faults.left }
}
