// Plans the actions that settle one conflict.

import ./dispute { Dispute, Holding }
import ./plans { Action }
import ./survey { split_last }
import ./trees { Side }

// Makes the other side exactly like `kept` there.
pub fn keep_one(dispute: Dispute, kept: Side) -> List<Action> {
  (wanted, unwanted, to) = (dispute.on(kept), dispute.on(kept.other()), kept.other())
  if wanted is [Holding { version: some(version), .. }]
      and unwanted is [Holding { version: some(replacing), .. }] {
    return [Action { path: dispute.path, step: :copy_file(to, version, replacing) }]
  }

  unwanted.map(holding => deletion(holding, to)) + copies(dispute, wanted, to)
}

fn deletion(holding: Holding, on: Side) -> Action {
  Action {
    path: holding.path,
    step: if holding.version is some(version) {
      :delete_file(on, version)
    } else {
      :delete_folder(on)
    },
  }
}

fn copies(dispute: Dispute, holdings: [Holding], to: Side) -> List<Action> {
  holdings.sorted_by(holding => turn_of(holding)).map(holding => {
    is_recorded = dispute.is_recorded and holding.path == dispute.path
    Action {
      path: holding.path,
      step: match holding.version {
        some(version) => :copy_file(to, version, replacing: none)
        none if is_recorded => :restore_folder(on: to)
        none => :make_folder(on: to)
      },
    }
  })
}

// A folder is made, then its files are copied, and then each of its subfolders is filled.
fn turn_of(holding: Holding) -> ([Text], Str) {
  if holding.version is none { (holding.path, "") } else { split_last(holding.path) }
}
