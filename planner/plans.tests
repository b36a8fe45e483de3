fn action(step: Step) -> Text { "{Action { path: ["d", "a"], step }}" }
fn conflict(reason: Reason) -> Text { "{Conflict { path: ["d", "a"], reason }}" }

test "each action is put into words" {
  expect action(:copy_file(:left, [1], none)) == `copy "d/a" to the left`
  expect action(:copy_file(:right, [1], some([2]))) == `overwrite "d/a" on the right`
  expect action(each(:make_folder(:left), :restore_folder(:left)))
    == `make the folder "d/a" on the left`
  expect action(:delete_file(:right, [1])) == `delete "d/a" on the right`
  expect action(:delete_folder(:left)) == `delete the folder "d/a" on the left`
  expect action(each(:record_file([1]), :record_folder)) == `record that both sides have "d/a"`
  expect action(:forget) == `record that both sides deleted "d/a"`
  expect action(:rename(:right, ["d", "b"], none)) == `rename "d/a" to "d/b" on the right`
}

test "each conflict is explained" {
  expect conflict(:different_files) == `"d/a" is new or changed on both sides, and they differ`
  expect conflict(:deleted_and_changed(:right))
    == `"d/a" was deleted on the right, but changed on the left`
  expect conflict(:file_and_folder(:left))
    == `"d/a" is a file on the left, but a folder on the right`
  expect conflict(:case_clash(:left, "A"))
    == `"d/a" is new on the left, but some disks can't tell its name from "A"`
  expect conflict(:unreadable(Faults { right: "socket" }))
    == `"d/a" can't be synced on the right (socket)`
  expect "{Conflict { path: [], reason: :unlisted(Faults { left: "denied", agreed: "lost" }) }}"
    == "the root couldn't be listed on the left (denied) or in the record (lost)"
}

test "a folder that's kept says what keeps it" {
  (is_replaced, fate) = each((false, "deleted"), (true, "replaced by a file"))
  obstacles: List<Obstacle> = [
    :changed(["d", "a", "x"]),
    :unlisted(["d", "a", "y"], Faults { right: "denied" }),
  ]
  expect conflict(:folder_kept(:left, is_replaced, obstacles))
    == "the folder \"d/a\" was {fate} on the left, but is kept on the right: "
      + `"d/a/x" is new, changed or unreadable; "d/a/y" couldn't be listed on the right (denied)`
}

test "a folder that's kept names only its first five obstacles" {
  (count, ending) = each((5, ""), (6, "; and 1 more"), (7, "; and 2 more"))
  obstacles = List.filled_by(count, n => Obstacle.changed(["{n}"]))
  named = [0, 1, 2, 3, 4].map(n => "\"{n}\" is new, changed or unreadable").join("; ")
  expect conflict(:folder_kept(:left, false, obstacles))
    == "the folder \"d/a\" was deleted on the left, but is kept on the right: {named}{ending}"
}

test "a folder that's kept mentions what's ignored only if nothing else keeps it" {
  (hidden, changed) = (Obstacle.ignored(["i"]), Obstacle.changed(["x"]))
  (obstacles, reason): (List<Obstacle>, Text) = each(
    ([hidden, hidden], "it holds something that's ignored"),
    (List.filled(6, hidden) + [changed, hidden], `"x" is new, changed or unreadable`),
  )

  expect conflict(:folder_kept(:left, false, obstacles))
    == "the folder \"d/a\" was deleted on the left, but is kept on the right: {reason}"
}

test "a choice that does nothing says why" {
  expect "{Ignored.stale("c0\n")}" == `stale: c0\u{a}`
  expect "{Ignored.refused("c0", Clash { path: ["d", "a"], on: :left, rival: "A" })}"
    == `refused: c0 "d/a" would be new on the left, but some disks can't tell its name from "A"`
  expect "{Ignored.blocked("c0", :holds_ignored(["d"], :left))}"
    == `refused: c0 the folder "d" can't be deleted on the left, `
      + "since it holds something that's ignored"
  expect "{Ignored.blocked("c0", :ignored_name(["d", "a (conflict)"]))}"
    == `refused: c0 the new name "d/a (conflict)" would be ignored`
}

test "control characters in a name or a reason are escaped" {
  expect "{Conflict { path: ["é\n\u{1b}[2J"], reason: :unlisted(Faults { left: "a\rb" }) }}"
    == `"é\u{a}\u{1b}[2J" couldn't be listed on the left (a\u{d}b)`
}
