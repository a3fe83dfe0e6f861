import ./tracks { Entry }

fn conflict_of(kind: Kind, id: Int = 1, wanted_at: Size? = 2) -> Conflict {
  entry = Entry { id, song: "a" }
  Conflict { kind, entry, crossed: none, rival: none, found_at: 0, wanted_at }
}

test "a full report drops its oldest incidents, and their numbers show it" {
  conflict = conflict_of(:removed_pinned, wanted_at: none)
  var report = Report()
  report.add([conflict, conflict], "ann", 1, Moment.epoch())
  report.add(List.filled(10_000, conflict), "bo", 1, Moment.epoch())
  expect report.incidents.map(it => it.number) == List.filled_by(10_000, at => at + 3)
}

fn report_of(conflict: Conflict) -> Report {
  var report = Report()
  report.add([conflict], "ann", 1, Moment.epoch())
  report
}

test "a refused change is only left out if that member asked just the same of that version" {
  kind = each(Kind.moved_after_removal, :moved_pinned, :removed_pinned)
  refused = conflict_of(kind)
  report = report_of(refused)
  expect report.unreported([refused, Conflict { ..refused, found_at: 5 }], "ann", 1).is_empty()
  expect report.unreported([refused], "bo", 1) == [refused]
  expect report.unreported([refused], "ann", 2) == [refused]

  other_kinds = Kind.all.filter(other => other != kind).map(other => conflict_of(other))
  others = other_kinds + [conflict_of(kind, id: 2), conflict_of(kind, wanted_at: 3)]
  expect report.unreported(others, "ann", 1) == others
}

test "a change that was made is always news" {
  made = conflict_of(each(Kind.moved_twice, :crossed, :removed_after_move))
  expect report_of(made).unreported([made], "ann", 1) == [made]
}
