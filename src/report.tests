import ./tracks { Entry }

test "a full report drops its oldest incidents, and their numbers show it" {
  entry = Entry { id: 1, song: "a" }
  conflict = Conflict {
    kind: :removed_pinned,
    entry,
    crossed: none,
    rival: none,
    found_at: 0,
    wanted_at: none,
  }

  var report = Report()
  report.add([conflict, conflict], "ann", Moment.epoch())
  report.add(List.filled(10_000, conflict), "bo", Moment.epoch())
  expect report.incidents.map(it => it.number) == List.filled_by(10_000, at => at + 3)
}
