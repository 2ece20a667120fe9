// Returns whether these events lose a name. Each is a kind and a name, with the same move id.
fn is_lost(events: Str) -> Bool {
  var arrivals = Arrivals.new()
  for event in events.split_text(", ") {
    if event == "listed" {
      arrivals.confirm(Set())
      continue
    }

    (kind_name, some(name)) = event.cut(' ') else panic("it has a name")
    kind = unix.ChangeKind.from_name(kind_name) else panic("it's a kind")
    arrivals.record(name, unix.Change { id: 1, kind, move_id: 1, name: copy name.bytes })
  }

  arrivals.take_loss()
}

// A loss has every note looked at, so an ordinary save mustn't be one.
test is_lost {
  "created b, written b, removed b"                                => true
  "created b, written b, moved_away b"                             => true
  "created b, written b, moved_here b"                             => true
  "created b, moved_away b, moved_here c, removed c"               => true
  "created b, moved_away b, moved_here c, moved_away c, moved_here b, removed c" => true
  "created 4913, written 4913, removed 4913"                       => true
  "created b, listed, written b, removed b"                        => false
  "created 4913, removed 4913, moved_away a, created a, written a" => false  // Vim.
  "created sedX, written sedX, moved_away sedX, moved_here a"      => false  // sed -i.
  "removed a, created a, written a"                                => false  // git.
}

test "a name that was touched again as it was listed isn't confirmed" {
  var arrivals = Arrivals.new()
  arrivals.record("work/b", unix.Change { id: 1, kind: :created })
  arrivals.confirm(Set.of([each("work/b", "work")]))
  expect not arrivals.take_loss()
  arrivals.lose_track(Set.of(["work"]))
  expect arrivals.take_loss()
}
