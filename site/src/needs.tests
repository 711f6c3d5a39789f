import ./sketches { cell_at, duck_at, names, sketch }

test "an arrow that would cross a full pad is no source" {
  pond = sketch(1, ["...", "1.0", ".#."])
  [pad, flock] = all(pond, Notes(pond)) else panic("one pad is waiting")
  expect pad.pad == cell_at("A2") and pad.missing == 1 and names(pad.sources) == ["B1 east"]
  expect flock.pad is none and flock.missing == 1 and flock.sources.size == 22
}

test "a duck that's placed lowers the needs, and its cell has no more sources" {
  pond = sketch(2, ["...", "2..", "..."])
  var notes = Notes(pond)
  notes.place(duck_at("B1", :north))
  [pad, flock] = all(pond, notes) else panic("one pad is waiting")
  expect pad.missing == 1 and names(pad.sources) == ["B3 east", "B3 south"]
  expect flock.missing == 1 and flock.sources.size == 28
}
