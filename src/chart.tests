// Each row is a stretch, and its first column is hour 10.
fn drawn(rows: [Str]) -> Chart {
  Chart { name: "gale", from: 10, rows: rows.map(row => row.bytes.map(mark => mark == '#')) }
}

fn outlined(rows: [Str]) -> List<Text> {
  drawn(rows).outlines().map(outline => {
    Outline { stretches, span, is_partial, .. } = outline
    extent = if is_partial { "part" } else { "all" }
    "{stretches.first}..{stretches.end}: {extent} of {span.from}-{span.until}"
  })
}

fn patched(rows: [Str]) -> List<Text> {
  drawn(rows).patches().map(patch => {
    spans = patch.spans.map(span => "{span.from}-{span.until}")
    "{patch.stretches.first}..{patch.stretches.end}: {spans.join(" ")}"
  })
}

test "a chart with no marks has no lines" {
  rows = List.filled(each(0, 2), "..."[..])
  expect outlined(rows).is_empty() and patched(rows).is_empty()
}

test "an outline joins neighbors whatever their hours, and is partial if it has a hole" {
  expect outlined([".##.", ".##.", "....", "...#"]) == ["0..2: all of 11-13", "3..4: all of 13-14"]
  expect outlined(["...#", "#...", ".#.."]) == ["0..3: part of 10-14"]
  expect outlined(["....", "#.#."]) == ["1..2: part of 10-13"]
}

test "a patch joins only neighbors that have the very same hours" {
  expect patched(["#.##", "#.##", "#.#.", "....", "#.#."])
    == ["0..2: 10-11 12-14", "2..3: 10-11 12-13", "4..5: 10-11 12-13"]
}

test "a chart can be taken from a longer or a shorter one" {
  expect drawn(["###", "###"]).without(drawn([".#", "#."])) == drawn(["#.#", ".##"])
  expect drawn(["##"]).without(drawn([".##"])) == drawn(["#."])
  expect drawn(["##"]).without(drawn([])) == drawn(["##"])
}
