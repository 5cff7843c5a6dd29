const three_stretches = Coast { points: ["A", "B", "C", "D"] }

fn select(first: Size, end: Size, from: Hour, until: Hour) -> Selection {
  Selection { stretches: Stretches { first, end }, span: Span { from, until } }
}

test "a change sets only its own elements, stretches and hours" {
  var draft = Draft.new()
  _ = draft.set(three_stretches, select(0, 2, 10, 12), Entry { waves: 1.5, visibility: 900 }, 10)
  _ = draft.set(three_stretches, select(1, 2, 11, 13), Entry { waves: 2 }, 10)

  span = Span { from: 10, until: 13 }
  first = Entry { waves: 1.5, visibility: 900 }
  expect draft.entries(three_stretches, 0, span) == [first, first, Entry {}]
  expect draft.entries(three_stretches, 1, span)
    == [first, Entry { waves: 2, visibility: 900 }, Entry { waves: 2 }]
  expect draft.entries(three_stretches, 2, span) == [Entry {}, Entry {}, Entry {}]
}

test "hours that are over aren't set, and are dropped a week later" {
  var draft = Draft.new()
  selection = select(0, 1, 10, 12)
  _ = draft.set(three_stretches, selection, Entry { waves: 1 }, 10)
  expect draft.set(three_stretches, selection, Entry { waves: 2 }, 11) == select(0, 1, 11, 12)
  expect draft.set(three_stretches, selection, Entry { waves: 3 }, 12) fails Refusal.past

  _ = draft.set(three_stretches, select(0, 1, 178, 179), Entry { waves: 4 }, 178)
  expect draft.entries(three_stretches, 0, selection.span)
    == [Entry { waves: 1 }, Entry { waves: 2 }]
  _ = draft.set(three_stretches, select(0, 1, 179, 180), Entry { waves: 4 }, 179)
  expect draft.entries(three_stretches, 0, selection.span) == [Entry {}, Entry { waves: 2 }]
}

test "values stay with their stretch when a point is added before it" {
  var draft = Draft.new()
  selection = select(0, 1, 10, 11)
  _ = draft.set(three_stretches, selection, Entry { waves: 1 }, 10)

  longer = Coast { points: ["Z", "A", "B"] }
  expect draft.entries(longer, 0, selection.span) == [Entry {}]
  expect draft.entries(longer, 1, selection.span) == [Entry { waves: 1 }]
}
