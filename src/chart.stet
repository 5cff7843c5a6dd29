// Where and when one warning holds, and the two ways to group that into lines.
import ./coast { Coast, Stretches }
import ./hours { Hour, Span }

// It has a row for each stretch, and a column for each hour from `from` on. The warning doesn't
// hold anywhere beyond those.
pub data Chart { name: Text, from: Hour, rows: List<List<Bool>> = [] }
  where every row in rows { row.size == rows[0].size }

// One warning, on one stretch and in one hour. Only claims use this.
pub data Mark { name: Text, stretch: Size, hour: Hour }

// Of the marks that pass the test, one for this warning is on this stretch, one is no later than
// this hour, and one is no earlier.
pub spec fn Mark.is_amid(self, passes: fn(Mark) -> Bool) -> Bool {
  (any other: Mark {
    passes(other) and other.name == @name and other.stretch == @stretch
  })
    and (any other: Mark {
      passes(other) and other.name == @name and other.hour <= @hour
    })
    and (any other: Mark {
      passes(other) and other.name == @name and other.hour >= @hour
    })
}

pub spec fn Chart.has(self, mark: Mark) -> Bool {
  mark.name == @name
    and mark.stretch < @rows.size
    and 0 <= mark.hour - @from < @rows[mark.stretch].size
    and @rows[mark.stretch][mark.hour - @from]
}

fn Chart.is_marked(self, stretch: Size, column: Size) -> Bool {
  stretch < @rows.size and column < @rows[stretch].size and @rows[stretch][column]
}

pub fn Chart.without(self, other: Chart) -> Chart {
  require other.name == @name and other.from == @from
  claim every mark: Mark { result.has(mark) == (@has(mark) and not other.has(mark)) }

  rows = List.filled_by(
    @rows.size,
    stretch => List.filled_by(
      @rows[stretch].size,
      column => @rows[stretch][column] and not other.is_marked(stretch, column),
    ),
  )
  Chart { name: @name, from: @from, rows }
}

// An unbroken run of stretches that have a warning, from its first hour there through its last.
pub data Outline { name: Text, stretches: Stretches, span: Span, is_partial: Bool }

pub spec fn Outline.has(self, mark: Mark) -> Bool {
  mark.name == @name
    and @stretches.first <= mark.stretch < @stretches.end
    and @span.from <= mark.hour < @span.until
}

pub fn Outline.line(self, kind: Str, coast: Coast, now: Hour) -> Text {
  extent = if @is_partial { ", in part" } else { "" }
  "{kind}: {@name}, {coast.name(@stretches)}, {@span.label(now)}{extent}.\n"
}

pub fn Chart.outlines(self) -> List<Outline> {
  claim every mark: Mark {
    if @has(mark) {
      any outline in result { outline.has(mark) }
    }
  }

  claim every outline in result {
    every mark: Mark {
      if outline.has(mark) and not outline.is_partial { @has(mark) }
    }
  }

  claim every outline in result {
    every mark: Mark {
      if outline.has(mark) { mark.is_amid(other => @has(other)) }
    }
  }

  claim every outline in result {
    Stretches { first, end } = outline.stretches
    outline.name == @name
      and end <= @rows.size
      and (first == 0 or not @rows[first - 1].has(true))
      and every stretch in first..end { @rows[stretch].has(true) }
  }

  claim every at in 1..result.size { result[at - 1].stretches.end <= result[at].stretches.first }

  marked_runs(@rows.map(row => row.has(true)))
    .map(run => @outline(Stretches { first: run.first, end: run.end }))
}

fn Chart.outline(self, stretches: Stretches) -> Outline {
  claim every mark: Mark {
    if @has(mark) and stretches.first <= mark.stretch < stretches.end { result.has(mark) }
  }

  claim every mark: Mark {
    if result.has(mark) and not result.is_partial { @has(mark) }
  }

  claim every mark: Mark {
    if result.has(mark) and @rows[mark.stretch].has(true) { mark.is_amid(other => @has(other)) }
  }

  rows = @rows[stretches.first..stretches.end]
  anywhere = List.filled_by(rows[0].size, column => rows.any(row => row[column]))
  prove every mark: Mark {
    if @has(mark) and stretches.first <= mark.stretch < stretches.end {
      rows[mark.stretch - stretches.first][mark.hour - @from] and anywhere[mark.hour - @from]
    }
  }

  first = anywhere.find(true) else panic("these stretches have the warning")
  last = anywhere.find_last_where(is_marked => is_marked) else panic("it has a first hour")
  span = Span { from: @from + first, until: @from + last + 1 }

  // These marks show that the span is no wider than it has to be.
  spec earliest = Mark {
    name: @name,
    stretch: stretches.first + (rows.find_where(row => row[first]) else 0),
    hour: @from + first,
  }

  spec latest = Mark {
    name: @name,
    stretch: stretches.first + (rows.find_where(row => row[last]) else 0),
    hour: @from + last,
  }

  prove @has(earliest) and @has(latest)
  prove every stretch in stretches.first..stretches.end {
    if @rows[stretch].find(true) is some(column) {
      anywhere[column]
        and column <= last
        and @has(Mark { name: @name, stretch, hour: @from + column })
    }
  }

  Outline {
    name: @name,
    stretches,
    span,
    is_partial: rows.any(row => row[first..last + 1].has(false)),
  }
}

pub fn Chart.touches(self, stretches: Stretches) -> Bool {
  @rows[stretches.first..stretches.end].any(row => row.has(true))
}

// Whether the warning holds anywhere within the outline's stretches and hours.
pub fn Chart.overlaps(self, outline: Outline) -> Bool {
  require outline.name == @name and @from <= outline.span.from
  claim every mark: Mark {
    if @has(mark) and outline.has(mark) { result }
  }

  for stretch in outline.stretches.first..outline.stretches.end {
    for hour in outline.span.from..outline.span.until {
      if @is_marked(stretch, hour - @from) { return true }
    }
  }

  false
}

// Neighboring stretches, and spans of hours that go for each of them.
pub data Patch { name: Text, stretches: Stretches, spans: List<Span> }

pub spec fn Patch.has(self, mark: Mark) -> Bool {
  mark.name == @name
    and @stretches.first <= mark.stretch < @stretches.end
    and any span in @spans { span.from <= mark.hour < span.until }
}

// A patch's line, for claims.
pub spec fn Patch.words(self, kind: [u8], coast: Coast, now: Hour) -> [u8] {
  opaque
  first = coast.points.get(@stretches.first)?.bytes else "?"
  last = coast.points.get(@stretches.end)?.bytes else "?"
  labels = @spans.map(span => hours.label_words(span.from, span.until, now))
  kind + ": " + @name.bytes + ", " + first + " to " + last + ", " + labels.join(", ") + ".\n"
}

pub fn Patch.line(self, kind: Str, coast: Coast, now: Hour) -> Text {
  claim result == @words(kind, coast, now)

  labels = @spans.map(span => span.label(now))
  "{kind}: {@name}, {coast.name(@stretches)}, {labels.join(", ")}.\n"
}

pub fn Outline.patch(self) -> Patch { Patch { name: @name, stretches: @stretches, spans: [@span] } }

// These are exact, so neighbors share one only if they have the warning in the very same hours.
pub fn Chart.patches(self) -> List<Patch> {
  claim every mark: Mark {
    @has(mark) == any patch in result { patch.has(mark) }
  }

  claim every patch in result {
    Stretches { first, end } = patch.stretches
    end <= @rows.size and every stretch in first..end { @rows[stretch].has(true) }
  }

  claim every stretch, row in @rows {
    if row.has(true) {
      any patch in result { patch.stretches.first <= stretch < patch.stretches.end }
    }
  }

  runs(@rows).filter(run => @rows[run.first].has(true)).map(run => Patch {
    name: @name,
    stretches: Stretches { first: run.first, end: run.end },
    spans: @spans(run.first),
  })
}

fn Chart.spans(self, stretch: Size) -> List<Span> {
  claim every hour: Hour {
    (any span in result { span.from <= hour < span.until })
      == (0 <= hour - @from < @rows[stretch].size and @rows[stretch][hour - @from])
  }

  marked_runs(@rows[stretch]).map(run => Span { from: @from + run.first, until: @from + run.end })
}

data Run { first: Size, end: Size } where first < end

spec fn Run.has(self, at: Int) -> Bool { @first <= at < @end }

// Splits a list wherever an item differs from the one before.
fn runs<T: Equal>(items: [T]) -> List<Run> {
  claim every at in 0..items.size {
    any run in result { run.has(at) }
  }

  claim every run in result {
    run.end <= items.size and every at in run.first..run.end { items[at] == items[run.first] }
  }

  claim every run in result { run.first == 0 or items[run.first - 1] != items[run.first] }
  claim every later in 0..result.size {
    every earlier in 0..later { result[earlier].end <= result[later].first }
  }

  var found = List<Run>(), first = 0
  for at in 0..items.size {
    invariant every done in 0..first {
      any run in found { run.has(done) }
    }

    if at + 1 == items.size or items[at + 1] != items[first] {
      found.push(Run { first, end: at + 1 })
      first = at + 1
    }
  }

  found
}

fn marked_runs(marks: [Bool]) -> List<Run> {
  claim every at in 0..marks.size {
    if marks[at] {
      any run in result { run.has(at) }
    }
  }

  claim every run in result {
    run.end <= marks.size and every at in run.first..run.end { marks[at] }
  }

  claim every run in result { run.first == 0 or not marks[run.first - 1] }
  claim every at in 1..result.size { result[at - 1].end <= result[at].first }

  runs(marks).filter(run => marks[run.first])
}
