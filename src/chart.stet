// Where and when one warning holds, and the two ways to group that into lines.
import ./coast { Coast, Stretches }
import ./hours { Hour, Span }

// It has a row for each stretch, and a column for each hour from `from` on. The warning doesn't
// hold anywhere beyond those.
pub data Chart { name: Text, from: Hour, rows: List<List<Bool>> = [] }

fn Chart.is_marked(self, stretch: Size, column: Size) -> Bool {
  stretch < @rows.size and column < @rows[stretch].size and @rows[stretch][column]
}

pub fn Chart.without(self, other: Chart) -> Chart {
  require other.from == @from

  rows = List.filled_by(
    @rows.size,
    stretch => List.filled_by(
      @rows[stretch].size,
      column => @rows[stretch][column] and not other.is_marked(stretch, column),
    ),
  )
  Chart { name: @name, from: @from, rows }
}

// An unbroken run of stretches that have a warning, from its first hour there through its last.
pub data Outline { name: Text, stretches: Stretches, span: Span, is_partial: Bool }

pub fn Outline.line(self, kind: Str, coast: Coast) -> Text {
  extent = if @is_partial { ", in part" } else { "" }
  "{kind}: {@name}, {coast.name(@stretches)}, {@span.short_text()}{extent}.\n"
}

pub fn Chart.outlines(self) -> List<Outline> {
  marked_runs(@rows.map(row => row.has(true)))
    .map(run => @outline(Stretches { first: run.first, end: run.end }))
}

fn Chart.outline(self, stretches: Stretches) -> Outline {
  rows = @rows[stretches.first..stretches.end]
  anywhere = List.filled_by(rows[0].size, column => rows.any(row => row[column]))
  first = anywhere.find(true) else panic("these stretches have the warning")
  last = anywhere.find_last_where(is_marked => is_marked) else panic("it has a first hour")
  Outline {
    name: @name,
    stretches,
    span: Span { from: @from + first, until: @from + last + 1 },
    is_partial: rows.any(row => row[first..last + 1].has(false)),
  }
}

pub fn Chart.touches(self, stretches: Stretches) -> Bool {
  @rows[stretches.first..stretches.end].any(row => row.has(true))
}

// Neighboring stretches that have a warning in the very same hours.
pub data Patch { name: Text, stretches: Stretches, spans: List<Span> }

pub fn Patch.line(self, kind: Str, coast: Coast) -> Text {
  labels = @spans.map(span => span.short_text())
  "{kind}: {@name}, {coast.name(@stretches)}, {labels.join(", ")}.\n"
}

pub fn Chart.patches(self) -> List<Patch> {
  runs(@rows).filter(run => @rows[run.first].has(true)).map(run => Patch {
    name: @name,
    stretches: Stretches { first: run.first, end: run.end },
    spans: @spans(run.first),
  })
}

fn Chart.spans(self, stretch: Size) -> List<Span> {
  marked_runs(@rows[stretch]).map(run => Span { from: @from + run.first, until: @from + run.end })
}

data Run { first: Size, end: Size } where first < end

// Splits a list wherever an item differs from the one before.
fn runs<T: Equal>(items: [T]) -> List<Run> {
  var found = List<Run>(), first = 0
  for at in 0..items.size {
    if at + 1 == items.size or items[at + 1] != items[first] {
      found.push(Run { first, end: at + 1 })
      first = at + 1
    }
  }

  found
}

fn marked_runs(marks: [Bool]) -> List<Run> { runs(marks).filter(run => marks[run.first]) }
