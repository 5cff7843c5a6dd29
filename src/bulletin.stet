// Writes the text of a bulletin.
import ./amendment { Amendment }
import ./grid { Grid }
import ./hours { Span }
import ./layout
import ./merge { Area }
import ./office { Office }
import ./phrases
import ./warning { Warning }

// `block` is the lines of warnings, and `grid` has a column for each hour of `span`.
pub fn full(number: Int, block: Str, grid: Grid, span: Span, office: Office) -> Text {
  require grid.rows.size == office.coast.size() and grid.hours == span.until - span.from
  claim layout.is_full(result, number, block, grid, span, office)

  everywhere = grid.rows.map(_ => true)
  "COASTAL FORECAST {number}\n" + body(block, grid, everywhere, span, office)
}

// `amends` is the number of the full bulletin.
pub fn amending(
  number: Int,
  amends: Int,
  block: Str,
  plan: Amendment,
  span: Span,
  office: Office,
) -> Text {
  require plan.values.rows.size == office.coast.size()
    and plan.values.hours == span.until - span.from
  claim layout.is_amendment(
    result, number, amends, block, plan.values, plan.is_needed, span, office,
  )

  "COASTAL FORECAST {number}, AMENDING {amends}\n"
    + body(block, plan.values, plan.is_needed, span, office)
    + "\nOther stretches are as last issued.\n"
}

fn body(block: Str, grid: Grid, wanted: [Bool], span: Span, office: Office) -> Text {
  require grid.rows.size == office.coast.size() and grid.hours == span.until - span.from
  claim layout.tells(result, block, grid, wanted, span, office)

  areas = merge.areas(grid, wanted, office.merge_rules())
  paragraphs = areas.map(area => area_text(area, span, office))
  text = "Valid {hours.long_text(span.from)} until {hours.long_text(span.until)} UTC.\n"
    + "\n{block}"
    + paragraphs.join("")
  proof layout.tells_by(text, block, areas, paragraphs, grid, wanted, span, office)
  text
}

fn area_text(area: Area, span: Span, office: Office) -> Text {
  claim layout.is_paragraph(result, area, span, office)

  lines = List.filled_by(area.periods.size, at => period_text(area, at, span, office.warnings))
  "\n{office.coast.name(area.stretches)}\n" + lines.join("")
}

fn period_text(area: Area, at: Size, span: Span, warnings: [Warning]) -> Text {
  claim layout.is_line(result, area, at, span, warnings)

  period = area.periods[at]
  before = area.periods.get(at - 1)?.summary
  label =
    Span { from: span.from + period.first, until: span.from + period.end }.label(now: span.from)
  "  {label}: {phrases.describe(before, period.summary, warnings)}\n"
}
