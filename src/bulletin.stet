// Writes the text of a bulletin.
import ./amendment { Amendment }
import ./grid { Grid }
import ./hours { Span }
import ./merge { Area }
import ./office { Office }
import ./phrases
import ./summary { Summary }

// `grid` has a column for each hour of `span`.
pub fn full(number: Int, grid: Grid, span: Span, office: Office) -> Text {
  everywhere = List.filled(grid.rows.size, true)
  "COASTAL FORECAST {number}\n" + body(grid, everywhere, span, office)
}

// `amends` is the number of the full bulletin.
pub fn amending(number: Int, amends: Int, plan: Amendment, span: Span, office: Office) -> Text {
  "COASTAL FORECAST {number}, AMENDING {amends}\n"
    + body(plan.values, plan.is_needed, span, office)
    + "\nOther stretches are as last issued.\n"
}

fn body(grid: Grid, wanted: [Bool], span: Span, office: Office) -> Text {
  var text = "Valid {hours.long_text(span.from)} until {hours.long_text(span.until)} UTC.\n"
  for area in merge.areas(grid, wanted, office.merge_rules()) {
    text.add("\n{area_text(area, span, office)}")
  }

  text
}

fn area_text(area: Area, span: Span, office: Office) -> Text {
  var text = "{office.coast.name(area.stretches)}\n", before: Summary? = none
  for period in area.periods {
    label = Span { from: span.from + period.first, until: span.from + period.end }.short_text()
    text.add("  {label}: {phrases.describe(before, period.summary, office.warnings)}\n")
    before = period.summary
  }

  text
}
