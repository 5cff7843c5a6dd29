// What it means for a text to be a true bulletin. Only claims use this, and none of it runs.
part layout_lemmas

import ./grid { Grid }
import ./hours { Span }
import ./merge { Area }
import ./office { Office }
import ./phrases
import ./summary { Summary }
import ./warning { Threshold, Warning }

// A full bulletin tells of every stretch on the coast.
pub spec fn is_full(
  text: [u8],
  number: Int,
  block: [u8],
  grid: Grid,
  span: Span,
  office: Office,
) -> Bool {
  body = text.strip_prefix(title(number) + "\n") else return false
  tells(body, block, grid, grid.rows.map(_ => true), span, office)
}

// An amendment tells of the stretches that are wanted, and of no others.
pub spec fn is_amendment(
  text: [u8],
  number: Int,
  amends: Int,
  block: [u8],
  grid: Grid,
  wanted: [Bool],
  span: Span,
  office: Office,
) -> Bool {
  rest = text.strip_prefix(title(number) + ", AMENDING " + signed_decimal(amends) + "\n")
    else return false
  body = rest.strip_suffix("\nOther stretches are as last issued.\n") else return false
  tells(body, block, grid, wanted, span, office)
}

spec fn title(number: Int) -> [u8] { "COASTAL FORECAST " + signed_decimal(number) }

// The title is followed by the end of its line, or by what the bulletin amends.
pub spec fn has_number(text: [u8], number: Int) -> Bool {
  text.starts_with(title(number) + "\n") or text.starts_with(title(number) + ",")
}

// **Once.** Each approval takes a new number, so no text can be issued under two of them.
pub proof fn has_one_number(text: [u8], a: Int, b: Int) {
  require has_number(text, a) and has_number(text, b)
  require a >= 0 and b >= 0
  claim a == b
}

pub spec fn validity(span: Span) -> [u8] {
  "Valid "
    + hours.long_text(span.from).bytes
    + " until "
    + hours.long_text(span.until).bytes
    + " UTC.\n"
}

// The line that says when it's valid, an empty line, and the block of warnings.
pub spec fn opening(span: Span, block: [u8]) -> [u8] { validity(span) + "\n" + block }

// After its opening, the text has a paragraph for each area, and no more.
pub spec fn tells(
  text: [u8],
  block: [u8],
  grid: Grid,
  wanted: [Bool],
  span: Span,
  office: Office,
) -> Bool {
  opaque
  wanted.size == grid.rows.size == office.coast.points.size - 1
    and grid.hours == span.until - span.from
    and any areas: List<Area>, paragraphs: List<Text> {
      text == opening(span, block) + paragraphs.join("")
        and are_paragraphs(paragraphs, areas, span, office)
        and covers(areas, grid, wanted, office)
    }
}

pub spec fn are_paragraphs(texts: [Text], areas: [Area], span: Span, office: Office) -> Bool {
  texts.size == areas.size
    and every at in 0..areas.size { is_paragraph(texts[at], areas[at], span, office) }
}

// The areas have each wanted stretch once and each hour once and in order, and hide no warning.
pub spec fn covers(areas: [Area], grid: Grid, wanted: [Bool], office: Office) -> Bool {
  (every stretch in 0..wanted.size {
    areas.count(area => area.has(stretch)) == if wanted[stretch] { 1 } else { 0 }
  })
    and every area in areas {
      area.has_each_hour_once(grid)
        and merge.are_in_order(area.periods)
        and area.hides_nothing(grid, office.thresholds)
    }
}

// A paragraph names the area's two ends, and has a line for each of its periods.
pub spec fn is_paragraph(text: [u8], area: Area, span: Span, office: Office) -> Bool {
  area.stretches.end < office.coast.points.size and any lines: List<Text> {
    text == heading(area, office) + lines.join("")
      and lines.size == area.periods.size
      and every at in 0..lines.size { is_line(lines[at], area, at, span, office.warnings) }
  }
}

spec fn heading(area: Area, office: Office) -> [u8] {
  first = office.coast.points.get(area.stretches.first) else return ""
  last = office.coast.points.get(area.stretches.end) else return ""
  "\n" + first.bytes + " to " + last.bytes + "\n"
}

// A line has the period's hours, its warnings, and its weather as compared with the line before.
pub spec fn is_line(text: [u8], area: Area, at: Int, span: Span, warnings: [Warning]) -> Bool {
  period = area.periods.get(at) else return false
  before = area.periods.get(at - 1)?.summary
  text
    == "  "
      + hours.label_words(span.from + period.first, span.from + period.end, now: span.from)
      + ": "
      + phrases.warning_words(period.summary, warnings)
      + phrases.weather_words(before, period.summary).bytes
      + "\n"
}

// **Harm.** No bulletin is silent about a warning that a value on one of its stretches reaches.
pub proof fn no_warning_is_left_out(
  text: Text,
  block: [u8],
  grid: Grid,
  wanted: [Bool],
  span: Span,
  office: Office,
  stretch: Size,
  hour: Size,
  threshold: Threshold,
) {
  require tells(text, block, grid, wanted, span, office)
  require stretch < wanted.size and wanted[stretch] and hour < grid.hours
  require office.thresholds.has(threshold) and threshold.applies_to(grid.rows[stretch][hour])
  claim text.bytes.contains(phrases.notice(threshold.name))

  unfold tells(text, block, grid, wanted, span, office)
  prove every areas: List<Area>, paragraphs: List<Text> {
    if are_paragraphs(paragraphs, areas, span, office) and covers(areas, grid, wanted, office) {
      (opening(span, block) + paragraphs.join("")).contains(phrases.notice(threshold.name))
    }
  } by {
    prove areas.count(area => area.has(stretch)) == 1
    if areas.find_where(area => area.has(stretch)) is some(at) {
      area_warns(areas[at], grid, office.thresholds, stretch, hour, threshold)
      paragraph_warns(paragraphs[at], areas[at], span, office, threshold)
      join_contains(opening(span, block), paragraphs, at, phrases.notice(threshold.name))
    }
  }
}
