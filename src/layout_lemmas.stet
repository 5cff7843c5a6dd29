// The steps that the proofs about a bulletin's layout need.
part of layout

// Names the areas and the paragraphs that `tells` says exist.
pub proof fn tells_by(
  text: [u8],
  block: [u8],
  areas: List<Area>,
  paragraphs: List<Text>,
  grid: Grid,
  wanted: [Bool],
  span: Span,
  office: Office,
) {
  require wanted.size == grid.rows.size == office.coast.points.size - 1
  require grid.hours == span.until - span.from
  require text == opening(span, block) + paragraphs.join("")
  require are_paragraphs(paragraphs, areas, span, office), covers(areas, grid, wanted, office)
  claim tells(text, block, grid, wanted, span, office)

  unfold tells(text, block, grid, wanted, span, office)
}

// The rest follow a warning from a value to its period, its line, its paragraph and the whole text.

proof fn area_warns(
  area: Area,
  grid: Grid,
  thresholds: [Threshold],
  stretch: Size,
  hour: Size,
  threshold: Threshold,
) {
  require area.has_each_hour_once(grid) and area.hides_nothing(grid, thresholds)
  require area.has(stretch) and hour < grid.hours
  require thresholds.has(threshold) and threshold.applies_to(grid.rows[stretch][hour])
  claim any period in area.periods { period.summary.reaches(threshold) }

  prove area.periods.count(period => period.has(hour)) == 1
}

proof fn paragraph_warns(text: [u8], area: Area, span: Span, office: Office, threshold: Threshold) {
  require is_paragraph(text, area, span, office) and office.thresholds.has(threshold)
  require any period in area.periods { period.summary.reaches(threshold) }
  claim text.contains(phrases.notice(threshold.name))

  if area.periods.find_where(period => period.summary.reaches(threshold)) is some(at) {
    prove every lines: List<Text> {
      if at < lines.size and is_line(lines[at], area, at, span, office.warnings) {
        (heading(area, office) + lines.join("")).contains(phrases.notice(threshold.name))
      }
    } by {
      line_warns(lines[at], area, at, span, office.warnings, threshold)

      // What's in one line is in the paragraph.
      join_contains(heading(area, office), lines, at, phrases.notice(threshold.name))
    }
  }
}

proof fn line_warns(
  text: [u8],
  area: Area,
  at: Int,
  span: Span,
  warnings: [Warning],
  threshold: Threshold,
) {
  require is_line(text, area, at, span, warnings)
  require any warning in warnings {
    warning.name == threshold.name and warning.thresholds.has(threshold)
  }

  require area.periods[at].summary.reaches(threshold)
  claim text.contains(phrases.notice(threshold.name))

  words_warn(area.periods[at].summary, warnings, threshold)
}

proof fn words_warn(summary: Summary, warnings: [Warning], threshold: Threshold) {
  require any warning in warnings {
    warning.name == threshold.name and warning.thresholds.has(threshold)
  }

  require summary.reaches(threshold)
  claim phrases.warning_words(summary, warnings).contains(phrases.notice(threshold.name))
}

proof fn join_contains(start: [u8], parts: [Text], at: Int, words: [u8]) {
  require 0 <= at < parts.size and parts[at].bytes.contains(words)
  claim (start + parts.join("")).contains(words)
}
