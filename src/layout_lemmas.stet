// The steps that the proofs about a bulletin's layout need.
part of layout

// Names the areas and the paragraphs that `tells` says exist.
pub proof fn tells_by(
  text: [u8],
  block: [u8],
  areas: List<Area>,
  paragraphs: List<Text>,
  grid: Grid,
  wanted: [Bool],
  span: Span,
  office: Office,
) {
  require wanted.size == grid.rows.size == office.coast.points.size - 1
  require grid.hours == span.until - span.from
  require text == opening(span, block) + paragraphs.join("")
  require are_paragraphs(paragraphs, areas, span, office), covers(areas, grid, wanted, office)
  claim tells(text, block, grid, wanted, span, office)

  unfold tells(text, block, grid, wanted, span, office)
}

// The rest follow a warning from a value to its period, its line, its paragraph and the whole text.

proof fn area_warns(
  area: Area,
  grid: Grid,
  warnings: [Warning],
  stretch: Size,
  hour: Size,
  warning: Warning,
) {
  require area.has_each_hour_once(grid) and area.hides_nothing(grid, warnings)
  require area.has(stretch) and hour < grid.hours
  require warnings.has(warning) and warning.applies_to(grid.rows[stretch][hour])
  claim any period in area.periods { period.summary.reaches(warning) }

  prove area.periods.count(period => period.has(hour)) == 1
}

proof fn paragraph_warns(text: [u8], area: Area, span: Span, office: Office, warning: Warning) {
  require is_paragraph(text, area, span, office) and office.warnings.has(warning)
  require any period in area.periods { period.summary.reaches(warning) }
  claim text.contains(phrases.notice(warning.name))

  if area.periods.find_where(period => period.summary.reaches(warning)) is some(at) {
    prove every lines: List<Text>, groups: List<Group> {
      if at < lines.size
          and are_groups_of(groups, office.warnings)
          and is_line(lines[at], area, at, span, groups) {
        (heading(area, office) + lines.join("")).contains(phrases.notice(warning.name))
      }
    } by {
      line_warns(lines[at], area, at, span, groups, warning)

      // What's in one line is in the paragraph.
      join_contains(heading(area, office), lines, at, phrases.notice(warning.name))
    }
  }
}

proof fn line_warns(
  text: [u8],
  area: Area,
  at: Int,
  span: Span,
  groups: [Group],
  warning: Warning,
) {
  require is_line(text, area, at, span, groups)
  require any group in groups { group.name == warning.name and group.thresholds.has(warning) }
  require area.periods[at].summary.reaches(warning)
  claim text.contains(phrases.notice(warning.name))

  words_warn(area.periods[at].summary, groups, warning)
}

proof fn words_warn(summary: Summary, warnings: [Group], warning: Warning) {
  require any group in warnings { group.name == warning.name and group.thresholds.has(warning) }
  require summary.reaches(warning)
  claim phrases.warning_words(summary, warnings).contains(phrases.notice(warning.name))
}

proof fn join_contains(start: [u8], parts: [Text], at: Int, words: [u8]) {
  require 0 <= at < parts.size and parts[at].bytes.contains(words)
  claim (start + parts.join("")).contains(words)
}
