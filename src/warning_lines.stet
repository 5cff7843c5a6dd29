// Picks the lines about warnings: those of WARNINGS, those that end SET's reply, and a bulletin's
// block.
import ./baseline { Baseline, Latest }
import ./block { Block, Transition }
import ./chart { Chart, Mark, Outline, Patch }
import ./draft { Draft }
import ./hours { Hour }
import ./issued { Issued }
import ./office { Office }
import ./refusal { Refusal }
import ./warning { Warning }

// Where one warning is in force, and where else the working values reach it.
data Charts { issued: Chart, unissued: Chart }

fn charts_of(warning: Warning, latest: Latest, draft: Draft, office: Office, now: Hour) -> Charts {
  proved require warning.is_gathered_from(office.thresholds) and latest.can_chart(warning, now)
  claim result.issued.name == warning.name and result.unissued.name == warning.name
  claim every mark: Mark {
    result.issued.has(mark) == (mark.name == warning.name and latest.gives(mark))
  }

  claim every mark: Mark {
    result.unissued.has(mark)
      == (mark.name == warning.name and draft.reaches(mark, office, now) and not latest.gives(mark))
  }

  issued = latest.chart(warning, now)
  unissued = draft.chart(warning, office, now).without(issued)
  Charts { issued, unissued }
}

// `number` is the latest bulletin's, or none if no bulletin is in force.
pub data Overview { issued: List<Outline>, unissued: List<Patch>, number: Int? }

pub fn overview(issued: Issued, draft: Draft, office: Office, now: Hour) -> Overview {
  claim fails == issued.is_incomparable(office, now)

  // **Overview.** It takes in all that's in force, and exactly the rest of what's entered is
  // unissued.
  claim every mark: Mark {
    if succeeds and issued.has_in_force(mark, now) {
      any outline in result.issued { outline.has(mark) }
    }
  }

  claim every mark: Mark {
    if succeeds {
      (any patch in result.unissued { patch.has(mark) })
        == (draft.reaches(mark, office, now) and not issued.has_in_force(mark, now))
    }
  }

  // A bulletin that can't be compared with may still have warnings, which an empty list would deny.
  latest = issued.latest(office, now)
  match latest {
    :outdated => fail Refusal.outdated
    :early => fail Refusal.early
    :absent | :comparable(_) => {}
  }

  charts = office.warnings.map(warning => charts_of(warning, latest, draft, office, now))

  // Each chart has just what's in force of its warning. The proof is unsteady without this step.
  prove every pair in charts {
    every mark: Mark {
      pair.issued.has(mark) == (mark.name == pair.issued.name and issued.has_in_force(mark, now))
    }
  }

  // Every threshold belongs to a warning, so none that's in force or reached lacks its charts.
  prove every threshold in office.thresholds {
    any pair in charts { pair.issued.name == threshold.name }
  }

  prove every mark: Mark {
    if issued.has_in_force(mark, now) or draft.reaches(mark, office, now) {
      any pair in charts { pair.issued.name == mark.name }
    }
  }

  prove every pair in charts {
    every mark: Mark {
      pair.unissued.has(mark)
        == (mark.name == pair.issued.name
          and draft.reaches(mark, office, now)
          and not issued.has_in_force(mark, now))
    }
  }

  unissued = charts.flat_map(pair => pair.unissued.patches())
  prove every mark: Mark {
    (any patch in unissued { patch.has(mark) }) == any pair in charts { pair.unissued.has(mark) }
  }

  Overview {
    issued: charts.flat_map(pair => pair.issued.outlines()),
    unissued,
    number: if latest is :absent { none } else { issued.last_number },
  }
}

// The unissued warnings that an edit from `before` to `after` takes away.
pub fn overwritten(
  issued: Issued,
  before: Draft,
  after: Draft,
  office: Office,
  now: Hour,
) -> List<Patch> {
  claim every mark: Mark {
    (any patch in result { patch.has(mark) })
      == (issued.is_unissued(mark, before, office, now) and not after.reaches(mark, office, now))
  }

  // An edit isn't refused for a bulletin that can't be compared with. None of its warnings then
  // counts as in force, so the forecaster hears of all that the edit takes away.
  latest = issued.latest(office, now)
  lost = office.warnings.map(warning => {
    unissued = charts_of(warning, latest, before, office, now).unissued
    unissued.without(after.chart(warning, office, now))
  })

  prove every chart in lost {
    every mark: Mark {
      chart.has(mark)
        == (mark.name == chart.name
          and issued.is_unissued(mark, before, office, now)
          and not after.reaches(mark, office, now))
    }
  }

  prove every threshold in office.thresholds {
    any chart in lost { chart.name == threshold.name }
  }

  lost.flat_map(chart => chart.patches())
}

// The block of a bulletin that would leave `next` as the baseline.
pub fn next_block(issued: Issued, next: Baseline, office: Office, now: Hour) -> Block {
  require next.thresholds == office.thresholds and next.span.from == now
  claim is_block_of(issued, result, next, office, now)

  // A new bulletin is the way out when the latest can't be compared with, so it isn't refused. It
  // can't tell what's lost, so it replaces every warning instead.
  latest = issued.latest(office, now)
  replaces_all = latest is :outdated | :early
  transitions = office.warnings.map(warning => Transition {
    before: latest.chart(warning, now),
    after: next.chart(warning),
  })

  prove every transition in transitions {
    every mark: Mark {
      if transition.may_cancel(mark) {
        not replaces_all
          and not next.gives(mark)
          and mark.is_amid(other => issued.has_in_force(other, now) and not next.gives(other))
      }
    }
  }

  Block(transitions, replaces_all)
}

// The block announces all that `next` gives. It cancels the rest of what was in force, or else
// replaces it all. Anything more that it cancels lies amid those losses.
spec fn is_block_of(
  issued: Issued,
  block: Block,
  next: Baseline,
  office: Office,
  now: Hour,
) -> Bool {
  block.replaces_all == issued.is_incomparable(office, now) and every mark: Mark {
    was_in_force = not block.replaces_all and issued.has_in_force(mark, now)
    if next.gives(mark) {
      block.announces(mark, was_in_force) and not block.cancels(mark)
    } else if was_in_force {
      block.cancels(mark)
    } else if block.cancels(mark) {
      not block.replaces_all
        and mark.is_amid(other => issued.has_in_force(other, now) and not next.gives(other))
    }
  }
}
