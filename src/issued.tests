import ./coast { Coast, Stretches }
import ./draft { Selection }
import ./hours { Span }
import ./samples
import ./weather { Entry }

const bergen = Office {
  coast: Coast { points: ["A", "B"] },
  warnings: samples.warnings,
  merge_within: samples.tolerances,
  amend_at: samples.thresholds,
}

fn one_calm_hour() -> Draft {
  selection = Selection {
    stretches: Stretches { first: 0, end: 1 },
    span: Span { from: 0, until: 1 },
  }

  var draft = Draft.new()
  _ = draft.set(bergen.coast, selection, Entry { wind: weather.calm, waves: 5, visibility: 900 }, 0)
  draft
}

fn issue_full(edit issued: Issued, draft: Draft) -> Int {
  issued.approve(issued.proof(:full(1), draft, bergen, 0), draft, bergen, "ann", Moment.epoch())
}

test "only the latest bulletins are kept, and their numbers keep rising" {
  draft = one_calm_hour()
  var issued = Issued.new()
  for number in 1..=1001 { expect issue_full(edit issued, draft) == number }
  expect issued.bulletins.size() == 1000 and not issued.bulletins.has(1)
}

test "a new coast or new warnings need a full bulletin" {
  draft = one_calm_hour()
  var issued = Issued.new()
  _ = issue_full(edit issued, draft)

  changed = each(
    Office { ..bergen, coast: Coast { points: ["A", "C"] } },
    Office { ..bergen, warnings: [Warning { name: "high seas", at: :waves(5) }] },
  )
  expect issued.proof(:amendment, draft, changed, 0) fails Refusal.outdated
}
