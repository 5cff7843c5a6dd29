import ./coast { Coast, Stretches }
import ./draft { Selection }
import ./hours { Span }
import ./samples
import ./weather { Entry }

test "only the latest bulletins are kept, and their numbers keep rising" {
  office = Office {
    coast: Coast { points: ["A", "B"] },
    warnings: [],
    merge_within: samples.tolerances,
  }

  selection = Selection {
    stretches: Stretches { first: 0, end: 1 },
    span: Span { from: 0, until: 1 },
  }

  var draft = Draft.new(), issued = Issued.new()
  _ = draft.set(office.coast, selection, Entry { wind: weather.calm, waves: 0, visibility: 0 }, 0)

  for number in 1..=1001 {
    proof = issued.proof(:full(1), draft, office, 0)
    expect issued.approve(proof, draft, office, "ann", Moment.epoch()) == number
  }

  expect issued.bulletins.size() == 1000 and not issued.bulletins.has(1)
}
