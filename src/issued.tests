import server/saved_state
import ./coast { Coast, Stretches }
import ./draft { Selection }
import ./hours { Span }
import ./office { Config }
import ./samples { bergen }
import ./state { State }
import ./weather { Entry }
import ./warning { Threshold }

fn one_calm_hour() -> Draft {
  selection = Selection {
    stretches: Stretches { first: 0, end: 1 },
    span: Span { from: 0, until: 1 },
  }

  var draft = Draft.new()
  _ = draft.set(bergen.coast, selection, Entry { wind: weather.calm, waves: 5, visibility: 900 }, 0)
  draft
}

fn issue_full(edit issued: Issued, draft: Draft) -> Int {
  issued.approve(
    composer.proof(issued, :full(1), draft, bergen, 0),
    draft,
    bergen,
    "ann",
    Moment.epoch(),
  )
}

test "only the latest bulletins are kept, and their numbers keep rising" {
  draft = one_calm_hour()
  var issued = Issued.new()
  for number in 1..=1001 { expect issue_full(edit issued, draft) == number }
  expect issued.bulletins.size() == 1000 and not issued.bulletins.has(1)
}

test "a new coast or new warnings need a full bulletin" {
  draft = one_calm_hour()
  var issued = Issued.new()
  _ = issue_full(edit issued, draft)

  changed = each(
    Config { ..samples.config, coast: Coast { points: ["A", "C"] } },
    Config { ..samples.config, thresholds: [Threshold { name: "high seas", at: :waves(5) }] },
  )
  expect composer.proof(issued, :amendment, draft, Office(changed), 0) fails Refusal.outdated
}

// ## The rules for every change. No command breaks them, so these tests do.

const changed_bulletin = "issued bulletins stay as they are"

// Makes an edit after `count` bulletins, and returns the name of the rule that it breaks.
fn broken_rule(count: Int, make_edit: fn(edit Issued)) -> Text? {
  var before = State { draft: one_calm_hour() }
  for _ in 0..count { _ = issue_full(edit before.issued, before.draft) }
  var after = copy before, tx = saved_state.fake_tx("", Moment.epoch())
  make_edit(edit after.issued)
  saved_state.run_rules(before, after, edit tx)
  tx.broken_rule.map(rule => "{rule.text()}")
}

fn issue_another(edit issued: Issued) {
  _ = issue_full(edit issued, one_calm_hour()) catch _ { panic("it's complete") }
}

test "the rules allow an approval, even one that drops the oldest bulletin" {
  expect broken_rule(each(0, 1, 1000), issued => issue_another(edit issued)) is none
}

test "no change can edit, remove, slip in or skip a bulletin" {
  forged = Bulletin { text: "All is calm.", approved_by: "eve", approved_at: Moment.epoch() }
  expect broken_rule(2, issued => issued.bulletins.put(each(1, 2, 3), forged)) == changed_bulletin
  expect broken_rule(2, issued => issued.bulletins.remove(each(1, 2))) == changed_bulletin
  expect broken_rule(2, issued => issued.last_number = each(1, 3)) == changed_bulletin
}

test "an approval can't drop one of the latest 1,000 bulletins" {
  broken = broken_rule(1000, issued => {
    issue_another(edit issued)
    issued.bulletins.remove(2)
  })

  expect broken == changed_bulletin
}

test "the baseline can't change without a bulletin" {
  moved = "only a bulletin moves the baseline"
  expect broken_rule(1, issued => issued.baselines.remove(baseline_key)) == moved
  broken = broken_rule(1, issued => {
    _ = issued.baselines.update(baseline_key, baseline => baseline.number = 7)
  })

  expect broken == moved
}
