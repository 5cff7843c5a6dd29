// Why a command wasn't carried out. A refused command changes nothing that's saved.
import ./hours { Hour }

pub type Refusal =
  | unknown
  | usage(form: Text)
  | value(expected: Text)
  | unselected
  | past
  | far
  | short(number: Int, until: Hour)
  | gap(stretch: Text, hour: Hour, missing: List<Text>)
  | unproofed
  | stale
  | missing
  | unissued
  | outdated
  | early
  | unneeded

// The first word is for programs, and the rest is for people.
pub fn Refusal.reply(self) -> Text {
  match self {
    :unknown => "unknown: that isn't a command, and HELP lists them"
    :usage(form) => "usage: {form}"
    :value(expected) => "value: expected {expected}"
    :unselected => "unselected: SELECT some stretches and hours first"
    :past => "past: those hours are over"
    :far => "far: a forecast reaches at most {hours.max_hours_ahead} hours ahead"
    :short(number, until) =>
      "short: bulletin {number} runs until {hours.text(until)}, so PROOF at least that far"
    :gap(stretch, hour, missing) =>
      "gap: stretch {stretch} has no {missing.join(" or ")} at {hours.text(hour)}"
    :unproofed => "unproofed: PROOF the bulletin first"
    :stale => "stale: the bulletin no longer reads as it did, so PROOF it again"
    :missing => "missing: there's no such bulletin"
    :unissued => "unissued: no bulletin is in force, so PROOF a full one, as in PROOF +24"
    :outdated => "outdated: the coast or the warnings have changed, so issue a full bulletin"
    :early => "early: the latest bulletin begins after the current hour, so issue a full one"
    :unneeded => "unneeded: no stretch needs an amendment"
  }
}
