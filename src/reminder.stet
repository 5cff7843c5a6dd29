// Decides what to remind a forecaster of after an edit, so that nobody has to remember to CHECK.
import ./chart { Mark }
import ./comparison { Verdict, compare }
import ./draft { Selection }
import ./hours { Hour }
import ./office { Office }
import ./refusal { Refusal }
import ./state { State }
import ./weather { Entry }

// `names` are those of the warnings that the edit's own values reach.
pub type Reminder =
  | amendment(Verdict)
  | cannot_check(Refusal)
  | unchecked(names: List<Text>)
  | uncovered(names: List<Text>, from: Hour)

pub fn due(
  state: State,
  office: Office,
  new_values: Entry,
  changed: Selection,
  now: Hour,
) -> List<Reminder> {
  // **Harm.** If none is due, a bulletin gives each warning that the edit reached, wherever and
  // whenever that's still forecast.
  claim if result.is_empty() {
    every threshold in office.thresholds {
      every stretch in changed.stretches.first..min(changed.stretches.end, office.coast.size()) {
        every hour in max(changed.span.from, now)..changed.span.until {
          entered = state.draft.entry(office.coast.key(stretch), hour)
          if threshold.is_reached_by(new_values) and threshold.is_reached_by(entered) {
            state.issued.warns(Mark { name: threshold.name, stretch, hour }, office.coast)
          }
        }
      }
    }
  }

  reached = office.warnings.filter(warning => warning.is_reached_by(new_values))

  // Every threshold belongs to a warning, so none that the edit reaches is missed.
  prove if reached.is_empty() {
    every threshold in office.thresholds { not threshold.is_reached_by(new_values) }
  }

  finding = check_finding(state, office, now)
  var reminders = List<Reminder>()
  if finding is some(found) { reminders.push(found) }

  asks_for_full_bulletin = finding is some(:cannot_check(:outdated | :early))
  if reached.is_empty() or asks_for_full_bulletin { return reminders }

  names = reached.map(warning => warning.name)
  if state.issued.first_uncovered(changed.span) is some(hour) {
    reminders.push(:uncovered(names, hour))
  } else if finding is some(:cannot_check(:gap(..))) {
    // A gap's own line doesn't say that anything needs issuing.
    reminders.push(:unchecked(names))
  }

  reminders
}

// What CHECK would find. Returns none if no bulletin is in force, or it needs no amendment.
fn check_finding(state: State, office: Office, now: Hour) -> Reminder? {
  comparison = compare(state.issued, state.draft, office, now) catch refusal {
    return if refusal is :unissued { none } else { :cannot_check(refusal) }
  }

  if comparison.plan.is_needed.has(true) { :amendment(comparison.verdict()) } else { none }
}
