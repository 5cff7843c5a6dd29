// The block of warnings at the top of a bulletin.
import ./chart { Chart, Mark, Outline, Patch }
import ./coast { Coast }
import ./hours { Hour }

// One warning, as it's in force before a bulletin and after it.
pub data Transition { before: Chart, after: Chart }

pub spec fn Transition.loses(self, mark: Mark) -> Bool {
  @before.has(mark) and not @after.has(mark)
}

// A line may take in more than what's lost, but only amid that, and nothing that's left in force.
pub spec fn Transition.may_cancel(self, mark: Mark) -> Bool {
  mark.is_amid(other => @loses(other)) and not @after.has(mark)
}

pub data Standing { outline: Outline, is_new: Bool }

// The line takes in the mark, and is NEW if that wasn't in force.
pub spec fn Standing.announces(self, mark: Mark, was_in_force: Bool) -> Bool {
  @outline.has(mark) and (@is_new or was_in_force)
}

fn Transition.standing(self) -> List<Standing> {
  claim every mark: Mark {
    if @after.has(mark) {
      any standing in result { standing.announces(mark, @before.has(mark)) }
    }
  }

  gained = @after.without(@before)
  @after.outlines().map(outline => Standing { outline, is_new: gained.touches(outline.stretches) })
}

// Each unbroken run of stretches that lose the warning is cancelled by itself.
fn Transition.cancelled(self) -> List<Patch> {
  claim every mark: Mark {
    if @loses(mark) {
      any patch in result { patch.has(mark) }
    }
  }

  claim every patch in result {
    every mark: Mark {
      if patch.has(mark) { @may_cancel(mark) }
    }
  }

  // It takes no more lines than listing the losses exactly would.
  claim result.size <= @before.without(@after).patches().size

  lost = @before.without(@after)
  exact = lost.patches()
  runs = lost.outlines()

  // Each run has at least one exact line, which its summary can take the place of.
  prove every run in runs {
    any patch in exact {
      run.stretches.first <= patch.stretches.first < run.stretches.end
    }
  }

  var lines = List<Patch>()
  for at, run in runs {
    invariant lines.size
      <= exact.count(patch => at > 0 and patch.stretches.first < runs[at - 1].stretches.end)
    invariant every done in runs[..at] {
      every mark: Mark {
        if done.has(mark) and lost.has(mark) {
          any line in lines { line.has(mark) }
        }
      }
    }

    invariant every line in lines {
      every mark: Mark {
        if line.has(mark) { @may_cancel(mark) }
      }
    }

    lines += @cancelled_on(run, exact)
  }

  lines
}

// A run is summed up in one line, unless that would call off a warning that stays in force. Then it
// gets its share of `exact`, which lists the losses along the whole coast.
fn Transition.cancelled_on(self, run: Outline, exact: [Patch]) -> List<Patch> {
  claim every patch in exact {
    every mark: Mark {
      if run.has(mark) and patch.has(mark) and run.stretches.first <= patch.stretches.first {
        any line in result { line.has(mark) }
      }
    }
  }

  claim every line in result {
    every mark: Mark {
      if line.has(mark) {
        (run.has(mark) and not @after.has(mark)) or any patch in exact { patch.has(mark) }
      }
    }
  }

  claim result.size <= max(
    1,
    exact.count(patch => run.stretches.first <= patch.stretches.first < run.stretches.end),
  )

  if not @after.overlaps(run) { return [run.patch()] }
  exact.filter(patch => run.stretches.first <= patch.stretches.first < run.stretches.end)
}

pub data Block { standing: List<Standing>, cancelled: List<Patch>, replaces_all: Bool }

pub spec fn Block.announces(self, mark: Mark, was_in_force: Bool) -> Bool {
  any standing in @standing { standing.announces(mark, was_in_force) }
}

pub spec fn Block.cancels(self, mark: Mark) -> Bool {
  any patch in @cancelled { patch.has(mark) }
}

pub fn Block.new(transitions: [Transition], replaces_all: Bool) -> Block {
  claim result.replaces_all == replaces_all
  claim every mark: Mark {
    if any transition in transitions { transition.loses(mark) } { result.cancels(mark) }
  }

  claim every mark: Mark {
    if result.cancels(mark) {
      any transition in transitions { transition.may_cancel(mark) }
    }
  }

  claim every transition in transitions {
    every mark: Mark {
      if transition.after.has(mark) { result.announces(mark, transition.before.has(mark)) }
    }
  }

  claim result.cancelled.size
    <= transitions.sum(transition => transition.before.without(transition.after).patches().size)

  Block {
    standing: transitions.flat_map(transition => transition.standing()),
    cancelled: transitions.flat_map(transition => transition.cancelled()),
    replaces_all,
  }
}

fn Standing.line(self, coast: Coast, now: Hour) -> Text {
  @outline.line(if @is_new { "NEW WARNING" } else { "WARNING" }, coast, now)
}

pub fn Block.text(self, coast: Coast, now: Hour) -> Text {
  claim every standing in @standing { result.contains(standing.line(coast, now)) }
  claim every patch in @cancelled { result.bytes.contains(patch.words("CANCELLED", coast, now)) }
  claim if @replaces_all {
    result.ends_with("This bulletin replaces all earlier warnings.\n")
  }

  var lines = @standing.map(standing => standing.line(coast, now))
  if lines.is_empty() { lines.push("No warnings.\n") }
  lines += @cancelled.map(patch => patch.line("CANCELLED", coast, now))
  if @replaces_all { lines.push("This bulletin replaces all earlier warnings.\n") }
  lines.join("")
}

// The text has a line that cancels the mark, or one that replaces every warning.
pub spec fn calls_off(text: [u8], mark: Mark, coast: Coast, now: Hour) -> Bool {
  text.contains("This bulletin replaces all earlier warnings.\n") or any patch: Patch {
    patch.has(mark) and text.contains(patch.words("CANCELLED", coast, now))
  }
}
