// The block of warnings at the top of a bulletin.
import ./chart { Chart, Outline, Patch }
import ./coast { Coast }

// One warning, as it's in force before a bulletin and after it.
pub data Change { before: Chart, after: Chart }

pub data Standing { outline: Outline, is_new: Bool }

fn Change.standing(self) -> List<Standing> {
  gained = @after.without(@before)
  @after.outlines().map(outline => Standing { outline, is_new: gained.touches(outline.stretches) })
}

fn Change.cancelled(self) -> List<Patch> { @before.without(@after).patches() }

pub data Block { standing: List<Standing>, cancelled: List<Patch>, replaces_all: Bool }

pub fn Block.new(changes: [Change], replaces_all: Bool) -> Block {
  Block {
    standing: changes.flat_map(change => change.standing()),
    cancelled: changes.flat_map(change => change.cancelled()),
    replaces_all,
  }
}

fn Standing.line(self, coast: Coast) -> Text {
  @outline.line(if @is_new { "NEW WARNING" } else { "WARNING" }, coast)
}

pub fn Block.text(self, coast: Coast) -> Text {
  var lines = @standing.map(standing => standing.line(coast))
  if lines.is_empty() { lines.push("No warnings.\n") }
  lines += @cancelled.map(patch => patch.line("CANCELLED", coast))
  if @replaces_all { lines.push("This bulletin replaces all earlier warnings.\n") }
  lines.join("")
}
