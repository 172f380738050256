// Picks parts out of what the command printed, and spells out the answers that recur.
import server/scenarios { CommandResult }

// Returns what follows the chart and its legend.
pub fn ending_of(plan: CommandResult) -> Text {
  expect plan.exit_code == 0 and plan.stderr == ""
  plan.stdout.cut_text(": single lane\n\n").1 else panic("expected the chart's legend")
}

// Returns the summaries of the two bands.
pub fn bands_of(plan: CommandResult) -> Text { ending_of(plan).cut_text("\nWarning: ").0 }

// Returns all that follows the bands and an empty line, which is nothing if there's no warning.
pub fn warnings_of(plan: CommandResult) -> Text {
  ending_of(plan).strip_prefix("{bands_of(plan)}\n") else ""
}

// Returns any list of cycles, the table and the bands, without the chart or the warnings.
pub fn figures_of(plan: CommandResult) -> Text {
  (before, _) = plan.stdout.cut_text("  m   0 ")
  before.trim_end() + "\n\n" + bands_of(plan)
}

pub fn queue_warnings_of(plan: CommandResult) -> Text {
  warnings_of(plan)
    .lines()
    .filter(line => line.contains(" queue at "))
    .map(line => "{line}\n")
    .join("")
}

pub fn refusal(message: Str) -> CommandResult {
  CommandResult { exit_code: 2, stderr: "greenwave: {message}\n" }
}

// The message is written out here, so that a slip in main's own text is noticed.
pub const no_band_lines = """
  No two-way band: no safe offsets let cars through in both directions without stopping.
  Try another cycle, longer greens or other speeds.

  """
