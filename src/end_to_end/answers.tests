// Picks parts out of what the command printed, and spells out the answers that recur.
import server/scenarios { CommandResult }

// Returns what follows the chart and its legend.
pub fn ending_of(plan: CommandResult) -> Text {
  expect plan.exit_code == 0 and plan.stderr == ""
  plan.stdout.cut_text(": single lane\n\n").1 else panic("expected the chart's legend")
}

// Returns the block of warnings that ends a plan, which is empty if there are none.
pub fn warnings_of(plan: CommandResult) -> Text {
  ending_of(plan).split_text("\n\n").get(2) else ""
}

// Returns all that's printed but the chart and its legend.
pub fn without_chart(plan: CommandResult) -> Text {
  (before, _) = plan.stdout.cut_text("  m   0 ")
  before.trim_end() + "\n\n" + ending_of(plan)
}

pub fn refusal(message: Str) -> CommandResult {
  CommandResult { exit_code: 2, stderr: "greenwave: {message}\n" }
}

// The message is written out here, so that a slip in main's own text is noticed.
pub const no_band_message = """
  No two-way band: no safe offsets let cars through in both directions without stopping.
  Try another cycle, longer greens or other speeds.

  """
