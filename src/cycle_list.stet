// Writes the list of the cycles that were tried, which comes before the plan.
import ./numbers { fixed, short }
import ./scheme { Scheme }
import ./search { Findings, Trial }

// The list ends with an empty line. A single cycle has neither.
pub fn describe(scheme: Scheme, findings: Findings) -> Text {
  if scheme.cycles is :single(_) { return "" }

  var lines = ""
  for trial in findings.trials {
    is_chosen = findings.chosen is some(best) and best.road.cycle == trial.cycle
    lines += line(scheme, trial, is_chosen)
  }

  lines + "\n"
}

fn line(scheme: Scheme, trial: Trial, is_chosen: Bool) -> Text {
  proved require if trial.outcome is :too_short(at) { at < scheme.sites.size }

  outcome = match trial.outcome {
    :too_short(at) => "too short for {scheme.sites[at].name}"
    :no_band => "no two-way band"
    :bands(widths) => {
      per_thousand = 1000 * (widths.outbound + widths.inbound) / (2 * trial.cycle)
      "bands {fixed(widths.outbound)} and {fixed(widths.inbound)} s, share {fixed(per_thousand)}%"
    }
  }

  mark = if is_chosen { " Chosen." } else { "" }
  "Cycle {short(trial.cycle)} s: {outcome}.{mark}\n"
}
