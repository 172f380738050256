// Writes the list of the cycles that were tried, which comes before the plan.
import ./numbers { fixed, fixed_text, short, short_text }
import ./scheme { Scheme }
import ./search { Findings, Trial }

// The list ends with an empty line. A single cycle has neither.
pub fn describe(scheme: Scheme, findings: Findings) -> Text {
  proved require every trial in findings.trials { names_a_site(trial, scheme) }
  claim result == list_text(scheme, findings)

  if scheme.cycles is :single(_) { return "" }

  var lines = ""
  for trial in findings.trials {
    is_chosen = findings.chosen is some(best) and best.road.cycle == trial.cycle
    lines += line(scheme, trial, is_chosen)
  }

  lines + "\n"
}

fn line(scheme: Scheme, trial: Trial, is_chosen: Bool) -> Text {
  proved require names_a_site(trial, scheme)
  claim result == line_text(scheme, trial, is_chosen)

  outcome = match trial.outcome {
    :too_short(at) => "too short for {scheme.sites[at].name}"
    :no_band => "no two-way band"
    :bands(widths) => {
      per_thousand = 1000 * (widths.outbound + widths.inbound) / (2 * trial.cycle)
      "bands {fixed(widths.outbound)} and {fixed(widths.inbound)} s, share {fixed(per_thousand)}%"
    }
  }

  mark = if is_chosen { " Chosen." } else { "" }
  "Cycle {short(trial.cycle)} s: {outcome}.{mark}\n"
}

spec fn names_a_site(trial: Trial, scheme: Scheme) -> Bool {
  if trial.outcome is :too_short(at) { at < scheme.sites.size } else { true }
}

pub spec fn list_text(scheme: Scheme, findings: Findings) -> [u8] {
  if scheme.cycles is :single(_) { return [] }
  first_lines(scheme, findings, findings.trials.size) + "\n"
}

spec fn first_lines(scheme: Scheme, findings: Findings, count: Int) -> [u8] {
  if not (0 < count <= findings.trials.size) { return [] }
  trial = findings.trials[count - 1]
  is_chosen = findings.chosen is some(best) and best.road.cycle == trial.cycle
  first_lines(scheme, findings, count - 1) + line_text(scheme, trial, is_chosen)
}

spec fn line_text(scheme: Scheme, trial: Trial, is_chosen: Bool) -> [u8] {
  line = "Cycle " + short_text(trial.cycle) + " s: " + outcome_text(scheme, trial)
  if is_chosen { line + ". Chosen.\n" } else { line + ".\n" }
}

spec fn outcome_text(scheme: Scheme, trial: Trial) -> [u8] {
  match trial.outcome {
    :too_short(at) => if at < scheme.sites.size {
      "too short for " + scheme.sites[at].name.bytes
    } else {
      []
    }
    :no_band => "no two-way band"
    :bands(widths) => "bands "
      + fixed_text(widths.outbound)
      + " and "
      + fixed_text(widths.inbound)
      + " s, share "
      + fixed_text((widths.outbound + widths.inbound) * 100 * 10 / (2 * trial.cycle))
      + "%"
  }
}
