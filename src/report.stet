// Puts together the full report of a plan: its table, chart, bands and warnings.
import unicode
import ./band_summary
import ./chart
import ./numbers { short, short_text }
import ./plans { Plan, is_green_wave, is_on_the_clock }
import ./road { Road }
import ./timing_table
import ./warnings

const clock_note = "Times are in seconds on the clock that the signals share."

pub fn describe(road: Road, plan: Plan) -> Text {
  proved require is_on_the_clock(road, plan), is_green_wave(road, plan)
  claim result
    == "Cycle: "
      + short_text(road.cycle)
      + " s. "
      + clock_note
      + "\n\n"
      + unicode.format_table(timing_table.cells(road, plan), timing_table.alignments)
      + "\n"
      + chart.draw(road, plan)
      + "\n"
      + band_summary.summary_text(road, plan, :outbound)
      + "\n"
      + band_summary.summary_text(road, plan, :inbound)
      + optional_section(warnings.due_text(road, plan))

  sections = [
    "Cycle: {short(road.cycle)} s. {clock_note}\n",
    unicode.format_table(timing_table.cells(road, plan), timing_table.alignments),
    chart.draw(road, plan),
    band_summary.describe(road, plan, :outbound),
    band_summary.describe(road, plan, :inbound),
  ]

  plan_text = sections.join("\n")
  lines = warnings.describe(road, plan)
  if lines.is_empty() { plan_text } else { "{plan_text}\n{lines}" }
}

// A section comes after an empty line. If it has no lines, there's no empty line either.
spec fn optional_section(lines: [u8]) -> [u8] {
  if lines.is_empty() { [] } else { "\n" + lines }
}
