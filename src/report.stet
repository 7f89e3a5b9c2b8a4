// The report that a check prints.
import ./findings { Findings }
import ./loom_draft { LoomDraft }

pub fn lines(findings: Findings) -> List<Text> {
  swatch = findings.weave
  var report: List<Text> = [findings.verdict()]
  if findings.separation is some(parts) {
    for index, layer in parts.layers {
      threads = swatch.threads().filter(thread => layer.has(thread))
      report.push("layer {index + 1}: {threads.map(thread => thread.label()).join(" ")}")
    }

    repairs = parts.repairs.map(crossing => crossing.label())
    report.push(if repairs.is_empty() { "repairs: none" } else { "repairs: {repairs.join(" ")}" })
  }

  report + LoomDraft(swatch).lines()
}
