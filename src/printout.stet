// What --report prints: the total, the ranked failures and the table of parts.
import unicode
import ./design { Design }
import ./parts { odds_of }
import ./report { Finding }
import ./risk { Risk }
import ./wording

pub fn text(design: Design) -> Text {
  failures = failures_table(report.findings(design.chain, design.parts))
  overall = Risk.of(design.chain, design.parts)
  headline = wording.headline(overall) else return failures
  "{headline}\n{failures}\n{parts_table(design, overall)}"
}

fn failures_table(ranked: [Finding]) -> Text {
  var rows: List<List<Text>> = [wording.finding_headings]
  for at, finding in ranked { rows.push(wording.finding_cells(finding, at + 1)) }
  "What would end the service: {wording.summary(ranked)}\n\n{unicode.format_table(rows, [:right])}"
}

// The sort is stable, so equal shares keep the order of the list of parts.
fn parts_table(design: Design, overall: Risk) -> Text {
  var rows: List<List<Text>> = [["Share", "Odds", "If it fails", "Part"]]
  names = design.parts_in_use()
  for name in names.sorted_by(name => overall.share(name).map(tenths => -tenths) else 0) {
    estimate = wording.rounded_estimate(odds_of(design.parts, name))
    rows.push([wording.share(overall, name), estimate, wording.if_it_fails(overall, name), name])
  }

  unicode.format_table(rows, [])
}
