// Lemmas about the report.
part of report

// Drawings that the same failures end have the same report, row for row. Moving a block makes such
// a drawing.
pub proof fn alike_drawings_have_one_report(a: [Stage], b: [Stage], parts: Parts) {
  require fail_alike(a, b)

  claim if findings(a, parts) returns ours and findings(b, parts) returns theirs { ours == theirs }

  if findings(a, parts) returns ours and findings(b, parts) returns theirs {
    prove every failure: Failure { belongs(failure, a, parts) == belongs(failure, b, parts) }
    prove every finding in ours { theirs.has(finding) }
    prove every finding in theirs { ours.has(finding) }
    same_members_sorted(ours, theirs, comes_before)
  }
}
