// Why the tolerance changes no question. Nothing calls this.
part of hunt

// Only the findings hold the tolerance, and this is the one step of `run` that uses them. Whatever
// they are, it leaves the same trials under way, and teaches the search the same.
pub fn recording_ignores_findings(take hunt: Hunt, take other: Findings) -> ProofOnly<Bool> {
  claim result

  var twin = Hunt { ..hunt, findings: other }
  are_alike = hunt.record_oldest() == twin.record_oldest()
  proof_only(are_alike and identical(twin, Hunt { ..hunt, findings: twin.findings }))
}
