part of survey

proof fn same_size(a: SpecSet<Int>, b: SpecSet<Int>) {
  require every cell: Int { a.has(cell) == b.has(cell) }
  claim a.size() == b.size()
}

proof fn same_votes(before: [Folder], after: [Folder], criteria: Criteria, having: [Text]) {
  require are_repeats(after, before) and are_repeats(before, after)
  claim healthy_runs(after, criteria, having).size()
    == healthy_runs(before, criteria, having).size()

  same_size(healthy_runs(after, criteria, having), healthy_runs(before, criteria, having))
}

proof fn same_expectation(before: Survey, after: Survey) {
  require identical(after.criteria, before.criteria)
  require are_repeats(after.folders, before.folders) and are_repeats(before.folders, after.folders)
  claim every output: Text {
    after.expectation.required.has(output) == before.expectation.required.has(output)
  }

  criteria = before.criteria
  same_votes(before.folders, after.folders, criteria, [])
  prove every output: Text {
    healthy_runs(after.folders, criteria, [output]).size()
      == healthy_runs(before.folders, criteria, [output]).size()
  }
}

proof fn same_state(
  cell: Int,
  before: [Folder],
  after: [Folder],
  criteria: Criteria,
  was: [Text],
  now: [Text],
) {
  require are_repeats(after, before) and are_repeats(before, after)
  require every output: Text { now.has(output) == was.has(output) }
  claim true_state(cell, after, criteria, now) == true_state(cell, before, criteria, was)

  prove true_state(cell, after, criteria, now) == true_state(cell, after, criteria, was)
}

spec fn are_votes_of(votes: Votes, folders: [Folder], criteria: Criteria) -> Bool {
  every cell: Int {
    votes.runs.has(cell) == healthy_runs(folders, criteria, []).has(cell)
  }
    and every output: Text, cell: Int {
      votes.has(output, cell) == healthy_runs(folders, criteria, [output]).has(cell)
    }
}

proof fn votes_are_counted(votes: Votes, folders: [Folder], criteria: Criteria) {
  require are_votes_of(votes, folders, criteria)
  claim healthy_runs(folders, criteria, []).size() == votes.runs.size
  claim every output: Text {
    healthy_runs(folders, criteria, [output]).size()
      == if votes.by_output.get(output) is some(runs) { runs.size } else { 0 }
  } by {
    if votes.by_output.get(output) is some(runs) {
      prove every cell: Int { runs.has(cell) == votes.has(output, cell) }
      same_size(SpecSet.of(runs.keys()), healthy_runs(folders, criteria, [output]))
    } else {
      prove every cell: Int { not votes.has(output, cell) }
      same_size(SpecSet<Int>(), healthy_runs(folders, criteria, [output]))
    }
  }

  same_size(SpecSet.of(votes.runs.keys()), healthy_runs(folders, criteria, []))
}
