// Lemmas about where a list of operations leads.

part of undo_log

proof fn one_more_operation<Step: Owned>(
  operations: [Operation<Step>],
  added: Operation<Step>,
  from: Lineup<Step>,
  through: Lineup<Step>,
  to: Lineup<Step>,
) {
  require added.takes(from, through), reaches(operations, through, to)
  claim reaches(operations + [added], from, to)
}

// The lists only differ in the steps whose versions, in `a`, are new.
spec fn differ_in_new_steps<Step: Owned>(a: Lineup<Step>, b: Lineup<Step>, first_new: Int) -> Bool {
  a.entries.size == a.versions.size == b.entries.size == b.versions.size
    and every position in 0..a.entries.size {
      a.entries[position].is_enabled == b.entries[position].is_enabled
        and if a.versions[position] < first_new {
          a.versions[position] == b.versions[position]
            and identical(a.entries[position], b.entries[position])
        }
    }
}

// Undoing a group takes out every step that was made inside it, so it doesn't matter what they are.
proof fn new_versions_leave_no_trace<Step: Owned>(
  operations: [Operation<Step>],
  a: Lineup<Step>,
  b: Lineup<Step>,
  target: Lineup<Step>,
  first_new: Int,
) {
  require reaches(operations, a, target), target.is_older_than(first_new)
  require differ_in_new_steps(a, b, first_new)
  claim reaches(operations, b, target)

  if operations.size > 0 {
    next = operations[operations.size - 1]
    rest = operations[..operations.size - 1]
    new_versions_leave_no_trace(rest, next.applied_to(a), next.applied_to(b), target, first_new)
  }
}
