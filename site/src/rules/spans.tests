import ./best { solve }
import ./prices { standard }
import ./samples { cone, cuts_at }

fn spans_of(marks: [Mark]) -> List<(Mark, Mark, Bool)> {
  join_offcuts(solve(cone(250, 100), standard), cuts_at(marks))
    .map(span => (span.from, span.to, span.is_offcut))
}

expect spans_of([]).is_empty()

// The first two add up to a listed length, and the run of offcuts still goes on.
expect spans_of([10, 31, 35]) == [(0, 35, true)]

expect spans_of([5, 36, 67, 70, 98])
  == [(0, 5, true), (5, 36, false), (36, 67, false), (67, 98, true)]
