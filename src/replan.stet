// The plan that has gone out, as it's given back to be planned again.
import json { Json }
import ./rota { Assignment, Rota }
import ./promises { was_given }
import ./spans { are_in_step }
import ./week { InvalidWeek, Week }

pub data Replan { now: Moment, rotas: List<GivenRota> }

// A Rota as it was printed, which nothing has checked yet.
pub data GivenRota { assistant: Text, assignments: List<Assignment> }

pub Replan is Json

pub fn Replan.new(now: Moment, rotas: [Rota]) -> Replan {
  Replan {
    now,
    rotas: rotas.map(each => GivenRota {
      assistant: each.assistant,
      assignments: each.assignments,
    }),
  }
}

// Each assignment is one or more whole blocks, and ends before any later one starts.
pub spec fn are_in_order(assignments: [Assignment], block_length: Duration) -> Bool {
  rota.are_apart(assignments) and every work in assignments { work.is_in_step(block_length) }
}

pub spec fn are_given(given: [List<Assignment>], week: Week) -> Bool {
  given.size == week.assistants.size and every at, theirs in given {
    are_in_order(theirs, week.block_length()) and every work: Assignment {
      theirs.has(work)
        == (week.replan is some(asked) and was_given(work, week.assistants[at].name, asked.rotas))
    }
  }
}

// Returns the assignments that were given for each of the week's assistants, earliest first.
pub fn given_work(week: Week) -> List<List<Assignment>> {
  proved require week.has_distinct_names()
  claim if week.replan is none { succeeds }
  claim if succeeds { are_given(result, week) }

  var given = List.filled(week.assistants.size, List<Assignment>())
  asked = week.replan else return given
  var seen = Set<Text>()
  for done, each in asked.rotas {
    invariant every earlier in asked.rotas[..done] { seen.has(earlier.assistant) }
    invariant every at, theirs in given {
      are_in_order(theirs, week.block_length()) and every work: Assignment {
        theirs.has(work) == was_given(work, week.assistants[at].name, asked.rotas[..done])
      }
    }

    at = week.assistants.find_where(assistant => assistant.name == each.assistant)
      else fail InvalidWeek.unknown_assistant(each.assistant)
    if seen.has(each.assistant) { fail InvalidWeek.duplicate_rota(each.assistant) }
    seen.add(each.assistant)
    given[at] = each.in_order(week.block_length())
  }

  given
}

fn GivenRota.in_order(self, block_length: Duration) -> List<Assignment> {
  require block_length > 0s
  claim if succeeds {
    are_in_order(result, block_length)
      and every work: Assignment { result.has(work) == @assignments.has(work) }
  }

  sorted = @assignments.sorted_by(work => work.start)
  for at, work in sorted {
    if work.end <= work.start or not are_in_step(work.start, work.end, block_length) {
      fail InvalidWeek.broken_block(@assistant, work.request)
    }

    if sorted.get(at - 1) is some(before) and work.start < before.end {
      fail InvalidWeek.overlapping_work(@assistant, before.request, work.request)
    }
  }

  sorted
}
