// The plan that has gone out, as it's given back to be planned again.
import json { Json }
import ./rota { Assignment, Rota }
import ./week { InvalidWeek, Week }

pub data Replan { now: Moment, rotas: List<GivenRota> }

// A Rota as it was printed, which nothing has checked yet.
pub data GivenRota { assistant: Text, assignments: List<Assignment> }

pub Replan is Json

pub fn Replan.new(now: Moment, rotas: [Rota]) -> Replan {
  Replan {
    now,
    rotas: rotas.map(each => GivenRota {
      assistant: each.assistant,
      assignments: each.assignments,
    }),
  }
}

// Returns the assignments that were given for each of the week's assistants, earliest first.
pub fn given_work(week: Week) -> List<List<Assignment>> {
  claim if week.replan is none { succeeds }
  claim if succeeds { result.size == week.assistants.size }

  var given = List.filled(week.assistants.size, List<Assignment>())
  asked = week.replan else return given
  var numbers = Map<Text, Size>(), seen = Set<Text>()
  for at, assistant in week.assistants { numbers[assistant.name] = at }

  for each in asked.rotas {
    at = numbers.get(each.assistant) else fail InvalidWeek.unknown_assistant(each.assistant)
    if seen.has(each.assistant) { fail InvalidWeek.duplicate_rota(each.assistant) }
    seen.add(each.assistant)
    given[at] = each.in_order(week.block_length())
  }

  given
}

fn GivenRota.in_order(self, block_length: Duration) -> List<Assignment> {
  sorted = @assignments.sorted_by(work => work.start)
  for at, work in sorted {
    if work.end <= work.start or not are_in_step(work.start, work.end, block_length) {
      fail InvalidWeek.broken_block(@assistant, work.request)
    }

    if sorted.get(at - 1) is some(before) and work.start < before.end {
      fail InvalidWeek.overlapping_work(@assistant, before.request, work.request)
    }
  }

  sorted
}

// True if the moments are a whole number of blocks apart.
pub fn are_in_step(one: Moment, other: Moment, block_length: Duration) -> Bool {
  (other - one).micros() % block_length.micros() == 0
}
