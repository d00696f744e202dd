// Lists the blocks in which new rotas differ from the given ones, so that people can be told.
import json { Json }
import ./promises { is_listed }
import ./replan { are_in_order }
import ./rota { Assignment, Rota, any_includes }
import ./spans { are_in_step }
import ./week { Week }

pub type Direction = dropped | added

// One or more blocks in a row.
pub data Change {
  change: Direction,
  assistant: Text,
  start: Moment,
  end: Moment,
  client: Text,
  request: Text,
}

pub Change is Json

pub fn Change.work(self) -> Assignment {
  Assignment { start: @start, end: @end, client: @client, request: @request }
}

// Returns none unless the week has `replan`.
pub fn since_last_plan(week: Week, rotas: [Rota]) -> List<Change>? {
  proved require week.has_distinct_names() and rotas.size == week.assistants.size
  proved require every at, each in rotas {
    each.assistant == week.assistants[at].name
      and every work in each.assignments { work.is_for(week) }
  }

  claim if week.replan is none { succeeds }
  claim if succeeds { promises.lists_changes(week, rotas, result) }

  if week.replan is none { return none }
  given = replan.given_work(week)
  length = week.block_length()
  var listed = List<Change>()
  for at, each in rotas {
    invariant every one in listed {
      one.work().is_in_step(length) and any done in 0..at { rotas[done].assistant == one.assistant }
    }

    invariant every done in 0..at { tells_of(listed, given[done], rotas[done], length) }

    prove every work in each.assignments { work.is_in_step(length) } by {
      rota.whole_is_in_step(work.start, work.end, length)
    }

    listed.append(between(given[at], each, length))
  }

  listed
}

// The list has just the blocks in which the rota differs from the given assignments.
spec fn tells_of(listed: [Change], given: [Assignment], made: Rota, length: Duration) -> Bool {
  every block: Assignment {
    had = any_includes(given, block, length)
    has = any_includes(made.assignments, block, length)
    is_listed(block, :dropped, made.assistant, listed, length) == (had and not has)
      and is_listed(block, :added, made.assistant, listed, length) == (has and not had)
  }
}

fn between(given: [Assignment], made: Rota, length: Duration) -> List<Change> {
  require length > 0s
  proved require are_in_order(given, length) and are_in_order(made.assignments, length)
  claim every one in result {
    one.assistant == made.assistant and one.work().is_in_step(length)
  }

  claim tells_of(result, given, made, length)

  dropped = labeled(:dropped, made.assistant, only_in(given, made.assignments, length))
  added = labeled(:added, made.assistant, only_in(made.assignments, given, length))
  (dropped + added).sorted_by(one => (one.start, Int(one.change)))
}

fn labeled(change: Direction, assistant: Text, found: [Assignment]) -> List<Change> {
  claim every one in result {
    one.change == change and one.assistant == assistant and found.has(one.work())
  }

  claim every work in found {
    any one in result { one.work() == work }
  }

  found.map(work => Change {
    change,
    assistant,
    start: work.start,
    end: work.end,
    client: work.client,
    request: work.request,
  })
}

// Returns the blocks of `ours` that `theirs` doesn't have.
fn only_in(ours: [Assignment], theirs: [Assignment], length: Duration) -> List<Assignment> {
  require length > 0s
  proved require are_in_order(ours, length) and are_in_order(theirs, length)
  claim is_difference(result, ours, theirs, length)

  var found = List<Assignment>()
  for work in ours { add_unless_in(edit found, work, theirs, length) }

  found
}

spec fn is_difference(
  found: [Assignment],
  ours: [Assignment],
  theirs: [Assignment],
  length: Duration,
) -> Bool {
  are_whole(found, length) and every block: Assignment {
    any_includes(found, block, length)
      == (any_includes(ours, block, length) and not any_includes(theirs, block, length))
  }
}

spec fn are_whole(found: [Assignment], length: Duration) -> Bool {
  every work in found { work.is_in_step(length) }
}

// A given assignment can be of any length, so this doesn't go through it block by block.
fn add_unless_in(
  edit found: List<Assignment>,
  work: Assignment,
  theirs: [Assignment],
  length: Duration,
) {
  require length > 0s
  proved require are_whole(found, length)
    and work.is_in_step(length)
    and are_in_order(theirs, length)
  claim are_whole(found, length) and every block: Assignment {
    any_includes(found, block, length)
      == (any_includes(old found, block, length)
        or work.includes(block, length) and not any_includes(theirs, block, length))
  }

  proof spans.blocks_tile(length)
  var start = work.start
  first = theirs.partition_point(each => each.end <= work.start)
  for at in first..theirs.size {
    invariant are_whole(found, length)
      and work.start <= start
      and are_in_step(work.start, start, length)
    invariant start == work.start or at > 0 and start <= theirs[at - 1].end
    invariant every block: Assignment {
      if work.includes(block, length) and start <= block.start {
        not any_includes(theirs[..at], block, length)
      }
    }

    invariant every block: Assignment {
      any_includes(found, block, length)
        == (any_includes(old found, block, length)
          or work.includes(block, length)
            and block.start < start
            and not any_includes(theirs, block, length))
    }

    other = theirs[at]
    if other.start >= work.end { break }
    if are_alike(work, other) and are_in_step(work.start, other.start, length) {
      join(edit found, Assignment { ..work, start, end: other.start }, length)
      start = other.end
    }
  }

  join(edit found, Assignment { ..work, start }, length)
}

// Adds the work unless it's empty, as part of the last if it goes on from that.
fn join(edit found: List<Assignment>, take work: Assignment, length: Duration) {
  require length > 0s
  proved require are_whole(found, length) and are_in_step(work.start, work.end, length)
  claim are_whole(found, length) and every block: Assignment {
    any_includes(found, block, length)
      == (any_includes(old found, block, length) or (old work).includes(block, length))
  }

  if work.end <= work.start { return }
  if edit found.last() is some(last) and last.end == work.start and are_alike(last, work) {
    last.end = work.end
  } else {
    found.push(work)
  }
}

fn are_alike(one: Assignment, other: Assignment) -> Bool {
  one.request == other.request and one.client == other.client
}
