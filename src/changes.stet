// Lists the blocks in which new rotas differ from the given ones, so that people can be told.
import json { Json }
import ./rota { Assignment, Rota }
import ./spans { are_in_step }
import ./week { Week }

pub type Direction = dropped | added

// One or more blocks in a row.
pub data Change {
  change: Direction,
  assistant: Text,
  start: Moment,
  end: Moment,
  client: Text,
  request: Text,
}

pub Change is Json

pub fn Change.work(self) -> Assignment {
  Assignment { start: @start, end: @end, client: @client, request: @request }
}

// `given` has the assignments that each rota's assistant had, earliest first.
pub fn between(given: [List<Assignment>], rotas: [Rota], week: Week) -> List<Change> {
  var listed = List<Change>()
  for at, each in rotas {
    dropped = only_in(given[at], each.assignments, week.block_length())
    added = only_in(each.assignments, given[at], week.block_length())
    theirs = labeled(:dropped, each.assistant, dropped) + labeled(:added, each.assistant, added)
    listed.append(theirs.sorted_by(one => (one.start, Int(one.change))))
  }

  listed
}

fn labeled(change: Direction, assistant: Text, found: [Assignment]) -> List<Change> {
  found.map(work => Change {
    change,
    assistant,
    start: work.start,
    end: work.end,
    client: work.client,
    request: work.request,
  })
}

// Returns the blocks of `ours` that `theirs` doesn't have. A given assignment can be of any length,
// so this never goes through one block by block.
fn only_in(ours: [Assignment], theirs: [Assignment], block_length: Duration) -> List<Assignment> {
  var found = List<Assignment>()
  for work in ours {
    var start = work.start
    for other in theirs[theirs.partition_point(each => each.end <= work.start)..] {
      if other.start >= work.end { break }
      if are_alike(work, other) and are_in_step(work.start, other.start, block_length) {
        join(edit found, Assignment { ..work, start, end: other.start })
        start = other.end
      }
    }

    join(edit found, Assignment { ..work, start })
  }

  found
}

// Adds the work unless it's empty, as part of the last if it goes on from that.
fn join(edit found: List<Assignment>, take work: Assignment) {
  if work.end <= work.start { return }
  if edit found.last() is some(last) and last.end == work.start and are_alike(last, work) {
    last.end = work.end
  } else {
    found.push(work)
  }
}

fn are_alike(one: Assignment, other: Assignment) -> Bool {
  one.request == other.request and one.client == other.client
}
