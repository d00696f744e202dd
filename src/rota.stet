// Lays out the blocks that each request won, and lists them for each assistant.
import json { Json }
import ./diary { Diary, spans_held }
import ./matching { Matching, count_held }
import ./spans { Span }
import ./week { Request, Week }

// One or more blocks in a row.
pub data Assignment { start: Moment, end: Moment, client: Text, request: Text }

pub type Rota { pub readonly assistant: Text, pub readonly assignments: List<Assignment> }
  // No assistant's minute is given to two clients.
  // allow(slow-guard): a rota holds one assistant's week, and this program only writes them.
  claim are_apart(@assignments)

pub Rota is Json

pub spec fn are_apart(assignments: [Assignment]) -> Bool {
  every j in 0..assignments.size {
    every i in 0..j { assignments[i].end <= assignments[j].start }
  }
}

// The blocks that make up the time between two moments.
spec fn split(start: Moment, end: Moment, length: Duration) -> [Span] {
  decreases max(end.micros() - start.micros(), 0)

  if length <= 0s or end - start < length { return [] }
  split(start, end - length, length) + [Span { start: end - length, end }]
}

// The blocks in which the assistant works on the request.
pub spec fn Rota.blocks_for(self, request: Request, week: Week) -> [Span] {
  blocks_for(@assignments, request.id, week.block_length())
}

spec fn blocks_for(assignments: [Assignment], id: Str, length: Duration) -> [Span] {
  last = assignments.last() else return []
  earlier = blocks_for(assignments[..assignments.size - 1], id, length)
  if last.request == id { earlier + split(last.start, last.end, length) } else { earlier }
}

// The span is one of the assignment's blocks, counting from its start.
pub spec fn Assignment.has_block(self, span: Span, length: Duration) -> Bool {
  @start <= span.start
    and span.end <= @end
    and span.length() == length
    and spans.are_in_step(@start, span.start, length)
}

// The same, of a block that's for the same request and client.
pub spec fn Assignment.includes(self, block: Assignment, length: Duration) -> Bool {
  @request == block.request
    and @client == block.client
    and block.start < block.end
    and @has_block(Span { start: block.start, end: block.end }, length)
}

pub spec fn any_includes(assignments: [Assignment], block: Assignment, length: Duration) -> Bool {
  any work in assignments { work.includes(block, length) }
}

pub spec fn Assignment.is_in_step(self, length: Duration) -> Bool {
  @start < @end and spans.are_in_step(@start, @end, length)
}

pub proof fn whole_is_in_step(start: Moment, end: Moment, length: Duration) {
  require length > 0s
  decreases max(end.micros() - start.micros(), 0)

  claim if is_whole(start, end, length) { spans.are_in_step(start, end, length) }

  spans.blocks_tile(length)
  if end - start >= length {
    whole_is_in_step(start, end - length, length)
    prove Span { start: end - length, end }.length() == length
  }
}

pub spec fn Assignment.names(self, request: Request) -> Bool {
  @request == request.id and @client == request.client
}

// The assignment is a whole number of blocks, and names one of the week's requests and its client.
pub spec fn Assignment.is_for(self, week: Week) -> Bool {
  @start < @end
    and is_whole(@start, @end, week.block_length())
    and any request in week.requests { request.id == @request and request.client == @client }
}

spec fn is_whole(start: Moment, end: Moment, length: Duration) -> Bool {
  decreases max(end.micros() - start.micros(), 0)

  if length <= 0s or end - start < length {
    start == end
  } else {
    is_whole(start, end - length, length)
  }
}

// Taking turns leaves each request's blocks scattered among the others'. This returns a matching
// that gives each request just as many, but in a row where it can. Rush requests choose first, so
// they tend to be earliest, and then those with the least choice. A block whose holder is numbered
// after the requests is closed, and stays so.
pub fn lay_out(won: Matching, requests: [Request], blocks: [Span]) -> Matching {
  require requests.size <= won.options.size
  claim result.options == won.options and result.holders.size == won.holders.size
  claim every request in 0..won.options.size {
    count_held(result.holders, request) == count_held(won.holders, request)
  }

  var counts = List.filled(requests.size, 0)
  for block, holder in won.holders {
    invariant every request, count in counts { count == count_held(won.holders[..block], request) }

    if holder is some(request) and request < requests.size { counts[request] += 1 }
  }

  var order = List<Size>.filled_by(requests.size, at => at)
  order.sort_by(at => (not requests[at].is_rush, won.options[at].size))

  var laid = copy won
  laid.take_back(counts)
  for done, request in order {
    invariant every other in 0..won.options.size {
      is_laid = other >= requests.size or order[..done].count(each => each == other) > 0
      count_held(laid.holders, other) == if is_laid { count_held(won.holders, other) } else { 0 }
    }

    prove order == order[..done] + [request] + order[done + 1..]
    prove order[..done].count(each => each == request) == 0
    spec before = laid.holders
    var next: Size? = none
    for added in 0..counts[request] {
      invariant every other in 0..won.options.size {
        count_held(laid.holders, other)
          == count_held(before, other) + if other == request { added } else { 0 }
      }

      block = laid.add(request, next) else panic("these blocks have fitted together before")
      is_followed = blocks.get(block + 1) is some(after) and after.start == blocks[block].end
      next = if is_followed { block + 1 } else { none }
    }
  }

  laid
}

// `holders` has the number of the request, if any, that has each usual block.
pub fn Rota.new(assistant: Str, diary: Diary, holders: [Size?], week: Week) -> Rota {
  proved require week.has_distinct_names()
  proved require every block in diary.blocks { block.span.length() == week.block_length() }
  claim every made in result.assignments { made.is_for(week) }
  claim every number, request in week.requests {
    result.blocks_for(request, week) == spans_held(diary.blocks, number, holders)
  }

  claim result.assistant == assistant

  var assignments = List<Assignment>()
  for at, block in diary.blocks {
    invariant every made in assignments { made.is_for(week) }
    invariant every number, asked in week.requests {
      blocks_for(assignments, asked.id, week.block_length())
        == spans_held(diary.blocks[..at], number, holders)
    }

    invariant every made in assignments { at > 0 and made.end <= diary.blocks[at - 1].span.end }

    spec before = assignments
    request = week.requests[block.holder(holders) else continue]
    if assignments.last() is some(last)
        and last.request == request.id
        and last.end == block.span.start {
      assignments[assignments.size - 1].end = block.span.end
    } else {
      assignments.push(Assignment {
        start: block.span.start,
        end: block.span.end,
        client: request.client,
        request: request.id,
      })
    }

    prove every asked in week.requests {
      blocks_for(assignments, asked.id, week.block_length())
        == blocks_for(before, asked.id, week.block_length())
          + if asked.id == request.id { [block.span] } else { [] }
    }
  }

  Rota { assistant, assignments }
}
