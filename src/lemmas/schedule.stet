// Shows that closed blocks stay closed, and that the diaries have each block that's held once.
part of schedule

// A closer has just one option, so it stays there for as long as it keeps its count.
proof fn closers_stay(before: Matching, after: Matching, table: Timetable) {
  require has_options(before, table), has_options(after, table)
  require every closer in table.openings.size..before.options.size {
    count_held(after.holders, closer) >= count_held(before.holders, closer)
  }

  claim every block, holder in before.holders {
    if is_closer(holder, table.openings.size) { after.holders[block] == holder }
  }

  prove every block, holder in before.holders {
    if holder is some(closer) and closer >= table.openings.size { after.holders[block] == holder }
  } by {
    closer_is_home(after, table, block)
  }
}

proof fn closer_is_home(matching: Matching, table: Timetable, block: Size) {
  require has_options(matching, table), block < table.blocks.size
  require count_held(matching.holders, table.openings.size + block) > 0
  claim matching.holders[block] == table.openings.size + block
}

spec fn held_in(blocks: [Block], request: Size, holders: [Size?]) -> Int {
  blocks.count(block => block.is_held_by(request, holders))
}

// The same, counting only the cut blocks and that many of the usual ones.
proof fn diaries_have_first_held(schedule: Schedule, request: Size, count: Size) {
  spec holders = schedule.matching.holders

  require request < schedule.held.size, count <= holders.size
  decreases count

  claim schedule.diaries.sum(each => held_in(each.blocks, request, holders[..count]))
    == count_held(holders[..count], request) + times_used(schedule.diaries, :cut(request))

  if count > 0 {
    diaries_have_first_held(schedule, request, count - 1)
    one_more_holder(schedule.diaries, request, holders, count - 1)
  }
}

proof fn one_more_holder(diaries: [Frozen<Diary>], request: Size, holders: [Size?], next: Size) {
  require next < holders.size
  claim diaries.sum(each => held_in(each.blocks, request, holders[..next + 1]))
    == diaries.sum(each => held_in(each.blocks, request, holders[..next]))
      + if holders[next] == request { times_used(diaries, :usual(next)) } else { 0 }

  if diaries.last() is some(last) {
    one_more_holder(diaries[..diaries.size - 1], request, holders, next)
    prove held_in(last.blocks, request, holders[..next + 1])
      == held_in(last.blocks, request, holders[..next])
        + if holders[next] == request { last.count_of(:usual(next)) } else { 0 }
  }
}
