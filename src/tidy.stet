// Turns are taken one at a time, so booked work can be moved for a reason that later goes away.
// This puts it back, and lets new work be laid out in a row. Every request keeps as many blocks.
import ./charges { Charges }
import ./cover
import ./schedule { Held, Schedule }
import ./search/booked_week { BookedSearch }

pub fn tidy(edit schedule: Schedule, charges: Charges) {
  claim schedule.table == old schedule.table and schedule.held == old schedule.held

  counts = copy schedule.held
  while put_back_some(edit schedule, charges) {}
  schedule = with_loose_blocks_freed(schedule)
  if schedule.held != counts { panic("tidying costs nobody a block") }
}

// Returns true if it put any block back.
fn put_back_some(edit schedule: Schedule, charges: Charges) -> Bool {
  claim schedule.table == old schedule.table

  table = copy schedule.table
  search = BookedSearch.for_tidying(schedule.held.size)
  var has_changed = false
  for request, places in table.agreed.booked {
    missing = places.filter(place => not schedule.held_in(place).has(Held { request, place }))
    var elsewhere = schedule.held[request] - (table.agreed.count_for(request) - missing.size)
    for place in missing {
      if elsewhere == 0 { break }
      schedule =
        with_put_back(Held { request, place }, schedule, copy search, charges) else continue
      elsewhere -= 1
      has_changed = true
    }
  }

  has_changed
}

// Returns none unless the work that's there now has other room, without moving any booked block.
fn with_put_back(
  block: Held,
  before: Schedule,
  take search: BookedSearch,
  charges: Charges,
) -> Schedule? {
  proved require before.table.has_stretch(block.request, block.place.assistant, block.place.span)
  claim if result is some(after) { after.table == before.table }

  var schedule = copy before
  var losers = before.requests_in(block.place.assistant, block.place.span)
  for place in cover.in_the_way(before, block.request, block.place) {
    schedule.release(Held { ..block, place })
    losers.push(block.request)
  }

  schedule.cut(block.request, block.place)
  for loser in losers {
    if schedule.held[loser] < before.held[loser]
        and not search.relocate(edit schedule, charges, loser) {
      return none
    }
  }

  schedule.drop_around_booked(charges.blocks_paid_for())
  schedule
}

// True if it's a usual block that the Matching may move again.
fn is_loose(block: Held, schedule: Schedule) -> Bool {
  schedule.table.diaries[block.place.assistant].has_start(block.place.span.start)
    and not schedule.is_as_booked(block)
    and cover.may_loosen(schedule, block.request)
}

// Making room cuts each block that it moves. This fills the same week again, with the usual blocks
// that aren't booked ones free to move.
fn with_loose_blocks_freed(before: Schedule) -> Schedule {
  claim result.table == before.table

  var schedule = before.cleared(), loose = List<Size>()
  for block in before.all_held() {
    if is_loose(block, before) {
      loose.push(block.request)
    } else if schedule.table.is_open_to(block.request, block.place) {
      schedule.cut(block.request, block.place)
    } else {
      panic("only a loose block can be outside its request's stretches")
    }
  }

  for request in loose {
    if not schedule.add_usual(request) { panic("these blocks have fitted together before") }
  }

  schedule
}
