// Finds a block whose move, to any other time that suits it, would leave room for a claimant.
part of finished_week

// Where blocks could move to, as a tier's search begins. Once that has changed the week this may
// miss a move, which the next pass then finds.
type Leeway {
  table: Frozen<Timetable>,
  is_firm: List<Bool>,  // For each request, whether it's sure to need all of its blocks.
  // For each assistant, the time that has no firm block, or room for another block beside one. No
  // move ends anywhere else, and a crowded week has little of it, which keeps the search fast.
  slack: List<List<Span>>,
  places: List<List<Stretch>?>,  // For each request that has been asked to move.
}
  claim every request, known in @places {
    if known is some(places) { are_blocks_for(places, request, @table) }
  }

spec fn are_blocks_for(places: [Stretch], request: Size, table: Timetable) -> Bool {
  every place in places {
    table.has_stretch(request, place.assistant, place.span)
      and place.span.length() == table.block_length
  }
}

fn Leeway.new(charges: Charges, schedule: Schedule, tier: Tier) -> Leeway {
  claim result.table == schedule.table

  is_firm = List.filled_by(schedule.held.size, request => {
    served = charges.served[request]
    may_be_top_up = tier is :guaranteed and served.extra > 0
    not may_be_top_up
      and served.down_to(tier).total() > (schedule.held[request] - 1) * charges.week.block_minutes
  })

  Leeway {
    table: schedule.table,
    slack: List.filled_by(
      schedule.diaries.size,
      assistant => slack_of(assistant, schedule, is_firm),
    ),
    is_firm,
    places: List<List<Stretch>?>.filled(schedule.held.size, none),
  }
}

fn slack_of(assistant: Size, schedule: Schedule, is_firm: [Bool]) -> List<Span> {
  var slack = List<Span>()
  for shift in schedule.table.at_work[assistant] {
    blocks = schedule.diaries[assistant].blocks_in(shift)
    firm = blocks.filter(block => schedule.request_in(block) is some(holder) and is_firm[holder])
    if firm.is_empty() { slack.push(shift) }
    for at in 0..firm.size {
      around = Span {
        start: firm.get(at - 1)?.span.end else shift.start,
        end: firm.get(at + 1)?.span.start else shift.end,
      }

      if around.length() >= 2 * schedule.table.block_length { slack.push(around) }
    }
  }

  spans.merge(slack)
}

// Returns the new times for a block of the mover's that no other request's firm block is in.
fn Leeway.places_for(edit self, mover: Size, schedule: Schedule) -> List<Stretch> {
  proved require schedule.table == @table
  claim @table == old @table and are_blocks_for(result, mover, @table)

  if @places[mover] is some(known) { return known }
  var places = List<Stretch>()
  for stretch in @table.openings[mover].stretches {
    diary = schedule.diaries[stretch.assistant]
    for slack in @slack[stretch.assistant] {
      within = slack.shared_with(stretch.span) else continue
      for span in diary.places_in(within, @table.block_length) {
        is_open = diary.blocks_in(span).all(block => {
          holder = schedule.request_in(block) else return true
          if holder == mover { block.span != span } else { not @is_firm[holder] }
        })

        if is_open { places.push(Stretch { ..stretch, span }) }
      }
    }
  }

  @places[mover] = places
  places
}

// Returns a request, the time to move one of its blocks to, and the room that this leaves.
fn Claimant.find_move(self, edit leeway: Leeway) -> (Size, Stretch, Stretch)? {
  proved require leeway.table == @schedule.table
  claim leeway.table == old leeway.table
  claim if result is some((mover, place, _)) {
    are_blocks_for([place], mover, leeway.table) and @may_move(mover, place)
  }

  length = @schedule.table.block_length
  for stretch in cover.time_left(@schedule, @request) {
    diary = @schedule.diaries[stretch.assistant]
    for block in diary.blocks_in(stretch.span) {
      mover = @schedule.request_in(block) else continue
      if leeway.places[mover] is some([]) { continue }
      near = Span {
        start: max(block.span.start - length, stretch.span.start),
        end: min(block.span.end + length, stretch.span.end),
      }

      for span in diary.places_in(near, length) {
        if not span.overlaps(block.span) { continue }
        if not @can_lose(@schedule.requests_in(stretch.assistant, span), mover) { continue }
        wanted = Stretch { ..stretch, span }
        for place in leeway.places_for(mover, @schedule) {
          // A call's own block goes first to where it overlaps itself, which uncovers the other
          // time.
          is_own = mover == @request and @schedule.table.calls.blocks_interfere(mover)
          (moved, room) = if is_own { (wanted, place) } else { (place, wanted) }
          added = Held { request: @request, place: wanted }
          if @has_room_for_both(room, mover, moved)
              and not cover.would_double_up(@schedule, added, Held { request: mover, place }) {
            return (mover, moved, room)
          }
        }
      }
    }
  }

  none
}

// Everybody can spare what they'd lose if the mover got a block in that place.
spec fn Claimant.may_move(self, mover: Size, place: Stretch) -> Bool {
  every other in 0..@schedule.held.size {
    not @needs(other, @schedule.count_in(place.assistant, place.span, other) - Int(other == mover))
  }
}

fn Claimant.has_room_for_both(self, wanted: Stretch, mover: Size, place: Stretch) -> Bool {
  claim if result { @may_move(mover, place) }

  if place.overlaps(wanted.assistant, wanted.span) { return false }
  var losers = @schedule.requests_in(place.assistant, place.span)
  for block in @schedule.diaries[wanted.assistant].blocks_in(wanted.span) {
    invariant every other in 0..@schedule.held.size {
      @schedule.count_in(place.assistant, place.span, other) <= losers.count(each => each == other)
    }

    is_counted = place.overlaps(wanted.assistant, block.span)
    if not is_counted and @schedule.request_in(block) is some(loser) { losers.push(loser) }
  }

  @can_lose(losers, mover)
}

// `losers` has the request in each block that would go. The mover gets one back, but is asked even
// if that's all it loses, since `find_room` will ask.
fn Claimant.can_lose(self, losers: [Size], mover: Size) -> Bool {
  claim every other: Size {
    if result {
      not @needs(other, losers.count(each => each == other) - Int(other == mover))
    }
  }

  losers.all(loser => {
    lost = losers.count(other => other == loser) - Int(loser == mover)
    if loser == @request { lost == 0 } else { @can_spare(loser, lost) }
  })
}
