// A search among the lower tiers' booked work can miss room that it would find without it. So if
// anybody is refused, the tier is shared a second time with that work cleared away.
part of sharing

// Shares the tier, and again if anybody is refused. The better share stands.
fn Shares.keep_better_share(edit self, tier: Tier, edit schedule: Schedule) {
  proved require @charges.fit_in(schedule.held, :extra)
  claim carries_on(@charges, schedule, old @charges, old schedule)

  var second = copy self, cleared = copy schedule
  if not @play_rounds(tier, edit schedule, :extra) { return }
  second.drop_unwanted(edit cleared, tier)
  _ = second.play_rounds(tier, edit cleared, tier)
  if second.worth(tier) <= @worth(tier) { return }
  self = second
  schedule = cleared
  @restore_booked(edit schedule)
}

// True if any client who has booked work could pay for it in a lower tier.
fn Shares.may_have_booked_below(self, tier: Tier, agreed: Agreed) -> Bool {
  for request, places in agreed.booked {
    allowance = @charges.allowance_for(request)
    if not places.is_empty() and allowance.left_down_to(:extra) > allowance.left_down_to(tier) {
      return true
    }
  }

  false
}

// The minutes that are served in this tier and the higher ones, and how many of those are rushes'.
fn Shares.worth(self, tier: Tier) -> (Int, Int) {
  var all = 0, rushed = 0
  for at, served in @charges.served {
    all += served.down_to(tier).total()
    if @charges.week.requests[at].is_rush { rushed += served.down_to(tier).total() }
  }

  (all, rushed)
}

// Gives the work whose turn hasn't come its booked blocks again, wherever they're still idle.
fn Shares.restore_booked(self, edit schedule: Schedule) {
  proved require @charges.fit_in(schedule.held, :extra)
  claim schedule.table == old schedule.table and @charges.fit_in(schedule.held, :extra)

  table = copy schedule.table
  for request, places in table.agreed.booked {
    for place in places {
      if schedule.held[request] < table.agreed.count_for(request)
          and schedule.held_in(place).is_empty()
          and cover.in_the_way(schedule, request, place).is_empty() {
        schedule.cut(request, place)
      }
    }
  }

  if not @charges.have_blocks(schedule.held) { panic("taking idle time costs nobody a block") }

  @drop_unwanted(edit schedule, :extra)
}
