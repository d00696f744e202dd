// Checks plans of small generated weeks whose hours and dates fall anywhere in a block. The checks
// use only the drawn numbers and the plan, and none of the library's own helpers.
import random
import time
import ./planner { Plan }
import ./ticks { Job, Piece, Retainer, Shift, moment_of, week_in_ticks }
import ./week { Week }

const day_ticks = 24

type Tick = Int where 0 <= it <= 11
type Length = Int where 3 <= it <= 12
type Quarters = Int where 0 <= it <= 6
type Who = Int where 0 <= it < 3

data Worker { from: Tick, length: Length, tick_off: Tick, untrained: Who? }
data Buyer { guaranteed: Quarters, rollover: Quarters, buys_extras: Bool }
data Ask { who: Who, quarters: Quarters, from: Tick, length: Length, is_rush: Bool }
data World { workers: [Worker; 2], buyers: [Buyer; 3], asks: [Ask; 5] }

fn World.week(self) -> Week {
  shifts = @workers.map(worker => Shift {
    from: worker.from,
    to: worker.from + worker.length,
    off_from: worker.tick_off,
    off_to: worker.tick_off + 1,
    untrained: worker.untrained.map(who => Int(who)),
  })

  retainers = @buyers.map(buyer => Retainer {
    guaranteed: 15 * buyer.guaranteed,
    rollover: 15 * buyer.rollover,
    buys_extras: buyer.buys_extras,
  })

  jobs = List.filled_by(5, id => {
    ask = @asks[id]
    minutes = 15 + 15 * ask.quarters
    Job {
      id,
      who: ask.who,
      minutes,
      from: ask.from,
      to: ask.from + ask.length,
      is_rush: ask.is_rush,
    }
  })

  // Clients open at tick 2.
  var given = week_in_ticks(shifts[..], retainers[..], jobs)
  for edit each in given.clients {
    each.hours[0].from = time.TimeOfDay.of(9, 20, 0) else panic("a time of day")
  }

  given
}

fn Worker.may_serve(self, ask: Ask, tick: Int) -> Bool {
  @untrained != ask.who
    and @from <= tick < @from + @length
    and tick != @tick_off
    and max(ask.from, 2) <= tick < ask.from + ask.length
}

// Such an ask has one worker at a time.
fn Ask.fills_its_dates(self) -> Bool { 10 * @length == 15 + 15 * @quarters }

// The most whole blocks that fit into the ticks that are usable.
fn count_blocks(is_usable: fn(Int) -> Bool) -> Int {
  var blocks = 0, in_a_row = 0
  for tick in 0..day_ticks {
    in_a_row = if is_usable(tick) { in_a_row + 1 } else { 0 }
    if in_a_row > 0 and in_a_row % 3 == 0 { blocks += 1 }
  }

  blocks
}

// Returns the ask that has each tick of each worker's day, and expects that to be allowed.
fn World.days_of(self, made: Plan) -> List<List<Int?>> {
  List.filled_by(2, at => {
    var day = List<Int?>.filled(day_ticks, none)
    for work in made.rotas[at].assignments {
      number = work.request.to_int() else panic("an id is a number")
      from = (work.start - moment_of(0)) / 10m
      to = (work.end - moment_of(0)) / 10m
      expect work.start == moment_of(from) and work.end == moment_of(to) and (to - from) % 3 == 0
      for tick in from..to {
        expect day[tick] is none and @workers[at].may_serve(@asks[number], tick)
        day[tick] = number
      }
    }

    day
  })
}

// The minutes that an ask was served in this tier and the higher ones, with 0 for guaranteed.
fn served_down_to(made: Plan, number: Int, tier: Int) -> Int {
  served = made.outcomes[number].served
  [served.guaranteed, served.rollover, served.extra][..tier + 1].sum()
}

fn World.can_pay(self, made: Plan, who: Int, tier: Int) -> Bool {
  buyer = @buyers[who]
  used =
    [0, 1, 2, 3, 4].filter(at => @asks[at].who == who).sum(at => served_down_to(made, at, tier))
  used < 15 * (buyer.guaranteed + if tier > 0 { buyer.rollover } else { 0 })
    or tier == 2 and buyer.buys_extras
}

// Returns each way that the day could look if others gave up blocks that they don't need for this
// tier and the higher ones. A request's blocks are alike, so any of them may be its lower tier's.
fn thinned(made: Plan, day: [Int?], number: Int, tier: Int) -> List<List<Int?>> {
  var ways: List<List<Int?>> = [copy day], tick = 0
  while tick < day_ticks {
    if day[tick] is some(other) and other != number {
      spare =
        served_down_to(made, other, 2).ceil_div(30) - served_down_to(made, other, tier).ceil_div(30)
      least = day.count(holder => holder == other) - 3 * spare
      var thinner = ways.filter(way => way.count(holder => holder == other) > least)
      for edit way in thinner { way[tick..tick + 3].fill(none) }
      ways.append(thinner)
    }

    tick += if day[tick] is none { 1 } else { 3 }
  }

  ways
}

fn World.is_passed_over(self, made: Plan, days: [List<Int?>], number: Int, tier: Int) -> Bool {
  ask = @asks[number]
  if served_down_to(made, number, 2) == 15 + 15 * ask.quarters { return false }
  if not @can_pay(made, ask.who, tier) { return false }
  for at, worker in @workers {
    had = days[at].count(holder => holder == number)
    for day in thinned(made, days[at], number, tier) {
      room = count_blocks(tick => {
        worker.may_serve(ask, tick)
          and (day[tick] is none or day[tick] == number)
          and not (ask.fills_its_dates() and days[1 - at][tick] == number)
      })

      if 3 * room != had { return true }
    }
  }

  false
}

test "nobody goes short while an assistant who could serve them is idle or on a lower tier" (
  world: World,
) {
  made = planner.plan(world.week())
  days = world.days_of(made)
  for number in 0..world.asks.size {
    minutes = served_down_to(made, number, 2)
    expect days.sum(day => day.count(holder => holder == number)) == 3 * minutes.ceil_div(30)
    expect minutes % 30 == 0 or made.outcomes[number].reason is none | some(:no_balance)
    for tier in 0..3 { expect not world.is_passed_over(made, days, number, tier) }
  }
}

test "a request is told that no assistant fits only if none could serve it" (world: World) {
  for number, outcome in planner.plan(world.week()).outcomes {
    could_serve = world.workers.any(
      worker => count_blocks(tick => worker.may_serve(world.asks[number], tick)) > 0
    )
    expect outcome.reason != if could_serve { :no_assistant } else { :agency_full }
  }
}

fn pieces_in(days: [List<Int?>]) -> List<Piece> {
  var pieces = List<Piece>()
  for worker, day in days {
    for start, holder in day {
      piece = Piece { worker, start, ask: holder else continue }
      if not pieces.any(earlier => earlier.overlaps(piece)) { pieces.push(piece) }
    }
  }

  pieces
}

fn World.places_for(self, ask: Int) -> List<Piece> {
  var places = List<Piece>()
  for number, worker in @workers {
    for start in 0..day_ticks {
      if [0, 1, 2].all(tick => worker.may_serve(@asks[ask], start + tick)) {
        places.push(Piece { worker: number, start, ask })
      }
    }
  }

  places
}

// Tries every place for the ask's next block, with every place for each block that's in its way.
fn World.fits_after_a_move(self, made: Plan, pieces: [Piece], number: Int, tier: Int) -> Bool {
  for wanted in @places_for(number) {
    for mover in pieces.filter(piece => piece.overlaps(wanted)) {
      for moved in @places_for(mover.ask).filter(place => not place.overlaps(wanted)) {
        kept = pieces.filter(piece => not piece.overlaps(wanted) and not piece.overlaps(moved))
        is_harmless = [0, 1, 2, 3, 4].all(ask => {
          blocks = kept.count(piece => piece.ask == ask) + Int(ask == mover.ask)
          30 * blocks >= served_down_to(made, ask, tier)
        })

        after = kept + [moved, wanted]
        is_doubled = after.any(one => {
          @asks[one.ask].fills_its_dates()
            and after.any(
              other => other.ask == one.ask
                and Piece { ..other, worker: 1 - other.worker }.overlaps(one)
            )
        })

        if is_harmless and not is_doubled { return true }
      }
    }
  }

  false
}

fn World.expect_no_move_helps(self) {
  made = planner.plan(@week())
  pieces = pieces_in(@days_of(made))
  for number, ask in @asks {
    if made.outcomes[number].unserved == 0 { continue }
    tier = [0, 1, 2].find_where(tier => @can_pay(made, ask.who, tier)) else continue
    expect not @fits_after_a_move(made, pieces, number, tier)
  }
}

test "nobody goes short if moving one block would make room" (world: World) {
  world.expect_no_move_helps()
}

test "nor does a call, if it's one of its own blocks that has to move to another assistant" {
  workers = [
    Worker { from: 4, length: 10, tick_off: 1, untrained: none },
    Worker { from: 3, length: 8, tick_off: 7, untrained: 1 },
  ]
  buyers = [
    Buyer { guaranteed: 4, rollover: 1, buys_extras: false },
    Buyer { guaranteed: 2, rollover: 2, buys_extras: true },
    Buyer { guaranteed: 5, rollover: 2, buys_extras: true },
  ]
  asks = [
    Ask { who: 0, quarters: 4, from: 7, length: 7, is_rush: false },
    Ask { who: 0, quarters: 2, from: 3, length: 8, is_rush: false },
    Ask { who: 1, quarters: 1, from: 7, length: 10, is_rush: false },
    Ask { who: 2, quarters: 5, from: 7, length: 9, is_rush: false },
    Ask { who: 0, quarters: 5, from: 1, length: 8, is_rush: true },
  ]
  World { workers, buyers, asks }.expect_no_move_helps()
}

fn draw_world(edit rng: random.Rng) -> World {
  var workers = List<Worker>(), buyers = List<Buyer>(), asks = List<Ask>()
  for _ in 0..2 {
    workers.push(Worker {
      from: rng.below(6),
      length: 6 + rng.below(7),
      tick_off: rng.below(12),
      untrained: Who.of(rng.below(6)),
    })
  }

  for _ in 0..3 {
    buyers.push(Buyer {
      guaranteed: rng.below(7),
      rollover: rng.below(3),
      buys_extras: rng.below(3) > 0,
    })
  }

  for _ in 0..5 {
    asks.push(Ask {
      who: rng.below(3),
      quarters: rng.below(7),
      from: rng.below(12),
      length: 3 + rng.below(10),
      is_rush: rng.below(8) == 0,
    })
  }

  World {
    workers: [workers[0], workers[1]],
    buyers: [buyers[0], buyers[1], buyers[2]],
    asks: [asks[0], asks[1], asks[2], asks[3], asks[4]],
  }
}

// Some moves matter in only one week of several thousand, which generated inputs would seldom
// reach.
test "nor in any of ten thousand crowded mornings" {
  set_time_limit(120s)
  var rng = random.new(1)
  for _ in 0..10_000 { draw_world(edit rng).expect_no_move_helps() }
}
