// Checks plans of generated weeks that use all seven days, several zones, night shifts and clock
// changes. The checks have their own table of zones, and use none of the library's helpers.
import time { TimeOfDay }
import ./hours { Hours, Weekday }
import ./ledger { Lot }
import ./planner { Plan }
import ./samples { date, lot }
import ./spans { Span }
import ./week { Assistant, Client, Request, Week }

// Time is counted in ticks of a quarter of an hour, from midnight UTC on Monday 2027-01-04.
const day_ticks = 96

fn moment_of(tick: Int) -> Moment { date("2027-01-04").start_of_day() + tick * 15m }

fn tick_of(moment: Moment) -> Int { (moment - moment_of(0)) / 15m }

// Each zone's offset in winter, and the ticks between which its clocks are an hour ahead of that.
table Place  | zone: Str            | offset: Int | summer_from: Int | summer_to: Int {
  london     | "Europe/London"      | 0           | 83 * 96 + 4      | 300 * 96 + 4
  new_york   | "America/New_York"   | -20         | 69 * 96 + 28     | 307 * 96 + 24
  kathmandu  | "Asia/Kathmandu"     | 23          | 0                | 0
  kiritimati | "Pacific/Kiritimati" | 56          | 0                | 0
}

fn Place.clock(self, tick: Int) -> Int {
  tick + @offset + if @summer_from <= tick < @summer_to { 4 } else { 0 }
}

// The latest time that the clocks have shown, since one that they show twice counts the first time.
fn Place.reached(self, tick: Int) -> Int {
  if tick < @summer_to { @clock(tick) } else { max(@clock(tick), @clock(@summer_to - 1)) }
}

// Weeks that start on different weekdays, with the clocks changing on their first day, their last
// or in between.
table Season       | first_day: Int {
  winter           | 7
  new_york_forward | 63
  london_forward   | 80
  london_back      | 300
  new_york_back    | 303
}

type Few = Int where 0 <= it <= 11
type Day = Int where 0 <= it <= 7
type Who = Int where 0 <= it < 3

// Hours begin `delay` after the world's `busy_hour` in UTC, so that distant zones still meet.
data Routine { place: Place, is_day_off: [Bool; 7], delay: Few, length: Few }
data When { day: Day, delay: Few }
data Worker { routine: Routine, away: When, away_for: Few, untrained: Who? }
data Buyer { routine: Routine, guaranteed: Few, rollover: Few, buys_extras: Bool }
data Ask { who: Who, size: Few, opens: When, is_late: Bool, due: When?, is_rush: Bool }

data World {
  season: Season,
  agency: Place,
  busy_hour: Few,
  block: Int,
  workers: [Worker; 2],
  buyers: [Buyer; 3],
  asks: [Ask; 6],
} where 1 <= block <= 4

fn Ask.minutes(self) -> Int { 20 + 50 * @size }

fn World.tick(self, when: When) -> Int {
  (@season.first_day + when.day) * day_ticks + 4 * @busy_hour + when.delay
}

// Most requests open early in the week, and some before it.
fn World.opens(self, ask: Ask) -> Int { @tick(ask.opens) - (ask.opens.day / 2 + 1) * day_ticks }

fn World.fills_its_dates(self, ask: Ask) -> Bool {
  not ask.is_late and ask.due is some(due) and 15 * (@tick(due) + 8 - @opens(ask)) == ask.minutes()
}

fn World.clock_in(self, routine: Routine) -> Int {
  (4 * @busy_hour + routine.delay + routine.place.offset).floor_mod(day_ticks)
}

fn time_of_day(tick: Int) -> TimeOfDay {
  TimeOfDay.of(tick / 4 % 24, tick % 4 * 15, 0) else panic("a time of day")
}

fn World.hours(self, routine: Routine) -> List<Hours> {
  days = Weekday.all.filter(day => not routine.is_day_off[Int(day)])
  from = @clock_in(routine)
  [Hours { days, from: time_of_day(from), to: time_of_day(from + 8 + routine.length) }]
}

// Everything prepaid expires with the week, so what isn't spent or extended is lost.
fn World.week(self) -> Week {
  starts = date("2027-01-04").plus_days(@season.first_day) else panic("a day in 2027")
  cutoff = starts.start_of_day() - 48h
  assistants = List.filled_by(2, at => {
    worker = @workers[at]
    away = @tick(worker.away)
    Assistant {
      name: "{at}",
      zone: worker.routine.place.zone,
      hours: @hours(worker.routine),
      time_off: [Span { start: moment_of(away), end: moment_of(away + 1 + worker.away_for) }],
      trained_on: [0, 1, 2].filter(who => worker.untrained != who).map(who => "{who}"),
    }
  })

  clients = List.filled_by(3, at => {
    buyer = @buyers[at]
    lots = [lot(:guaranteed, 40 * buyer.guaranteed), lot(:rollover, 40 * buyer.rollover)]
    Client {
      name: "{at}",
      zone: buyer.routine.place.zone,
      hours: @hours(buyer.routine),
      balance: lots.map(each_lot => Lot { ..each_lot, expires: starts }),
      buys_extras: buyer.buys_extras,
    }
  })

  requests = List.filled_by(6, at => {
    ask = @asks[at]
    Request {
      id: "{at}",
      client: "{ask.who}",
      minutes: ask.minutes(),
      asked_at: if ask.is_late { moment_of(@opens(ask)) } else { cutoff },
      not_before: if ask.is_late { none } else { moment_of(@opens(ask)) },
      due: ask.due.map(due => moment_of(@tick(due) + 8)),
      is_rush: ask.is_rush,
    }
  })

  block_minutes = 15 * @block
  Week { starts, zone: @agency.zone, cutoff, block_minutes, assistants, clients, requests }
}

fn World.is_in_hours(self, routine: Routine, tick: Int) -> Bool {
  since = routine.place.reached(tick) - @clock_in(routine)
  since % day_ticks < 8 + routine.length and not routine.is_day_off[since / day_ticks % 7]
}

// The ticks of the week that suit the ask's client.
fn World.open_ticks(self, ask: Ask) -> List<Int> {
  end = ask.due.map(due => @tick(due) + 8) else (@season.first_day + 8) * day_ticks
  var open = List<Int>()
  for tick in @opens(ask)..end {
    is_in_week = 0 <= @agency.reached(tick) / day_ticks - @season.first_day < 7
    if is_in_week and @is_in_hours(@buyers[ask.who].routine, tick) { open.push(tick) }
  }

  open
}

fn World.is_at_work(self, worker: Worker, tick: Int) -> Bool {
  @is_in_hours(worker.routine, tick) and not (0 <= tick - @tick(worker.away) <= worker.away_for)
}

// The ticks at which a whole block of these ticks begins.
fn World.starts_in(self, ticks: [Int]) -> List<Int> {
  var starts = List<Int>()
  for at, tick in ticks {
    if ticks.get(at + @block - 1) == tick + @block - 1 { starts.push(tick) }
  }

  starts
}

data Worked { worker: Int, start: Int, ask: Int }

fn World.blocks_of(self, made: Plan) -> List<Worked> {
  var blocks = List<Worked>()
  for worker, rota in made.rotas {
    var free_from = 0
    for work in rota.assignments {
      ask = work.request.to_int() else panic("an id is a number")
      (from, to) = (tick_of(work.start), tick_of(work.end))
      expect work.start == moment_of(from) and work.end == moment_of(to)
      expect free_from <= from < to and (to - from) % @block == 0
      expect work.client == "{@asks[ask].who}"
      for start in from..to by @block { blocks.push(Worked { worker, start, ask }) }
      free_from = to
    }
  }

  blocks
}

// The minutes that an ask was served in this tier and the higher ones, with 0 for guaranteed.
fn served_down_to(made: Plan, number: Int, tier: Int) -> Int {
  served = made.outcomes[number].served
  [served.guaranteed, served.rollover, served.extra][..tier + 1].sum()
}

fn World.sum_for(self, who: Int, amount: fn(Int) -> Int) -> Int {
  [0, 1, 2, 3, 4, 5].sum(number => if @asks[number].who == who { amount(number) } else { 0 })
}

fn World.next_tier(self, made: Plan, who: Int) -> Int? {
  buyer = @buyers[who]
  used = @sum_for(who, number => served_down_to(made, number, 2))
  [
    used < 40 * buyer.guaranteed,
    used < 40 * (buyer.guaranteed + buyer.rollover),
    buyer.buys_extras,
  ].find(true)
}

test "in any zone and on any day, work is within hours and no tier is passed over" (world: World) {
  made = planner.plan(world.week())
  blocks = world.blocks_of(made)
  length = 15 * world.block
  for number, ask in world.asks {
    minutes = served_down_to(made, number, 2)
    own = blocks.filter(block => block.ask == number)
    expect own.size == minutes.ceil_div(length) and minutes <= ask.minutes()

    open = world.open_ticks(ask)
    for at, worker in world.workers {
      usable = open.filter(tick => worker.untrained != ask.who and world.is_at_work(worker, tick))
      starts = world.starts_in(usable)
      expect own.all(block => block.worker != at or starts.has(block.start))

      if minutes == ask.minutes() { continue }
      tier = world.next_tier(made, ask.who) else continue
      for start in starts {
        has_somebody = own.any(block => (block.start - start).abs() < world.block)
        if has_somebody and world.fills_its_dates(ask) { continue }
        lost =
          blocks.filter(block => block.worker == at and (block.start - start).abs() < world.block)
        expect lost.any(one => {
          left = blocks.count(other => other.ask == one.ask and not lost.has(other))
          left * length < served_down_to(made, one.ask, tier)
        })
      }
    }
  }
}

test "in any zone and on any day, a client loses just what they would with endless staff" (
  world: World,
) {
  made = planner.plan(world.week())
  for who, buyer in world.buyers {
    would_serve = world.sum_for(who, number => {
      ask = world.asks[number]
      is_owed = not ask.is_late and not world.starts_in(world.open_ticks(ask)).is_empty()
      if is_owed { ask.minutes() } else { served_down_to(made, number, 2) }
    })

    expect made.accounts[who].statement.expired.sum(each_lot => Int(each_lot.minutes))
      == max(40 * (buyer.guaranteed + buyer.rollover) - would_serve, 0)
  }
}
