// Plans small generated weeks, edits them and plans them again. The checks use only the drawn
// numbers and the plans, and none of the library's own helpers.
import random
import ./planner { Plan, plan }
import ./replan { Replan }
import ./rota { Assignment }
import ./ticks { Job, Piece, Retainer, Shift, moment_of, week_in_ticks }
import ./week { InvalidWeek, Week }

// Times and amounts are both in ticks.
const day_ticks = 30

data Buyer { guaranteed: Int, rollover: Int, buys_extras: Bool }
data Ask { id: Int, who: Int, size: Int, from: Int, to: Int, is_rush: Bool }
data World { workers: List<Shift>, buyers: List<Buyer>, asks: List<Ask>, now: Int = 0 }

// Every time and amount that's drawn is a multiple of `step`.
// With `has_exact_dates`, half of the asks fill their dates exactly.
type Dice { rng: random.Rng, step: Int, has_exact_dates: Bool = false }

fn Dice.ticks(edit self, least: Int, most: Int) -> Int {
  least + @step * @rng.below((most - least) / @step + 1)
}

fn Dice.one_in(edit self, count: Int) -> Bool { @rng.below(count) == 0 }

fn Dice.ask(edit self, id: Int, rush_odds: Int) -> Ask {
  from = if @one_in(3) { 0 } else { @ticks(0, 12) }
  size = @ticks(@step, 9)
  who = @rng.below(4)
  length = if @has_exact_dates and @one_in(2) { size } else { @ticks(3, 15) }
  Ask { id, who, size, from, to: from + length, is_rush: @one_in(rush_odds) }
}

fn Ask.fills_its_dates(self) -> Bool { @to - @from == @size }

fn Dice.buyer(edit self) -> Buyer {
  Buyer { guaranteed: @ticks(0, 12), rollover: @ticks(0, 3), buys_extras: @one_in(2) }
}

fn Dice.world(edit self) -> World {
  var world = World { workers: [], buyers: [], asks: [] }
  for _ in 0..2 {
    (from, to) = (@ticks(0, 6), @ticks(12, 15))
    world.workers.push(Shift { from, to, off_from: 90, off_to: 93, untrained: @rng.below(8) })
  }

  for _ in 0..4 { world.buyers.push(@buyer()) }
  for id in 0..5 { world.asks.push(@ask(id, 6)) }

  world
}

fn Dice.edited(edit self, take world: World) -> World {
  world.now = if @one_in(2) { 0 } else { @rng.below(12) }
  for id in 5..5 + @rng.below(4) { world.asks.push(@ask(id, 2)) }

  if @one_in(3) {
    world.workers[0].off_from = @ticks(0, 12)
    world.workers[0].off_to = world.workers[0].off_from + @ticks(3, 6)
  }

  if @one_in(5) { world.workers[1].to += @ticks(0, 6) }
  if @one_in(5) { world.buyers[0] = @buyer() }
  if @one_in(5) { world.asks[1] = Ask { ..@ask(1, 2), who: world.asks[1].who } }
  if @one_in(5) { _ = world.asks.remove(0) }
  world
}

fn World.week(self) -> Week {
  retainers = @buyers.map(buyer => Retainer {
    guaranteed: 10 * buyer.guaranteed,
    rollover: 10 * buyer.rollover,
    buys_extras: buyer.buys_extras,
  })

  week_in_ticks(@workers, retainers, @asks.map(ask => {
    Job {
      id: ask.id,
      who: ask.who,
      minutes: 10 * ask.size,
      from: ask.from,
      to: ask.to,
      is_rush: ask.is_rush,
    }
  }))
}

fn pieces_of(worker: Str, work: Assignment) -> List<Piece> {
  (from, to) = ((work.start - moment_of(0)) / 10m, (work.end - moment_of(0)) / 10m)
  expect work.start == moment_of(from) and work.end == moment_of(to)
  expect from < to and (to - from) % 3 == 0
  List.filled_by((to - from) / 3, at => Piece {
    worker: worker.to_int() else panic("a name is a number"),
    start: from + 3 * at,
    ask: work.request.to_int() else panic("an id is a number"),
  })
}

fn pieces_in(made: Plan) -> List<Piece> {
  made.rotas.flat_map(each => each.assignments.flat_map(work => pieces_of(each.assistant, work)))
}

fn count_for(ask: Ask, pieces: [Piece]) -> Int { pieces.count(piece => piece.ask == ask.id) }

// True if the place is for an ask that fills its dates, and has another assistant for some of that
// time.
fn World.doubles_up(self, place: Piece, pieces: [Piece]) -> Bool {
  @asks.any(ask => ask.id == place.ask and ask.fills_its_dates()) and pieces.any(piece => {
    piece.ask == place.ask
      and piece.worker != place.worker
      and (piece.start - place.start).abs() < 3
  })
}

fn World.is_off(self, piece: Piece) -> Bool {
  worker = @workers[piece.worker]
  piece.start < worker.from
    or piece.start + 3 > worker.to
    or worker.off_from - 3 < piece.start < worker.off_to
}

fn World.allows(self, piece: Piece) -> Bool {
  ask = @asks.first_where(each => each.id == piece.ask) else return false
  @workers[piece.worker].untrained != ask.who
    and ask.from <= piece.start <= ask.to - 3
    and not @is_off(piece)
}

fn World.places_for(self, ask: Ask, step: Int) -> List<Piece> {
  var places = List<Piece>()
  for worker in 0..2 {
    for start in @now.round_up(step)..day_ticks by step {
      place = Piece { worker, start, ask: ask.id }
      if @allows(place) { places.push(place) }
    }
  }

  places
}

// The week after its edits, the blocks that it was given, and its new plan.
data Story { world: World, begun: List<Piece>, booked: List<Piece>, given: List<Piece>, made: Plan }

// Returns none if the week is refused, which it expects only for begun work that the edits undid.
fn story(seed: Int, step: Int, has_exact_dates: Bool) -> Story? {
  var dice = Dice { rng: random.new(seed), step, has_exact_dates }
  first = dice.world()
  printed = plan(first.week())
  world = dice.edited(first)
  given = pieces_in(printed)
  expect not given.any(piece => first.doubles_up(piece, given))
  begun = given.filter(piece => piece.start < world.now and not world.is_off(piece))
  is_undone = not begun.all(piece => world.allows(piece))
    or world.asks.any(ask => count_for(ask, begun) > ask.size.ceil_div(3))

  made = plan(Week {
    ..world.week(),
    replan: Replan(moment_of(world.now), printed.rotas),
  }) catch e {
    buyer = world.buyers[0]
    cost = world.asks.sum(ask => Int(ask.who == 0) * min(3 * count_for(ask, begun), ask.size))
    is_dear = buyer != first.buyers[0] and cost > buyer.guaranteed + buyer.rollover
    expect is_undone
      or e is :unpaid(_, _) and (is_dear or world.asks.all(ask => ask != first.asks[1]))
    return none
  }

  expect not is_undone
  booked = world.asks.flat_map(ask => {
    fitting = given.filter(
      piece => piece.ask == ask.id and piece.start >= world.now and world.allows(piece)
    )
    var kept = List<Piece>()
    for piece in fitting.sorted_by(each => each.start) {
      if not world.doubles_up(piece, begun + kept) { kept.push(piece) }
    }

    copy kept.first_items(ask.size.ceil_div(3) - count_for(ask, begun))
  })

  Story { world, begun, booked, given, made }
}

// The minutes that an ask was served in this tier and the higher ones, with 0 for guaranteed.
fn Story.served(self, ask: Ask, tier: Int = 2) -> Int {
  outcome = @made.outcomes.first_where(each => each.request == "{ask.id}") else panic("it's listed")
  [outcome.served.guaranteed, outcome.served.rollover, outcome.served.extra][..tier + 1].sum()
}

fn Buyer.tier_after(self, used: Int) -> Int? {
  [used < @guaranteed, used < @guaranteed + @rollover, @buys_extras].find(true)
}

fn Story.expect_true_changes(self) {
  listed = @made.changes else panic("the week has `replan`")
  var pieces = copy @given
  for at, each in listed {
    for piece in pieces_of(each.assistant, each.work()) {
      expect @given.has(piece) == (each.change is :dropped)
      expect pieces_in(@made).has(piece) == (each.change is :added)
      if each.change is :added {
        pieces.push(piece)
      } else {
        pieces.retain(other => other != piece)
      }
    }

    expect listed[..at].all(before => {
      (before.assistant, before.start, Int(before.change))
          < (each.assistant, each.start, Int(each.change))
        and (before.assistant, before.request, before.change, before.end)
          != (each.assistant, each.request, each.change, each.start)
    })
  }

  expect pieces.sorted_by(piece => (piece.worker, piece.start)) == pieces_in(@made)
}

fn Story.expect_old_rules(self) {
  pieces = pieces_in(@made)
  expect pieces.all(
    piece => @world.allows(piece) and pieces.count(other => other.overlaps(piece)) == 1
  )
  expect pieces.all(piece => @begun.has(piece) or not @world.doubles_up(piece, pieces))
  for ask in @world.asks {
    expect count_for(ask, pieces) == @served(ask).ceil_div(30) and @served(ask) <= 10 * ask.size
    used = @world.asks.sum(other => if other.who == ask.who { @served(other) } else { 0 })
    tier = @world.buyers[ask.who].tier_after(used / 10) else continue
    if @served(ask) == 10 * ask.size { continue }
    for place in @world.places_for(ask, 1) {
      if @begun.any(piece => piece.overlaps(place)) or @world.doubles_up(place, pieces) { continue }
      kept = pieces.filter(piece => not piece.overlaps(place))
      expect @world.asks.any(other => 30 * count_for(other, kept) < @served(other, tier))
        or count_for(ask, kept) < count_for(ask, pieces)
    }
  }
}

fn expect_rules(seed: Int, has_exact_dates: Bool) {
  told = story(seed, 1, has_exact_dates) else return
  expect pieces_in(told.made).filter(piece => piece.start < told.world.now) == told.begun
  told.expect_true_changes()
  told.expect_old_rules()

  // The answer can be planned again in turn, even at an earlier moment.
  now = moment_of(seed.floor_mod(18) - 1)
  expect plan(Week { ..told.world.week(), replan: Replan(now, told.made.rotas) }) succeeds
}

test "a new plan keeps begun work and every old rule, and lists just what changed" (
  seed: u32,
  has_exact_dates: Bool,
) {
  expect_rules(seed, has_exact_dates)
}

test "so do those of three thousand edited mornings" {
  set_time_limit(120s)
  has_exact_dates = each(false, true)
  for seed in 0..3_000 { expect_rules(seed, has_exact_dates) }
}

// Tries every way to give each entry of `wanted` one of its places, beside those that are taken.
fn World.can_fit(self, wanted: [List<Piece>], taken: [Piece]) -> Bool {
  open = wanted.map(places => {
    places.filter(
      place => not taken.any(piece => piece.overlaps(place)) and not @doubles_up(place, taken)
    )
  })

  // An ask's places depend on one another only if it fills its dates. A matching seats the rest.
  if not can_seat(open) { return false }
  at = open.find_where(
    places => @asks.any(ask => ask.id == places[0].ask and ask.fills_its_dates())
  ) else return true
  open[at].any(place => @can_fit(open[..at] + open[at + 1..], taken + [place]))
}

// Gives each entry of `wanted` one of its places, by moving the others as often as it takes.
fn can_seat(wanted: [List<Piece>]) -> Bool {
  var seats = Map<(Int, Int), Int>()
  for number in 0..wanted.size {
    var seen = Set<(Int, Int)>()
    if not seat(number, wanted, edit seats, edit seen) { return false }
  }

  true
}

fn seat(
  number: Int,
  wanted: [List<Piece>],
  edit seats: Map<(Int, Int), Int>,
  edit seen: Set<(Int, Int)>,
) -> Bool {
  for place in wanted[number] {
    key = (place.worker, place.start)
    if seen.has(key) { continue }
    seen.add(key)
    if copy seats.get(key) is some(other) and not seat(other, wanted, edit seats, edit seen) {
      continue
    }

    seats[key] = number
    return true
  }

  false
}

// Plays the turns a block at a time, and returns an entry for each block that's given. They go by
// tier, then booked rushes, other rushes, other booked work and the rest, and then by who has had
// least.
fn Story.slow_turns(self) -> List<Ask> {
  var given = @world.asks.flat_map(ask => List.filled(count_for(ask, @begun), ask))
  var wanted = List<List<Piece>>(), waiting = copy @world.asks, bumped = List<Ask>()
  loop {
    var bids = List<(Int, Int, Int, Int)>()
    for who, buyer in @world.buyers {
      used = 3 * given.count(ask => ask.who == who)
      tier = buyer.tier_after(used) else continue
      theirs = waiting.filter_map(ask => {
        had = given.count(each => each == ask)
        is_new = bumped.has(ask) or had >= count_for(ask, @begun + @booked)
        standing = 2 * Int(not ask.is_rush) + Int(is_new)
        if ask.who == who and 3 * had < ask.size { (standing, ask.to, ask.id) } else { none }
      })

      if theirs.min() is some((standing, _, id)) { bids.push((tier, standing, used, id)) }
    }

    (_, standing, _, id) = bids.min() else return given
    ask = copy (waiting.first_where(each => each.id == id) else panic("it made the bid"))
    places = @world.places_for(ask, 3)
    if @world.can_fit(wanted + [places], @begun) {
      wanted.push(places)
      given.push(ask)
    } else if standing % 2 == 0 and 3 * count_for(ask, @begun + @booked) < ask.size {
      bumped.push(ask)  // What it wants beyond its booked blocks still has a turn.
    } else {
      waiting.retain(each => each != ask)
    }
  }
}

fn expect_order_and_no_needless_move(seed: Int, has_exact_dates: Bool) {
  told = story(seed, 3, has_exact_dates) else return
  pieces = pieces_in(told.made)
  given = told.slow_turns()
  for ask in told.world.asks {
    expect count_for(ask, pieces) == given.count(each => each == ask)
  }

  // No block that moved could have stayed, with the other booked ones left as they are.
  kept = told.booked.filter(piece => pieces.has(piece))
  loose = pieces.filter(piece => not kept.has(piece) and not told.begun.has(piece))
  for left in told.booked.filter(piece => not kept.has(piece)) {
    moved = loose.find_where(piece => piece.ask == left.ask) else continue
    others = (loose[..moved] + loose[moved + 1..]).map(piece => {
      ask = told.world.asks.first_where(each => each.id == piece.ask) else panic("it's served")
      told.world.places_for(ask, 3)
    })

    expect not told.world.can_fit(
      (kept + [left]).map(piece => List.filled(1, piece)) + others,
      told.begun,
    )
  }
}

test "on the usual blocks, time goes in the order of the turns and no block moves needlessly" {
  set_time_limit(120s)
  has_exact_dates = each(false, true)
  for seed in 0..5_000 { expect_order_and_no_needless_move(seed, has_exact_dates) }
}

fn guaranteed_in(made: Plan) -> Int { made.outcomes.sum(outcome => outcome.served.guaranteed) }

// Amounts are whole blocks, since a block that's only part guaranteed may keep its time.
fn expect_no_cost_from_booked_extras(seed: Int) {
  var dice = Dice { rng: random.new(seed), step: 1 }
  var world = dice.world()
  for edit buyer in world.buyers {
    guaranteed = if dice.one_in(3) { 0 } else { buyer.guaranteed.round_up(3) }
    buyer = Buyer { guaranteed, rollover: 0, buys_extras: true }
  }

  for id in 5..8 { world.asks.push(dice.ask(id, 3)) }

  for edit ask in world.asks { ask.size = ask.size.round_up(3) }

  printed = plan(World { ..world, asks: copy world.asks[..5] }.week())
  given = Week { ..world.week(), replan: Replan(moment_of(0), printed.rotas) }
  var closed = copy given
  for edit each in closed.clients { each.buys_extras = false }

  expect guaranteed_in(plan(given)) >= guaranteed_in(plan(closed))
}

test "planning again serves as many guaranteed minutes as it would if nobody bought extras" {
  set_time_limit(120s)
  for seed in 0..4_000 { expect_no_cost_from_booked_extras(seed) }
}

test "a call that has no rival is served throughout, if there's somebody for each of its blocks" {
  for seed in 0..1_000 {
    var dice = Dice { rng: random.new(seed), step: 1 }
    (from, size) = (dice.ticks(0, 6), 3 * dice.ticks(2, 4))
    call = Ask { id: 0, who: 0, size, from, to: from + size, is_rush: false }
    var world = World { ..dice.world(), asks: [call] }
    world.buyers[0].buys_extras = true
    for edit worker in world.workers {
      worker.off_from = dice.ticks(0, 15)
      worker.off_to = worker.off_from + dice.ticks(1, 3)
    }

    starts = world.places_for(call, 1).map(place => place.start)
    has_staff = List.filled_by(size / 3, at => from + 3 * at).all(start => starts.has(start))
    for replan in [none, some(Replan(moment_of(0), []))] {
      expect (plan(Week { ..world.week(), replan }).outcomes[0].unserved == 0) == has_staff
    }
  }
}
