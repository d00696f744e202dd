// The search for room between the usual blocks in a week that has nothing booked, in that week's
// turns (see search.stet). It takes the first time that has room, and costs nobody a block.
part fresh_lemmas

import ../cover
import ../diary { Block, Use, counts_in_slice }
import ../matching { Matching }
import ../schedule { Schedule }
import ../spans { Span }
import ../timetable { Stretch, Timetable }

pub type FreshSearch {
  pub readonly has_cut: Bool = false,

  // The rest is what failed trials have shown, which keeps a crowded week fast. It holds only until
  // somebody gives up a block, so each round begins a new search.

  // Two usual blocks with the same number here can't both be closed.
  rivalries: List<Size?>,
  is_scarce: List<Bool>,  // For each usual block, whether its work was left no move in some trial.
  is_boxed_in: List<Bool>,  // For each request, whether it has found no other time to move to.
}

pub fn FreshSearch.new(table: Timetable) -> FreshSearch {
  FreshSearch {
    rivalries: List<Size?>.filled(table.blocks.size, none),
    is_scarce: List.filled(table.blocks.size, false),
    is_boxed_in: List.filled(table.openings.size, false),
  }
}

// After a success the request has more blocks, and nobody has fewer. After a failure, whatever was
// tried and undone, everybody has just as many as before.
pub spec fn has_gained(after: Schedule, before: Schedule, request: Size, is_success: Bool) -> Bool {
  after.table == before.table
    and after.held.size == before.held.size
    and every other, count in after.held {
      if is_success {
        count >= before.held[other] + Int(other == request)
      } else {
        count == before.held[other]
      }
    }
}

// Gives one more block to a request that `add_usual` has refused, and takes none from anybody else.
// Its own blocks may shift, and so may one block of another request if nothing else makes room.
pub fn FreshSearch.add(edit self, edit schedule: Schedule, request: Size) -> Bool {
  claim has_gained(schedule, old schedule, request, result)

  is_added = @add_cut(edit schedule, request, [:plain, :displacing])
  if is_added { @has_cut = true }
  is_added
}

// Tries each of the modes in turn, and then for a call tries placing all of its blocks again.
fn FreshSearch.add_cut(edit self, edit schedule: Schedule, request: Size, modes: [Mode]) -> Bool {
  claim has_gained(schedule, old schedule, request, result)

  if not cover.may_be_in_own_way(schedule, request) {
    return @add_by(edit schedule, none, request, modes)
  }

  before = copy schedule
  schedule.fix_call(request)
  if @add_by(edit schedule, none, request, modes) { return true }
  is_placed = cover.place_again(edit schedule, request, (edit tried, until) => {
    invariant schedule.table == before.table
      and every other, count in schedule.held { other == request or count >= before.held[other] }

    @add_by(edit tried, until, request, modes)
  })

  if is_placed { return true }
  trial = @undo(edit schedule, before)

  // Without this, each call would find out again that the week is full.
  for block, holder in trial.matching.holders {
    is_work = holder is some(other) and other < trial.held.size
    if is_work and trial.matching.is_tight(block) and not schedule.matching.is_tight(block) {
      @learn_from(edit schedule, trial, block)
      break
    }
  }

  false
}

fn FreshSearch.add_by(
  edit self,
  edit schedule: Schedule,
  until: Moment?,
  request: Size,
  modes: [Mode],
) -> Bool {
  claim has_gained(schedule, old schedule, request, result)

  for mode in modes {
    invariant has_gained(schedule, old schedule, request, false)

    if @add_run(edit schedule, request, mode, until) { return true }
  }

  false
}

// Blocks in a row for one request. They are one more than it has to give up for them.
type Run {
  request: Size,
  assistant: Size,
  span: Span,
  from: Size,  // The positions in the diary of the blocks that it overlaps.
  to: Size,
  displaced: Size?,  // The position in the diary of a block whose work has to find other time.
}

// A `plain` run moves other work only to other usual blocks, and a `displacing` one may send one
// block to any time. `relocating` finds that time, as part of a trial that may yet be undone.
type Mode = plain | displacing | relocating

fn FreshSearch.add_run(
  edit self,
  edit schedule: Schedule,
  request: Size,
  mode: Mode,
  until: Moment?,
) -> Bool {
  claim has_gained(schedule, old schedule, request, result)

  for stretch in cover.time_left(schedule, request, until) {
    invariant has_gained(schedule, old schedule, request, false)

    if not @has_give(schedule, stretch, mode) { continue }
    for place in places_in(schedule, stretch) {
      run = @run_from(schedule, request, stretch, place.start, mode) else continue
      if @is_worth_trying(schedule, run) and @try_run(edit schedule, run, mode) { return true }
    }
  }

  false
}

// False if the stretch is known to be solid with work that stays put, as most of a crowded week is.
fn FreshSearch.has_give(self, schedule: Schedule, stretch: Stretch, mode: Mode) -> Bool {
  blocks = schedule.diaries[stretch.assistant].blocks
  var at = schedule.diaries[stretch.assistant].first_after(stretch.span.start)
  var solid_to = stretch.span.start
  while solid_to < stretch.span.end {
    if at == blocks.size or blocks[at].span.start > solid_to { return true }
    holder = @obstacle(schedule, blocks[at].use, mode) else return true
    is_at_edge = not stretch.span.covers(blocks[at].span)
    if mode is :displacing and (is_at_edge or not @is_boxed_in[holder]) { return true }
    solid_to = blocks[at].span.end
    at += 1
  }

  false
}

fn places_in(schedule: Schedule, stretch: Stretch) -> List<Span> {
  schedule.diaries[stretch.assistant].places_in(stretch.span, schedule.table.block_length)
}

// Returns the shortest run from this start, unless something is known to be in its way.
fn FreshSearch.run_from(
  self,
  schedule: Schedule,
  request: Size,
  stretch: Stretch,
  start: Moment,
  mode: Mode,
) -> Run? {
  claim if result is some(run) {
    run.request == request
      and if stretch.span.start <= start
          and schedule.table.has_stretch(request, stretch.assistant, stretch.span) {
            run.is_fair(schedule)
          }
  }

  assistant = stretch.assistant
  blocks = schedule.diaries[assistant].blocks
  first = schedule.diaries[assistant].first_after(start)
  var at = first, end = start, gained = 0, given_up = 0, displaced: Size? = none
  while gained <= given_up {
    invariant at_stake(blocks, first, at, displaced, schedule.matching) <= given_up
    invariant every passed in first..at { blocks[passed].span.start < end }
    invariant gained >= 0
      and given_up >= 0
      and end.micros() == start.micros() + gained * schedule.table.block_length.micros()
    invariant gained == 0
      or end <= stretch.span.end and (at == blocks.size or blocks[at].span.start >= end)

    if stretch.span.end - end < schedule.table.block_length { return none }
    gained += 1
    end += schedule.table.block_length
    while at < blocks.size and blocks[at].span.start < end {
      invariant spares_others(blocks, first, at, request, displaced)
      invariant at_stake(blocks, first, at, displaced, schedule.matching) <= given_up

      if @obstacle(schedule, blocks[at].use, mode) is some(holder) {
        if mode is :displacing and displaced is none and holder != request {
          displaced = at
        } else {
          // Other work in a usual block may be able to move into one that the request gives up.
          // Nothing is gained by starting in such a block.
          given_up += 1
          may_give_up = holder == request
            or blocks[at].use is :usual(block) and schedule.matching.is_tight(block)
          if not may_give_up
              or given_up > schedule.held[request]
              or blocks[at].span.start <= start {
            return none
          }
        }
      } else if mode is :plain and at > first and @are_rivals(blocks[first].use, blocks[at].use) {
        return none
      }

      at += 1
    }
  }

  Run { request, assistant, span: Span { start, end }, from: first, to: at, displaced }
}

// Returns the request in the block, if the search doesn't expect it to move to another usual block.
fn FreshSearch.obstacle(self, schedule: Schedule, use: Use, mode: Mode) -> Size? {
  match use {
    :usual(block) if schedule.matching.is_tight(block) or mode != :plain and @is_scarce[block] =>
      schedule.matching.holders[block]
    :usual(_) => none
    :cut(request) => request
  }
}

fn FreshSearch.are_rivals(self, one: Use, other: Use) -> Bool {
  (:usual(first), :usual(second)) = (one, other) else return false
  @rivalries[first] is not none and @rivalries[first] == @rivalries[second]
}

// A trial is slow, so work is displaced only if it seems to have room elsewhere, or beside the run.
fn FreshSearch.is_worth_trying(edit self, schedule: Schedule, run: Run) -> Bool {
  at = run.displaced else return true
  diary = schedule.diaries[run.assistant]
  mover =
    @obstacle(schedule, diary.blocks[at].use, :displacing) else panic("an obstacle was displaced")
  stretches = schedule.table.openings[mover].stretches
  @is_boxed_in[mover] = @is_boxed_in[mover] or not stretches.any(stretch => {
    @has_give(schedule, stretch, :relocating)
      and places_in(schedule, stretch)
        .any(place => @run_from(schedule, mover, stretch, place.start, :relocating) is not none)
  })

  if not @is_boxed_in[mover] { return true }
  [run.span.start - schedule.table.block_length, run.span.end].any(start => {
    beside = Span { start, end: start + schedule.table.block_length }
    if beside.shared_with(diary.blocks[at].span) is none { return false }
    (from, to) = diary.overlapping(beside)
    diary.blocks[from..to].count(block => @obstacle(schedule, block.use, :relocating) is not none)
        == 1
      and stretches.any(
        stretch => stretch.assistant == run.assistant and stretch.span.covers(beside)
      )
  })
}

// Cuts the run, and other time for any work that it displaces. If it can't, every block stays as
// it was.
fn FreshSearch.try_run(edit self, edit schedule: Schedule, run: Run, mode: Mode) -> Bool {
  proved require run.is_fair(schedule)
  claim has_gained(schedule, old schedule, run.request, result)

  before = copy schedule
  diary = before.diaries[run.assistant]
  for at in run.from..run.to {
    invariant every done in run.from..at {
      if diary.blocks[done].use is :usual(block) and run.displaced != done {
        schedule.is_closed(block)
      }
    }

    invariant every request, count in schedule.held {
      is_displaced =
        run.displaced is some(moved) and moved < at and diary.blocks[moved].use == :cut(request)
      count - diary.blocks[run.from..at].count(done => done.use == :cut(request))
        >= before.held[request]
          - if request == run.request {
            at_stake(diary.blocks, run.from, at, run.displaced, before.matching)
          } else {
            Int(is_displaced)
          }
    }

    :usual(block) = diary.blocks[at].use else continue
    if run.displaced == at or schedule.close(block) { continue }
    if before.matching.is_tight(block) and schedule.close_at_cost(block, run.request) { continue }
    trial = @undo(edit schedule, before)
    if mode is :plain { @learn_from(edit schedule, trial, block) }
    return false
  }

  mover = if run.displaced is some(at) {
    @displace(edit schedule, diary.blocks[at].use)
  } else {
    none
  }

  prove every request in 0..schedule.held.size {
    schedule.count_in(run.assistant, run.span, request)
      == diary.blocks[run.from..run.to].count(done => done.use == :cut(request))
  } by {
    only_cuts_are_lost(schedule, run, request)
  }

  schedule.cut(run.request, Stretch { assistant: run.assistant, span: run.span })
  if mover is some(request) and not @relocate(edit schedule, request) {
    _ = @undo(edit schedule, before)
    return false
  }

  true
}

// Clears a block, and returns the request that's left short by that, if any is.
fn FreshSearch.displace(self, edit schedule: Schedule, use: Use) -> Size? {
  claim schedule.only_closes(old schedule) and schedule.held.size == old schedule.held.size
  claim match use {
    :usual(block) => schedule.is_closed(block)
    :cut(request) => result == request
  }

  claim every request, count in schedule.held {
    count == (old schedule).held[request] - Int(use is :usual(_) and result == request)
  }

  :usual(block) = use else return @obstacle(schedule, use, :displacing)
  if schedule.close(block) { return none }
  holder = schedule.matching.holders[block] else panic("a free block can be closed")
  if not schedule.close_at_cost(block, holder) { panic("it holds the closer's one option") }
  holder
}

// Finds other time for a request that has just lost a block.
fn FreshSearch.relocate(edit self, edit schedule: Schedule, request: Size) -> Bool {
  claim has_gained(schedule, old schedule, request, result)

  if schedule.add_usual(request) or @add_cut(edit schedule, request, [:relocating]) { return true }

  if not schedule.table.calls.blocks_interfere(request) { @is_boxed_in[request] = true }
  false
}

// Puts the schedule back as it was before a trial, and returns the trial's.
fn FreshSearch.undo(edit self, edit schedule: Schedule, take before: Schedule) -> Schedule {
  claim schedule == old before

  for block, holder in schedule.matching.holders {
    is_work = holder is some(request) and request < schedule.held.size
    if is_work and schedule.matching.is_tight(block) { @is_scarce[block] = true }
  }

  replace(edit schedule, before)
}

// Records why a block couldn't be closed in a trial, so that it isn't searched for again.
fn FreshSearch.learn_from(edit self, edit schedule: Schedule, trial: Schedule, block: Size) {
  claim schedule.table == old schedule.table and schedule.held == old schedule.held

  var alone = copy schedule
  if not alone.close(block) {
    schedule = alone
    return
  }

  for other in 0..@rivalries.size {
    if trial.matching.is_tight(other) {
      @rivalries[other] = block
      @is_scarce[other] = true
    }
  }
}
