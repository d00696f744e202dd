// The blocks that are booked so far. Work in the usual blocks is held by a Matching, which moves it
// freely. A block that starts between them is cut into its assistant's diary, and the usual blocks
// that it overlaps are closed for good.
import ./matching { Matching }
import ./spans { Span }
import ./timetable { Diary, Opening, Stretch, Timetable }

// A block in a diary is the usual block of that number, or was cut for that request.
type Use = usual(Size) | cut(Size)

pub type Board {
  openings: [Opening],
  block_length: Duration,
  // After the week's requests it has a closer for each block, which can use just that one. So
  // closing a block moves the work in it elsewhere, or is refused.
  pub readonly matching: Matching,
  pub readonly diaries: List<Diary>,
  uses: List<List<Use>>,         // For each block of each diary.
  pub readonly held: List<Int>,  // How many blocks each request has, of either kind.
  disputed: List<List<Span>>,    // For each assistant, the time that a higher tier was refused.
  pub readonly cut_count: Int = 0,
  // Every stretch starts with a usual block, so any work that fits between them also fits in them.
  pub readonly is_aligned: Bool,

  // The rest is what failed searches have shown in this round, which keeps a crowded week fast.
  // Two usual blocks with the same number here can't both be closed.
  rivalries: List<Size?>,
  is_scarce: List<Bool>,  // For each usual block, whether its work was left no move in some trial.
  is_boxed_in: List<Bool>,  // For each request, whether it has found no other time to move to.
}

pub fn Board.new(table: Timetable, block_length: Duration) -> Board {
  var options = table.openings.map(opening => opening.blocks), uses = List<List<Use>>(), first = 0
  for block in 0..table.blocks.size { options.push([block]) }
  for diary in table.diaries {
    uses.push(List.filled_by(diary.blocks.size, at => Use.usual(first + at)))
    first += diary.blocks.size
  }

  Board {
    openings: table.openings,
    block_length,
    matching: Matching(options, table.blocks.size),
    diaries: table.diaries,
    uses,
    held: List.filled(table.openings.size, 0),
    disputed: List.filled(table.diaries.size, []),
    is_aligned: table.openings.all(opening => {
      opening.stretches.all(
        stretch => table.diaries[stretch.assistant].has_start(stretch.span.start)
      )
    }),
    rivalries: List<Size?>.filled(table.blocks.size, none),
    is_scarce: List.filled(table.blocks.size, false),
    is_boxed_in: List.filled(table.openings.size, false),
  }
}

// Returns the request in each block of the assistant's diary, given the one in each usual block.
pub fn Board.holders_for(self, assistant: Size, usual_holders: [Size?]) -> List<Size?> {
  @uses[assistant].map(use => match use {
    :usual(block) => usual_holders[block]
    :cut(request) => request
  })
}

// Gives the request one more of the usual blocks, if others can move over among those.
pub fn Board.add_usual(edit self, request: Size) -> Bool {
  if @matching.add(request) is none { return false }
  @held[request] += 1
  true
}

// Gives one more block to a request that `add_usual` has refused, and takes none from anybody else.
// Its own blocks may shift, and so may one block of another request if nothing else makes room.
pub fn Board.add_between(edit self, request: Size) -> Bool {
  @add_run(request, :plain) or @add_run(request, :displacing)
}

// Blocks in a row for one request. They are one more than it has to give up for them.
type Run {
  request: Size,
  assistant: Size,
  span: Span,
  displaced: Size?,  // The position in the diary of a block whose work has to find other time.
}

// A `rebooking` search is for displaced work, and is part of a trial that may yet be undone.
type Search = plain | displacing | rebooking

fn Board.add_run(edit self, request: Size, search: Search) -> Bool {
  for stretch in @openings[request].stretches {
    if not @has_give(stretch, search) { continue }
    for start in @starts_in(stretch) {
      run = @run_from(request, stretch, start, search) else continue
      if @is_worth_trying(run) and @try_run(run, search) { return true }
    }
  }

  false
}

// False if the stretch is known to be solid with work that stays put, as most of a crowded week is.
fn Board.has_give(self, stretch: Stretch, search: Search) -> Bool {
  blocks = @diaries[stretch.assistant].blocks
  var at = @diaries[stretch.assistant].first_after(stretch.span.start)
  var solid_to = stretch.span.start
  while solid_to < stretch.span.end {
    if at == blocks.size or blocks[at].start > solid_to { return true }
    holder = @obstacle(@uses[stretch.assistant][at], search) else return true
    is_at_edge = not stretch.span.covers(blocks[at])
    if search is :displacing and (is_at_edge or not @is_boxed_in[holder]) { return true }
    solid_to = blocks[at].end
    at += 1
  }

  false
}

// A block that fits anywhere in the stretch also fits at one of these, since it can slide either
// way to one without overlapping anything new. Sliding away is what leaves room for displaced work.
fn Board.starts_in(self, stretch: Stretch) -> List<Moment> {
  diary = @diaries[stretch.assistant]
  (from, to) = diary.overlapping(stretch.span)
  last = stretch.span.end - @block_length
  var starts: List<Moment> = [stretch.span.start, last]
  for block in diary.blocks[from..to] { starts.extend([block.start - @block_length, block.end]) }
  starts.retain(start => stretch.span.start <= start <= last)
  starts.sort()
  starts.dedup()
  starts
}

// Returns the shortest run from this start, unless something is known to be in its way.
fn Board.run_from(self, request: Size, stretch: Stretch, start: Moment, search: Search) -> Run? {
  assistant = stretch.assistant
  blocks = @diaries[assistant].blocks
  uses = @uses[assistant]
  first = @diaries[assistant].first_after(start)
  var at = first, end = start, gained = 0, given_up = 0, displaced: Size? = none
  while gained <= given_up {
    gained += 1
    end += @block_length
    if end > stretch.span.end { return none }
    while at < blocks.size and blocks[at].start < end {
      if @obstacle(uses[at], search) is some(holder) {
        if search is :displacing and displaced is none and holder != request {
          displaced = at
        } else {
          // Other work in a usual block may be able to move into one that the request gives up.
          // Nothing is gained by starting in such a block.
          given_up += 1
          may_give_up = holder == request or uses[at] is :usual(block) and @matching.is_tight(block)
          if not may_give_up or given_up > @held[request] or blocks[at].start <= start {
            return none
          }
        }

        if @is_disputed(assistant, blocks[at]) { return none }
      } else if search is :plain and at > first and @are_rivals(uses[first], uses[at]) {
        return none
      }

      at += 1
    }
  }

  Run { request, assistant, span: Span { start, end }, displaced }
}

// Returns the request in the block, if the search doesn't expect it to move to another usual block.
fn Board.obstacle(self, use: Use, search: Search) -> Size? {
  match use {
    :usual(block) if @matching.is_tight(block) or search != :plain and @is_scarce[block] =>
      @matching.holders[block]
    :usual(_) => none
    :cut(request) => request
  }
}

fn Board.are_rivals(self, one: Use, other: Use) -> Bool {
  (:usual(first), :usual(second)) = (one, other) else return false
  @rivalries[first] is not none and @rivalries[first] == @rivalries[second]
}

// A trial is slow, so work is displaced only if it seems to have room elsewhere, or beside the run.
fn Board.is_worth_trying(edit self, run: Run) -> Bool {
  at = run.displaced else return true
  mover = @obstacle(@uses[run.assistant][at], :displacing) else panic("an obstacle was displaced")
  stretches = @openings[mover].stretches
  @is_boxed_in[mover] = @is_boxed_in[mover] or not stretches.any(stretch => {
    @has_give(stretch, :rebooking)
      and @starts_in(stretch).any(start => @run_from(mover, stretch, start, :rebooking) is not none)
  })

  if not @is_boxed_in[mover] { return true }
  [run.span.start - @block_length, run.span.end].any(start => {
    beside = Span { start, end: start + @block_length }
    if beside.shared_with(@diaries[run.assistant].blocks[at]) is none { return false }
    (from, to) = @diaries[run.assistant].overlapping(beside)
    @uses[run.assistant][from..to].count(use => @obstacle(use, :rebooking) is not none) == 1
      and stretches.any(
        stretch => stretch.assistant == run.assistant and stretch.span.covers(beside)
      )
  })
}

// Books the run, and other time for any work that it displaces. If it can't, every block stays as
// it was.
fn Board.try_run(edit self, run: Run, search: Search) -> Bool {
  before = copy @matching
  (from, to) = @diaries[run.assistant].overlapping(run.span)
  for at in from..to {
    :usual(block) = @uses[run.assistant][at] else continue
    if run.displaced == at or @matching.add(@closer(block)) is not none { continue }
    if before.is_tight(block) and @matching.take_from(@closer(block), run.request) { continue }
    trial = @undo(before)
    if search is :plain { @learn_from(trial, block) }
    return false
  }

  diary = copy @diaries[run.assistant]
  uses = copy @uses[run.assistant]
  mover = if run.displaced is some(at) { @displace(uses[at]) } else { none }
  @cut(run)
  if mover is some(request) and not @rebook(request) {
    _ = @undo(before)
    @diaries[run.assistant] = diary
    @uses[run.assistant] = uses
    return false
  }

  @held[run.request] += 1
  @cut_count += 1
  true
}

fn Board.closer(self, block: Size) -> Size { @openings.size + block }

// Clears a block, and returns the request that's left short by that, if any is.
fn Board.displace(edit self, use: Use) -> Size? {
  :usual(block) = use else return @obstacle(use, :displacing)
  if @matching.add(@closer(block)) is not none { return none }
  holder = @matching.holders[block] else panic("a free block can be closed")
  if not @matching.take_from(@closer(block), holder) { panic("it holds the closer's one option") }
  holder
}

fn Board.cut(edit self, run: Run) {
  (from, to) = @diaries[run.assistant].overlapping(run.span)
  @uses[run.assistant].remove_range(from, to)
  for at, block in spans.cut_into_blocks([run.span], @block_length) {
    @diaries[run.assistant].cut(block)
    @uses[run.assistant].insert(from + at, :cut(run.request))
  }
}

// Finds other time for a request that has just lost a block.
fn Board.rebook(edit self, request: Size) -> Bool {
  @held[request] -= 1
  if @add_usual(request) or @add_run(request, :rebooking) { return true }
  @held[request] += 1
  @is_boxed_in[request] = true
  false
}

// Puts the matching back as it was before a trial, and returns the trial's.
fn Board.undo(edit self, take before: Matching) -> Matching {
  for block, holder in @matching.holders {
    is_work = holder is some(request) and request < @openings.size
    if is_work and @matching.is_tight(block) { @is_scarce[block] = true }
  }

  replace(edit @matching, before)
}

// Records why a block couldn't be closed in a trial, so that it isn't searched for again.
fn Board.learn_from(edit self, trial: Matching, block: Size) {
  var alone = copy @matching
  if alone.add(@closer(block)) is none {
    @matching = alone
    return
  }

  for other in 0..@rivalries.size {
    if trial.is_tight(other) {
      @rivalries[other] = block
      @is_scarce[other] = true
    }
  }
}

// Marks the time that these refused requests could use. Work in it no longer shifts, or a lower
// tier could shift it piece by piece, and end up in time that would have served them.
pub fn Board.dispute(edit self, refused: [Size]) {
  for request in refused {
    for stretch in @openings[request].stretches { @disputed[stretch.assistant].push(stretch.span) }
  }

  for edit wanted in @disputed { wanted = spans.merge(wanted) }
}

fn Board.is_disputed(self, assistant: Size, block: Span) -> Bool {
  @disputed[assistant].any(span => span.shared_with(block) is not none)
}

// Takes blocks back, cut ones first, until each request has no more than its count.
pub fn Board.keep_only(edit self, counts: [Int]) {
  for assistant in 0..@uses.size {
    for at in reverse 0..@uses[assistant].size {
      if @uses[assistant][at] is :cut(request) and @held[request] > counts[request] {
        @held[request] -= 1
        @diaries[assistant].remove(at)
        _ = @uses[assistant].remove(at)
      }
    }
  }

  var spare = List<Size>()
  for block, holder in @matching.holders {
    if holder is some(request) and request < counts.size and @held[request] > counts[request] {
      spare.push(block)
      @held[request] -= 1
    }
  }

  if not spare.is_empty() { @matching.release(spare) }

  // There may be room now where searches found none.
  @rivalries.fill(none)
  @is_scarce.fill(false)
  @is_boxed_in.fill(false)
}
