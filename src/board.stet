// The blocks that are booked so far. Work in the usual blocks is held by a Matching, which moves it
// freely. A block that starts between them is cut into its assistant's diary, and the usual blocks
// that it overlaps are closed for good.
import ./matching { Matching }
import ./spans { Span }
import ./timetable { Diary, Opening, Stretch, Timetable }

// A block in a diary is the usual block of that number, or was cut for that request.
type Use = usual(Size) | cut(Size)

pub type Board {
  openings: [Opening],
  block_length: Duration,
  // After the week's requests it has a closer for each block, which can use just that one. So
  // closing a block moves the work in it elsewhere, or is refused.
  pub readonly matching: Matching,
  pub readonly diaries: List<Diary>,
  uses: List<List<Use>>,         // For each block of each diary.
  pub readonly held: List<Int>,  // How many blocks each request has, of either kind.
  disputed: List<List<Span>>,    // For each assistant, the time that a higher tier was refused.
  // Usual blocks with the same number here can't both be closed, as their work has one spare block.
  rivalries: List<Size?>,
  is_boxed_in: List<Bool>,  // For each request, whether it was displaced and found no other time.
  pub readonly cut_count: Int = 0,
}

pub fn Board.new(table: Timetable, block_length: Duration) -> Board {
  var options = table.openings.map(opening => opening.blocks), uses = List<List<Use>>(), first = 0
  for block in 0..table.blocks.size { options.push([block]) }
  for diary in table.diaries {
    uses.push(List.filled_by(diary.blocks.size, at => Use.usual(first + at)))
    first += diary.blocks.size
  }

  Board {
    openings: table.openings,
    block_length,
    matching: Matching(options, table.blocks.size),
    diaries: table.diaries,
    uses,
    held: List.filled(table.openings.size, 0),
    disputed: List.filled(table.diaries.size, []),
    rivalries: List<Size?>.filled(table.blocks.size, none),
    is_boxed_in: List.filled(table.openings.size, false),
  }
}

// Returns the request in each block of the assistant's diary, given the one in each usual block.
pub fn Board.holders_for(self, assistant: Size, usual_holders: [Size?]) -> List<Size?> {
  @uses[assistant].map(use => match use {
    :usual(block) => usual_holders[block]
    :cut(request) => request
  })
}

// Gives the request one more of the usual blocks, if others can move over among those.
pub fn Board.add_usual(edit self, request: Size) -> Bool {
  if @matching.add(request) is none { return false }
  @held[request] += 1
  true
}

// Gives one more block to a request that `add_usual` has refused, and takes none from anybody else.
// Its own blocks may shift, and so may one block of another request if nothing else makes room.
pub fn Board.add_between(edit self, request: Size) -> Bool {
  @add_run(request, may_displace: false) or @add_run(request, may_displace: true)
}

// Blocks in a row for one request. They are one more than it has to give up for them.
type Run {
  request: Size,
  assistant: Size,
  span: Span,
  displaced: Size?,  // The position in the diary of a block whose work has to find other time.
}

fn Board.add_run(edit self, request: Size, may_displace: Bool) -> Bool {
  for stretch in @openings[request].stretches {
    for start in @starts_in(stretch) {
      run = @run_from(request, stretch, start, may_displace) else continue
      if @try_run(run) { return true }
    }
  }

  false
}

// A block that fits anywhere in the stretch also fits at one of these, since it can slide either
// way to one without overlapping anything new. Sliding away is what leaves room for displaced work.
fn Board.starts_in(self, stretch: Stretch) -> List<Moment> {
  diary = @diaries[stretch.assistant]
  (from, to) = diary.overlapping(stretch.span)
  last = stretch.span.end - @block_length
  var starts: List<Moment> = [stretch.span.start, last]
  for block in diary.blocks[from..to] { starts.extend([block.start - @block_length, block.end]) }
  starts.retain(start => stretch.span.start <= start <= last)
  starts.sort()
  starts.dedup()
  starts
}

// Returns the shortest run from this start, unless something is known to be in its way.
fn Board.run_from(
  self,
  request: Size,
  stretch: Stretch,
  start: Moment,
  may_displace: Bool,
) -> Run? {
  assistant = stretch.assistant
  blocks = @diaries[assistant].blocks
  uses = @uses[assistant]
  first = @diaries[assistant].first_after(start)
  var at = first, end = start, gained = 0, given_up = 0, displaced: Size? = none
  while gained <= given_up {
    gained += 1
    end += @block_length
    if end > stretch.span.end { return none }
    while at < blocks.size and blocks[at].start < end {
      rival = if at > first { @rival(uses[first], uses[at]) } else { none }
      if (@obstacle(uses[at]) else rival) is some(holder) {
        if @is_disputed(assistant, blocks[at]) { return none }
        if may_displace and displaced is none and holder != request {
          displaced = at
        } else {
          // Other work in a usual block may be able to move into one that the request gives up.
          // Nothing is gained by starting in such a block.
          given_up += 1
          may_give_up = holder == request or uses[at] is :usual(block) and @matching.is_tight(block)
          if not may_give_up or given_up > @held[request] or blocks[at].start <= start {
            return none
          }
        }
      }

      at += 1
    }
  }

  run = Run { request, assistant, span: Span { start, end }, displaced }
  if @is_worth_trying(run) { run } else { none }
}

// Returns the request in the block, if it's known that no moves among the usual blocks can free it.
fn Board.obstacle(self, use: Use) -> Size? {
  match use {
    :usual(block) => if @matching.is_tight(block) { @matching.holders[block] } else { none }
    :cut(request) => request
  }
}

// Returns a request in one of two blocks, if it's known that no moves can free both.
fn Board.rival(self, one: Use, other: Use) -> Size? {
  (:usual(first), :usual(second)) = (one, other) else return none
  if @rivalries[first] is none or @rivalries[first] != @rivalries[second] { return none }
  @matching.holders[second] else @matching.holders[first]
}

// Work that has found no other time once is displaced again only if there's room beside the run.
fn Board.is_worth_trying(self, run: Run) -> Bool {
  at = run.displaced else return true
  diary = @diaries[run.assistant]
  uses = @uses[run.assistant]
  holder = @obstacle(uses[at]) else @rival(uses[diary.first_after(run.span.start)], uses[at])
  if holder is some(other) and not @is_boxed_in[other] { return true }
  [run.span.start - @block_length, run.span.end].any(start => {
    (from, to) = diary.overlapping(Span { start, end: start + @block_length })
    for other in from..to {
      if other != at and @obstacle(uses[other]) is not none { return false }
    }

    from <= at < to
  })
}

// Books the run, and other time for any work that it displaces. If it can't, every block stays as
// it was.
fn Board.try_run(edit self, run: Run) -> Bool {
  before = copy @matching
  var mover: Size? = none
  (from, to) = @diaries[run.assistant].overlapping(run.span)
  for at in from..to {
    use = @uses[run.assistant][at]
    if use is :usual(block) and @matching.add(@closer(block)) is not none { continue }
    if run.displaced == at { mover = @obstacle(use) }
    :usual(block) = use else continue
    giver = if run.displaced == at {
      mover
    } else if before.is_tight(block) {
      run.request
    } else {
      none
    }

    if giver is some(request) and @matching.take_from(@closer(block), request) { continue }

    failed = replace(edit @matching, before)
    if giver is none { @learn_from(failed, block) }
    return false
  }

  diary = copy @diaries[run.assistant]
  uses = copy @uses[run.assistant]
  @cut(run)
  if mover is some(request) and not @rebook(request) {
    @matching = before
    @diaries[run.assistant] = diary
    @uses[run.assistant] = uses
    return false
  }

  @held[run.request] += 1
  @cut_count += 1
  true
}

fn Board.closer(self, block: Size) -> Size { @openings.size + block }

// Records why a block couldn't be closed in a trial, so that it isn't searched for again.
fn Board.learn_from(edit self, trial: Matching, block: Size) {
  var alone = copy @matching
  if alone.add(@closer(block)) is none {
    @matching = alone
    return
  }

  for other in 0..@rivalries.size {
    if trial.is_tight(other) { @rivalries[other] = block }
  }
}

fn Board.cut(edit self, run: Run) {
  (from, to) = @diaries[run.assistant].overlapping(run.span)
  @uses[run.assistant].remove_range(from, to)
  for at, block in spans.cut_into_blocks([run.span], @block_length) {
    @diaries[run.assistant].cut(block)
    @uses[run.assistant].insert(from + at, :cut(run.request))
  }
}

// Finds other time for a request that has just lost a block.
fn Board.rebook(edit self, request: Size) -> Bool {
  rivalries = copy @rivalries
  @held[request] -= 1
  if @add_usual(request) or @add_run(request, may_displace: false) { return true }
  @held[request] += 1
  @rivalries = rivalries
  @is_boxed_in[request] = true
  false
}

// Marks the time that these refused requests could use. Work in it no longer shifts, or a lower
// tier could shift it piece by piece, and end up in time that would have served them.
pub fn Board.dispute(edit self, refused: [Size]) {
  for request in refused {
    for stretch in @openings[request].stretches { @disputed[stretch.assistant].push(stretch.span) }
  }

  for edit wanted in @disputed { wanted = spans.merge(wanted) }
}

fn Board.is_disputed(self, assistant: Size, block: Span) -> Bool {
  @disputed[assistant].any(span => span.shared_with(block) is not none)
}

// Takes blocks back, until each request has no more than its count. Cut blocks go first, since a
// spare one that was displaced mustn't stand in for a usual block that a higher tier won.
pub fn Board.keep_only(edit self, counts: [Int]) {
  @drop_spare_cuts(counts, even_disputed: false)
  var spare = List<Size>()
  for block, holder in @matching.holders {
    if holder is some(request) and request < counts.size and @held[request] > counts[request] {
      spare.push(block)
      @held[request] -= 1
    }
  }

  if not spare.is_empty() { @matching.release(spare) }
  @drop_spare_cuts(counts, even_disputed: true)
  @rivalries.fill(none)
  @is_boxed_in.fill(false)
}

fn Board.drop_spare_cuts(edit self, counts: [Int], even_disputed: Bool) {
  for assistant in 0..@uses.size {
    for at in reverse 0..@uses[assistant].size {
      :cut(request) = @uses[assistant][at] else continue
      if @held[request] <= counts[request] { continue }
      if not even_disputed and @is_disputed(assistant, @diaries[assistant].blocks[at]) { continue }
      @diaries[assistant].remove(at)
      _ = @uses[assistant].remove(at)
      @held[request] -= 1
    }
  }
}
