// The blocks that are booked so far. Work in the usual blocks is held by a Matching, which moves it
// freely. A block that starts between them is cut into its assistant's diary, and the usual blocks
// that it overlaps are closed for good.
import ./matching { Matching }
import ./spans { Span }
import ./timetable { Diary, Opening, Stretch, Timetable }

// A block in a diary is the usual block of that number, or was cut for that request.
type Use = usual(Size) | cut(Size)

pub type Board {
  openings: [Opening],
  block_length: Duration,
  // After the week's requests it has a closer for each block, which can use just that one. So
  // closing a block moves the work in it elsewhere, or is refused.
  pub readonly matching: Matching,
  pub readonly diaries: List<Diary>,
  uses: List<List<Use>>,         // For each block of each diary.
  pub readonly held: List<Int>,  // How many blocks each request has, of either kind.
  disputed: List<List<Span>>,    // For each assistant, the time that a higher tier was refused.
  pub readonly cut_count: Int = 0,
}

pub fn Board.new(table: Timetable, block_length: Duration) -> Board {
  var options = table.openings.map(opening => opening.blocks), uses = List<List<Use>>(), first = 0
  for block in 0..table.blocks.size { options.push([block]) }
  for diary in table.diaries {
    uses.push(List.filled_by(diary.blocks.size, at => Use.usual(first + at)))
    first += diary.blocks.size
  }

  Board {
    openings: table.openings,
    block_length,
    matching: Matching(options, table.blocks.size),
    diaries: table.diaries,
    uses,
    held: List.filled(table.openings.size, 0),
    disputed: List.filled(table.diaries.size, []),
  }
}

// Returns the request in each block of the assistant's diary, given the one in each usual block.
pub fn Board.holders_for(self, assistant: Size, usual_holders: [Size?]) -> List<Size?> {
  @uses[assistant].map(use => match use {
    :usual(block) => usual_holders[block]
    :cut(request) => request
  })
}

// Gives the request one more of the usual blocks, if others can move over among those.
pub fn Board.add_usual(edit self, request: Size) -> Bool {
  if @matching.add(request) is none { return false }
  @held[request] += 1
  true
}

// Gives the request one more block, at the first start that has room. Its own blocks may shift,
// and nobody else loses one. `add_usual` has to have refused it.
pub fn Board.add_between(edit self, request: Size) -> Bool {
  for stretch in @openings[request].stretches {
    for start in @starts_in(stretch.assistant, stretch.span) {
      if @run_from(request, stretch, start) is some(run) and @try_run(run) { return true }
    }
  }

  false
}

// A block that fits anywhere in the span also fits at one of these, since it can slide back to one
// without overlapping anything new.
fn Board.starts_in(self, assistant: Size, span: Span) -> List<Moment> {
  diary = @diaries[assistant]
  (from, to) = diary.overlapping(span)
  var starts: List<Moment> = [span.start]
  for block in diary.blocks[from..to] { starts.push(block.end) }
  starts
}

// Blocks in a row for one request. They are one more than it has to give up for them.
type Run { request: Size, assistant: Size, span: Span }

// Returns the shortest run from this start, unless something is known to be in its way.
fn Board.run_from(self, request: Size, stretch: Stretch, start: Moment) -> Run? {
  blocks = @diaries[stretch.assistant].blocks
  var at = @diaries[stretch.assistant].first_after(start), end = start, gained = 0, given_up = 0
  while gained <= given_up {
    gained += 1
    end += @block_length
    if end > stretch.span.end { return none }
    while at < blocks.size and blocks[at].start < end {
      block = blocks[at]
      use = @uses[stretch.assistant][at]
      at += 1
      if @obstacle(use) is none { continue }

      // Another request in a usual block may be able to swap it for one of this request's.
      is_own = use is :usual(_) or use == :cut(request)
      given_up += 1
      if not is_own
          or block.start <= start
          or given_up > @held[request]
          or @is_disputed(stretch.assistant, block) {
        return none
      }
    }
  }

  Run { request, assistant: stretch.assistant, span: Span { start, end } }
}

// Returns the request in the block, if it's known that no moves among the usual blocks can free it.
fn Board.obstacle(self, use: Use) -> Size? {
  match use {
    :usual(block) => if @matching.is_tight(block) { @matching.holders[block] } else { none }
    :cut(request) => request
  }
}

// Books the run, or else changes nothing.
fn Board.try_run(edit self, run: Run) -> Bool {
  (from, to) = @diaries[run.assistant].overlapping(run.span)
  before = copy @matching
  for at in from..to {
    :usual(block) = @uses[run.assistant][at] else continue
    closer = @openings.size + block
    if @matching.add(closer) is not none { continue }
    if before.is_tight(block) and @matching.take_from(closer, run.request) { continue }
    @matching = before
    return false
  }

  @uses[run.assistant].remove_range(from, to)
  for at, block in spans.cut_into_blocks([run.span], @block_length) {
    @diaries[run.assistant].cut(block)
    @uses[run.assistant].insert(from + at, :cut(run.request))
  }

  @held[run.request] += 1
  @cut_count += 1
  true
}

// Marks the time that these refused requests could use. Work in it no longer shifts, or a lower
// tier could shift it piece by piece, and end up in time that would have served them.
pub fn Board.dispute(edit self, refused: [Size]) {
  for request in refused {
    for stretch in @openings[request].stretches { @disputed[stretch.assistant].push(stretch.span) }
  }

  for edit wanted in @disputed { wanted = spans.merge(wanted) }
}

fn Board.is_disputed(self, assistant: Size, block: Span) -> Bool {
  @disputed[assistant].any(span => span.shared_with(block) is not none)
}

// Takes blocks back, until each request has no more than its count.
pub fn Board.keep_only(edit self, counts: [Int]) {
  var spare = List<Size>()
  for block, holder in @matching.holders {
    if holder is some(request) and request < counts.size and @held[request] > counts[request] {
      spare.push(block)
      @held[request] -= 1
    }
  }

  if not spare.is_empty() { @matching.release(spare) }
}
