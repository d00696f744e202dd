// The blocks that are booked so far. Work in the usual blocks is held by a Matching, which moves it
// freely. A block that starts between them is cut into its assistant's diary, and the usual blocks
// that it overlaps are closed for good.
import ./matching { Matching }
import ./spans { Span }
import ./timetable { Diary, Opening, Timetable }

// A block in a diary is the usual block of that number, or was cut for that request.
type Use = usual(Size) | cut(Size)

pub type Board {
  openings: [Opening],
  block_length: Duration,
  // After the week's requests it has a closer for each block, which can use just that one. So
  // closing a block moves the work in it elsewhere, or is refused.
  pub readonly matching: Matching,
  pub readonly diaries: List<Diary>,
  uses: List<List<Use>>,         // For each block of each diary.
  pub readonly held: List<Int>,  // How many blocks each request has, of either kind.
  pub readonly cut_count: Int = 0,
}

pub fn Board.new(table: Timetable, block_length: Duration) -> Board {
  var options = table.openings.map(opening => opening.blocks), uses = List<List<Use>>(), first = 0
  for block in 0..table.blocks.size { options.push([block]) }
  for diary in table.diaries {
    uses.push(List.filled_by(diary.blocks.size, at => Use.usual(first + at)))
    first += diary.blocks.size
  }

  Board {
    openings: table.openings,
    block_length,
    matching: Matching(options, table.blocks.size),
    diaries: table.diaries,
    uses,
    held: List.filled(table.openings.size, 0),
  }
}

// Returns the request in each block of the assistant's diary, given the one in each usual block.
pub fn Board.holders_for(self, assistant: Size, usual_holders: [Size?]) -> List<Size?> {
  @uses[assistant].map(use => match use {
    :usual(block) => usual_holders[block]
    :cut(request) => request
  })
}

// Gives the request one more of the usual blocks, if others can move over among those.
pub fn Board.add_usual(edit self, request: Size) -> Bool {
  if @matching.add(request) is none { return false }
  @held[request] += 1
  true
}

// Gives the request one more block, at the first start that has room. Nobody else loses one.
pub fn Board.add_between(edit self, request: Size) -> Bool {
  for stretch in @openings[request].stretches {
    for start in @starts_in(stretch.assistant, stretch.span) {
      span = Span { start, end: start + @block_length }
      if @may_clear(stretch.assistant, span) and @try_cut(request, stretch.assistant, span) {
        return true
      }
    }
  }

  false
}

// A block that fits anywhere in the span also fits at one of these, since it can slide back to one
// without overlapping anything new.
fn Board.starts_in(self, assistant: Size, span: Span) -> List<Moment> {
  diary = @diaries[assistant]
  (from, to) = diary.overlapping(span)
  var starts: List<Moment> = [span.start]
  for block in diary.blocks[from..to] { starts.push(block.end) }
  starts.retain(start => start + @block_length <= span.end)
  starts
}

// False if the span has work that's known to be unable to move to another usual block.
fn Board.may_clear(self, assistant: Size, span: Span) -> Bool {
  (from, to) = @diaries[assistant].overlapping(span)
  @uses[assistant][from..to].all(use => use is :usual(block) and not @matching.is_tight(block))
}

// Cuts a block for the request, or else changes nothing.
fn Board.try_cut(edit self, request: Size, assistant: Size, span: Span) -> Bool {
  (from, to) = @diaries[assistant].overlapping(span)
  before = copy @matching
  for at in from..to {
    if @uses[assistant][at] is :usual(block) and @matching.add(@openings.size + block) is not none {
      continue
    }

    @matching = before
    return false
  }

  @diaries[assistant].cut(span)
  @uses[assistant].remove_range(from, to)
  @uses[assistant].insert(from, :cut(request))
  @held[request] += 1
  @cut_count += 1
  true
}

// Takes blocks back, until each request has no more than its count.
pub fn Board.keep_only(edit self, counts: [Int]) {
  var spare = List<Size>()
  for block, holder in @matching.holders {
    if holder is some(request) and request < counts.size and @held[request] > counts[request] {
      spare.push(block)
      @held[request] -= 1
    }
  }

  if not spare.is_empty() { @matching.release(spare) }
}
