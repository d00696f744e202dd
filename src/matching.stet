// Gives blocks to requests, both known only by number. A request that finds all of its blocks taken
// still gets one if the others can move over, so an early choice never costs a later request.
import ./cover { Calls }

pub type Matching {
  // The blocks that each request can use, best first. Copies of a Matching share them.
  pub readonly options: Frozen<List<List<Size>>>,
  pub readonly holders: List<Size?>,  // The request that has each block.
  pub readonly calls: Frozen<Calls>,
  // For each request, how many of its first options are known to be taken.
  scanned: List<Size>,
  // The requests that no moves can help, and the blocks that none can free. Remembering them keeps
  // a crowded week fast.
  is_stuck: List<Bool>,
  tight: List<Bool>,
}
  claim @scanned.size == @options.size and @is_stuck.size == @options.size
  claim @tight.size == @holders.size
  claim are_within_options(@holders, @options)
  claim every request in 0..@options.size {
    are_taken(@options[request], @scanned[request], @holders)
  }
  // Stuck requests already hold, between them, every block that any of them but a call can use.
  claim every request in 0..@options.size {
    if @is_stuck[request] and not @calls.blocks_interfere(request) {
      are_marked(@options[request], @tight)
    }
  }
  claim are_held_by(@is_stuck, @tight, @holders)

spec fn are_marked(blocks: [Size], marks: [Bool]) -> Bool {
  every block in blocks { block < marks.size and marks[block] }
}

spec fn are_held_by(group: [Bool], marks: [Bool], holders: [Size?]) -> Bool {
  every block in 0..marks.size {
    if marks[block] { is_held_by(group, block, holders) }
  }
}

spec fn are_within_options(holders: [Size?], options: [List<Size>]) -> Bool {
  every block in 0..holders.size {
    if holders[block] is some(request) { request < options.size and options[request].has(block) }
  }
}

spec fn are_taken(blocks: [Size], count: Int, holders: [Size?]) -> Bool {
  count <= blocks.size and every at in 0..count {
    blocks[at] < holders.size and holders[blocks[at]] is not none
  }
}

spec fn is_held_by(group: [Bool], block: Size, holders: [Size?]) -> Bool {
  block < holders.size
    and holders[block] is some(request)
    and request < group.size
    and group[request]
}

pub spec fn count_held(holders: [Size?], request: Size) -> Int {
  holders.count(holder => holder == request)
}

pub fn Matching.new(
  take options: List<List<Size>>,
  block_count: Size,
  take calls: Frozen<Calls> = Frozen.of(Calls.empty()),
) -> Matching {
  holders = List<Size?>.filled(block_count, none)
  scanned = List<Size>.filled(options.size, 0)
  is_stuck = List.filled(options.size, false)
  Matching {
    options: Frozen.of(options),
    holders,
    calls,
    scanned,
    is_stuck,
    tight: List.filled(block_count, false),
  }
}

pub fn Matching.cleared(self) -> Matching {
  Matching {
    options: @options,
    holders: List<Size?>.filled(@holders.size, none),
    calls: @calls,
    scanned: List<Size>.filled(@options.size, 0),
    is_stuck: List.filled(@options.size, false),
    tight: List.filled(@holders.size, false),
  }
}

// This comes before a block is freed, so that a request that was refused may then find room.
fn Matching.forget_searches(edit self) {
  @scanned = List<Size>.filled(@options.size, 0)
  @is_stuck = List.filled(@options.size, false)
  @tight = List.filled(@holders.size, false)
}

// Frees that many of the blocks of each request that has a count.
pub fn Matching.take_back(edit self, counts: [Int]) {
  proved require every request, count in counts { 0 <= count <= count_held(@holders, request) }
  claim @options == old @options and @holders.size == old @holders.size
  claim every request: Size {
    count_held(@holders, request)
      == count_held(old @holders, request) - (counts.get(request) else 0)
  }

  if counts.all(count => count == 0) { return }
  @forget_searches()
  var left = copy counts
  for block in 0..@holders.size {
    invariant every request, count in left {
      count == max(counts[request] - count_held((old @holders)[..block], request), 0)
    }

    invariant every request: Size {
      count_held(@holders, request) - (left.get(request) else 0)
        == count_held(old @holders, request) - (counts.get(request) else 0)
    }

    if @holders[block] is some(request) and request < left.size and left[request] > 0 {
      @holders[block] = none
      left[request] -= 1
    }
  }
}

// Gives a request its only option. Whoever had it is left with one fewer.
pub fn Matching.give(edit self, block: Size, request: Size) {
  require request < @options.size and @options[request] == [block]
  claim @options == old @options
    and block < old @holders.size
    and @holders == (old @holders).with_item_at(block, request)

  // It has nowhere to move to, so what searches have shown still stands.
  @holders[block] = request
  @is_stuck[request] = true
  @tight[block] = true
}

pub fn Matching.free(edit self, block: Size) {
  claim @options == old @options
    and block < old @holders.size
    and @holders == (old @holders).with_item_at(block, none)

  @forget_searches()
  @holders[block] = none
}

// The request is one of a group that holds every block that any of them, calls aside, can use.
pub spec fn Matching.is_beyond_help(self, request: Size) -> Bool {
  request < @is_stuck.size and @is_stuck[request]
}

// True if a search has already shown that no moves can free the block.
pub fn Matching.is_tight(self, block: Size) -> Bool { @tight[block] }

// One step of a walk: `request` could give `block` to the request of the step at `parent`. The
// first step is the request that asked, and has no use for the other fields. What a call may take
// depends on what it gives, so it has a step for each of its blocks that the search reaches.
type Handover { request: Size, block: Size = 0, parent: Size = 0 }

spec fn is_search(steps: [Handover], holders: [Size?], options: [List<Size>]) -> Bool {
  steps.size > 0
    and (every at in 0..steps.size { steps[at].request < options.size })
    and (every at in 1..steps.size {
      every before in 1..at { steps[before].block != steps[at].block }
    })
    and every at in 1..steps.size {
      steps[at].parent < at
        and steps[at].block < holders.size
        and holders[steps[at].block] == steps[at].request
        and options[steps[steps[at].parent].request].has(steps[at].block)
    }
}

// `seen` marks just the stuck requests and those that the search has reached.
spec fn marks_search(seen: [Bool], steps: [Handover], is_stuck: [Bool]) -> Bool {
  seen.size == is_stuck.size
    and (every step in steps { step.request < seen.size and seen[step.request] })
    and every other in 0..seen.size {
      if seen[other] {
        is_stuck[other] or any step in steps { step.request == other }
      }
    }
}

// `reached` marks the tight blocks, and the blocks of the steps, which aren't tight.
spec fn marks_blocks(reached: [Bool], steps: [Handover], tight: [Bool]) -> Bool {
  reached.size == tight.size
    and (every block in 0..tight.size { reached[block] or not tight[block] })
    and every at in 1..steps.size {
      steps[at].block < tight.size and reached[steps[at].block] and not tight[steps[at].block]
    }
}

// The steps are all stuck requests' and none is the giver's, and only tight blocks are left to
// reach.
spec fn stays_stuck(
  steps: [Handover],
  reached: [Bool],
  giver: Size,
  is_stuck: [Bool],
  tight: [Bool],
) -> Bool {
  reached.size == tight.size
    and (every block in 0..tight.size { reached[block] or tight[block] })
    and (every at in 1..steps.size { steps[at].block < reached.size and reached[steps[at].block] })
    and every step in steps {
      step.request < is_stuck.size and is_stuck[step.request] and step.request != giver
    }
}

// Gives the request one more block, and returns it. Others may be moved, but keep as many as they
// had. Returns none if no moves make room. `preferred` is chosen if it's a free option.
pub fn Matching.add(edit self, request: Size, preferred: Size? = none) -> Size? {
  require request < @options.size
  claim @options == old @options and @holders.size == old @holders.size
  claim every other in 0..@options.size {
    count_held(@holders, other)
      == count_held(old @holders, other)
        + if other == request and result is not none { 1 } else { 0 }
  }

  claim if result is none { @is_stuck[request] and @holders == old @holders }

  if @is_stuck[request] { return none }
  first: List<Handover> = [Handover { request }]
  if preferred is some(wish)
      and @holders[wish] is none
      and @options[request].has(wish)
      and not @calls.starts_at(wish, @times_kept(first, 0)) {
    return @move_along(first, wish)
  }

  if @free_option(first) is some(free) { return @move_along(first, free) }
  @walk(request, none)
}

// Gives a stuck request one more block, and the giver one fewer. Others may be moved, but keep as
// many as they had. Returns false if no moves lead to one of the giver's blocks.
pub fn Matching.take_from(edit self, request: Size, giver: Size) -> Bool {
  require request < @options.size and @is_stuck[request] and request != giver
  claim @options == old @options and @holders.size == old @holders.size
  claim every other in 0..@options.size {
    count_held(@holders, other)
      == count_held(old @holders, other)
        + (if result and other == request { 1 } else { 0 })
        - (if result and other == giver { 1 } else { 0 })
  }

  @walk(request, giver) is not none
}

// Gives the request a block by a row of handovers, which ends at one of the giver's blocks, or with
// no giver at a free one. It's breadth first, so that as few blocks as possible change hands.
fn Matching.walk(edit self, request: Size, giver: Size?) -> Size? {
  proved require request < @options.size and giver != request
  proved require @is_stuck[request] == (giver is not none)
  claim @options == old @options and @holders.size == old @holders.size
  claim every other in 0..@options.size {
    count_held(@holders, other)
      == count_held(old @holders, other)
        + (if result is not none and other == request { 1 } else { 0 })
        - (if result is not none and giver == other { 1 } else { 0 })
  }

  claim if result is none { @is_stuck[request] and @holders == old @holders }

  // No free block lies beyond a tight one, and a stuck request can reach only those that are.
  var seen = if giver is none { copy @is_stuck } else { List.filled(@options.size, false) }
  var reached = if giver is none { copy @tight } else { @tight.map(is_tight => not is_tight) }
  var steps: List<Handover> = [Handover { request }]
  var parent = 0
  seen[request] = true
  while parent < steps.size {
    // The steps are a tree of handovers that all lead back to the request.
    invariant is_search(steps, @holders, @options) and steps[0].request == request
    invariant if giver is some(other) {
      stays_stuck(steps, reached, other, @is_stuck, @tight)
    } else {
      // If the walk fails, these are why `seen` and `reached` can be kept as stuck and tight.
      marks_search(seen, steps, @is_stuck)
        and marks_blocks(reached, steps, @tight)
        and are_held_by(seen, reached, @holders)
    }

    invariant giver is not none or every done in 0..parent {
      @calls.blocks_interfere(steps[done].request)
        or are_marked(@options[steps[done].request], reached)
    }

    asker = steps[parent].request
    kept = @times_kept(steps, parent)
    var at = 0
    while next_unreached(@options[asker], at, reached) is some(next) {
      invariant is_search(steps, @holders, @options) and steps[0].request == request
      invariant if giver is some(other) {
        stays_stuck(steps, reached, other, @is_stuck, @tight)
      } else {
        marks_search(seen, steps, @is_stuck) and marks_blocks(reached, steps, @tight)
      }

      invariant @calls.blocks_interfere(asker) or are_marked(@options[asker][..at], reached)

      block = @options[asker][next]
      at = next + 1
      if @calls.starts_at(block, kept) { continue }
      holder = @holders[block] else panic("a walk ends before it reaches a free block")
      if giver == holder {
        steps.truncate(parent + 1)
        return @move_along(steps, block)
      }

      reached[block] = true
      if seen[holder] and not @calls.blocks_interfere(holder) { continue }
      seen[holder] = true
      steps.push(Handover { request: holder, block, parent })
      if giver is none and @free_option(steps) is some(free) { return @move_along(steps, free) }
    }

    parent += 1
  }

  if giver is none {
    @is_stuck = seen
    @tight = reached
  }

  none
}

// Returns the position of the first block from `from` on that hasn't been reached. A crowded week
// spends much of its time in this loop.
fn next_unreached(blocks: [Size], from: Size, reached: [Bool]) -> Size? {
  claim every at in from..(result else blocks.size) {
    at < blocks.size and blocks[at] < reached.size and reached[blocks[at]]
  }

  claim if result is some(at) {
    from <= at < blocks.size and blocks[at] < reached.size and not reached[blocks[at]]
  }

  for at in from..blocks.size {
    if not reached[blocks[at]] { return at }
  }

  none
}

// Returns the starts at which the step at `at` may take no block, as it keeps one of its own there.
fn Matching.times_kept(self, steps: [Handover], at: Size) -> Set<Moment> {
  claim @calls.blocks_interfere(steps[at].request) or result.is_empty()

  step = steps[at]
  giving = if at == 0 { none } else { some(step.block) }
  @calls.starts_kept(step.request, @options[step.request], @holders, giving)
}

// Returns a free block that the last step could take. A block that's taken stays so until searches
// are forgotten, so each scan goes on from where the last one stopped.
fn Matching.free_option(edit self, steps: [Handover]) -> Size? {
  require steps.size > 0
  claim identical(self, Matching { ..old self, scanned: @scanned })
  claim if result is some(block) {
    block < @holders.size
      and @holders[block] is none
      and steps[steps.size - 1].request < @options.size
      and @options[steps[steps.size - 1].request].has(block)
  }

  request = steps[steps.size - 1].request
  if @calls.blocks_interfere(request) {
    kept = @times_kept(steps, steps.size - 1)
    return @options[request].first_where(
      block => @holders[block] is none and not @calls.starts_at(block, kept)
    )
  }

  while @options[request].get(@scanned[request]) is some(block) {
    if @holders[block] is none { return block }
    @scanned[request] += 1
  }

  none
}

// The last step's request takes the `last` block and gives one to its parent, and so on back to the
// first step. Returns the block that the first step gets.
fn Matching.move_along(edit self, steps: [Handover], last: Size) -> Size {
  proved require is_search(steps, @holders, @options)
  proved require last < @holders.size and @options[steps[steps.size - 1].request].has(last)

  // The block is free, or else stuck requests take it from one that isn't among them.
  proved require every step in steps { @holders[last] != step.request }
  proved require (every step in steps { @is_stuck[step.request] })
    or not @tight[last] and every at in 1..steps.size { not @tight[steps[at].block] }

  claim @options == old @options and @holders.size == old @holders.size
  claim every other in 0..@options.size {
    count_held(@holders, other)
      == count_held(old @holders, other)
        + (if other == steps[0].request { 1 } else { 0 })
        - (if (old @holders)[last] == other { 1 } else { 0 })
  }

  var at = steps.size - 1, block = last
  while at > 0 {
    invariant every earlier in 1..at + 1 {
      steps[earlier].block != block and @holders[steps[earlier].block] == steps[earlier].request
    }

    // The request that's about to give up `block` has one more than it began with.
    invariant every other in 0..@options.size {
      count_held(@holders, other)
        == count_held(old @holders, other)
          + (if @holders[block] == other { 1 } else { 0 })
          - (if (old @holders)[last] == other { 1 } else { 0 })
    }

    @holders[block] = steps[at].request
    block = steps[at].block
    at = steps[at].parent
  }

  @holders[block] = steps[0].request
  block
}
