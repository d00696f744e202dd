// One assistant's blocks for the week, and what each is used for.
import ./spans { Span }

// A block is the usual block of that number, or was cut for that request.
pub type Use = usual(Size) | cut(Size)

pub data Block { span: Span, use: Use }

// Returns the request that has the block, given the one that has each usual block.
pub fn Block.holder(self, usual_holders: [Size?]) -> Size? {
  match @use {
    :usual(number) => usual_holders[number]
    :cut(request) => request
  }
}

pub spec fn Block.is_held_by(self, request: Size, usual_holders: [Size?]) -> Bool {
  match @use {
    :usual(number) => number < usual_holders.size and usual_holders[number] == request
    :cut(holder) => holder == request
  }
}

pub spec fn spans_held(blocks: [Block], request: Size, usual_holders: [Size?]) -> [Span] {
  blocks.filter(block => block.is_held_by(request, usual_holders)).map(block => block.span)
}

pub type Diary { pub readonly blocks: List<Block> }
  claim are_apart(@blocks)

spec fn are_apart(blocks: [Block]) -> Bool {
  every j in 0..blocks.size {
    every i in 0..j { blocks[i].span.end <= blocks[j].span.start }
  }
}

pub spec fn Diary.count_of(self, use: Use) -> Int { @blocks.count(block => block.use == use) }

pub spec fn times_used(diaries: [Frozen<Diary>], use: Use) -> Int {
  diaries.sum(diary => diary.count_of(use))
}

// How many of the request's blocks overlap the span.
pub spec fn Diary.count_in(self, span: Span, request: Size, usual_holders: [Size?]) -> Int {
  @blocks.count(block => block.span.overlaps(span) and block.is_held_by(request, usual_holders))
}

pub proof fn counts_spans_held(blocks: [Block], span: Span, request: Size, holders: [Size?]) {
  claim spans_held(blocks, request, holders).count(block => block.overlaps(span))
    == blocks.count(block => block.span.overlaps(span) and block.is_held_by(request, holders))

  if blocks.size > 0 {
    counts_spans_held(blocks[..blocks.size - 1], span, request, holders)
  }
}

pub proof fn counts_in_slice(
  diary: Diary,
  span: Span,
  from: Size,
  to: Size,
  request: Size,
  holders: [Size?],
) {
  require from <= to <= diary.blocks.size
  require every at, block in diary.blocks { (from <= at < to) == block.span.overlaps(span) }
  claim diary.count_in(span, request, holders)
    == diary.blocks[from..to].count(block => block.is_held_by(request, holders))

  prove diary.blocks == diary.blocks[..from] + diary.blocks[from..to] + diary.blocks[to..]
}

// Cuts the working time into the usual blocks, which are numbered from `first`.
pub fn Diary.new(at_work: [Span], block_length: Duration, first: Size) -> Diary {
  require block_length > 0s
  proved require spans.are_apart(at_work)
  claim every block in result.blocks { spans.any_covers(at_work, block.span) }
  claim every at, block in result.blocks {
    block.use is :usual(number) and number == first + at and block.span.length() == block_length
  }

  claim every number: Size {
    result.count_of(:usual(number)) == Int(first <= number < first + result.blocks.size)
  }

  usual = spans.cut_into_blocks(at_work, block_length)
  Diary {
    blocks: List.filled_by(usual.size, at => Block { span: usual[at], use: :usual(first + at) }),
  }
}

pub fn Diary.empty() -> Diary { Diary { blocks: [] } }

pub fn Diary.push(edit self, block: Block) {
  require @ends_by(block.span.start)

  @blocks.push(block)
}

pub fn Diary.ends_by(self, moment: Moment) -> Bool {
  last = @blocks.last() else return true
  last.span.end <= moment
}

// Returns these blocks, and then those of the other diary that come after them.
pub fn Diary.followed_by(self, other: Diary) -> Diary {
  claim every block in result.blocks { @blocks.has(block) or other.blocks.has(block) }
  claim result.blocks == @blocks + other.blocks_after(self)

  Diary { blocks: @blocks + other.blocks.filter(block => @ends_by(block.span.start)) }
}

pub spec fn Diary.blocks_after(self, earlier: Diary) -> [Block] {
  @blocks.filter(block => earlier.ends_by(block.span.start))
}

// Leaving out the blocks that come too early loses none of a request that has no such block.
pub proof fn keeps_spans_held(blocks: [Block], earlier: Diary, request: Size, holders: [Size?]) {
  require every block in blocks {
    if block.is_held_by(request, holders) { earlier.ends_by(block.span.start) }
  }

  claim spans_held(blocks.filter(block => earlier.ends_by(block.span.start)), request, holders)
    == spans_held(blocks, request, holders)

  if blocks.size > 0 {
    keeps_spans_held(blocks[..blocks.size - 1], earlier, request, holders)
  }
}

// Returns the position of the first block that ends after the moment.
pub fn Diary.first_after(self, moment: Moment) -> Size {
  claim result <= @blocks.size
  claim every at, block in @blocks { (at < result) == (block.span.end <= moment) }

  @blocks.partition_point(block => block.span.end <= moment)
}

pub fn Diary.has_start(self, moment: Moment) -> Bool {
  @blocks.get(@first_after(moment)) is some(block) and block.span.start == moment
}

// Returns the position of the first block that overlaps the span, and the one after the last.
pub fn Diary.overlapping(self, span: Span) -> (Size, Size) {
  claim result.0 <= result.1 <= @blocks.size
  claim every at, block in @blocks { (result.0 <= at < result.1) == block.span.overlaps(span) }

  from = @first_after(span.start)
  var to = from
  while to < @blocks.size and @blocks[to].span.start < span.end { to += 1 }
  (from, to)
}

pub fn Diary.blocks_in(self, span: Span) -> [Block] {
  claim result == @blocks.filter(block => block.span.overlaps(span))

  (from, to) = @overlapping(span)
  prove @blocks[..from].filter(block => block.span.overlaps(span)) == []
  prove @blocks[to..].filter(block => block.span.overlaps(span)) == []
  @blocks[from..to]
}

// Returns the request's blocks that overlap the span.
pub fn Diary.spans_in(self, span: Span, request: Size, usual_holders: [Size?]) -> List<Span> {
  claim every own: Span {
    result.has(own) == (own.overlaps(span) and spans_held(@blocks, request, usual_holders).has(own))
  }

  var found = List<Span>()
  blocks = @blocks_in(span)
  for at, block in blocks {
    invariant found == spans_held(blocks[..at], request, usual_holders)

    if block.holder(usual_holders) == request { found.push(block.span) }
  }

  found
}

// A block that fits anywhere in the span also fits at one of these, since it can slide either way
// to one without overlapping anything new. Sliding away is what leaves room for displaced work.
pub fn Diary.places_in(self, span: Span, block_length: Duration) -> List<Span> {
  require block_length > 0s
  claim every place in result { span.covers(place) and place.length() == block_length }

  if span.length() < block_length { return [] }
  last = span.end - block_length
  var starts: List<Moment> = [span.start, last]
  for block in @blocks_in(span) {
    starts.extend([block.span.start - block_length, block.span.end])
  }

  starts.retain(start => span.start <= start <= last)
  starts.sort()
  starts.dedup()
  starts.map(start => Span { start, end: start + block_length })
}

// Cuts the span into blocks for the request, and returns those that they replace.
pub fn Diary.cut(edit self, span: Span, block_length: Duration, request: Size) -> List<Block> {
  require block_length > 0s
  claim every block in @blocks {
    (old @blocks).has(block)
      or block.use == :cut(request)
        and block.span.length() == block_length
        and span.covers(block.span)
  }

  claim every use: Use {
    @count_of(use)
      == (old self).count_of(use)
        - result.count(block => block.use == use)
        + if use == :cut(request) {
          spans.blocks_between(span.start, span.end, block_length)
        } else {
          0
        }
  }

  claim result == (old self).blocks_in(span)

  (from, to) = @overlapping(span)
  run = span.blocks(block_length).map(piece => Block { span: piece, use: :cut(request) })
  replaced = copy @blocks[from..to]
  @blocks = @blocks[..from] + run + @blocks[to..]
  replaced
}

pub fn Diary.remove(edit self, at: Size) {
  require at < @blocks.size
  claim every block in @blocks { (old @blocks).has(block) }
  claim every use: Use {
    @count_of(use) == (old self).count_of(use) - Int((old @blocks)[at].use == use)
  }

  _ = @blocks.remove(at)
}
