// One assistant's blocks for the week, and what each is used for.
import ./spans { Span }

// A block is the usual block of that number, or was cut for that request.
pub type Use = usual(Size) | cut(Size)

pub data Block { span: Span, use: Use }

// Returns the request that has the block, given the one that has each usual block.
pub fn Block.holder(self, usual_holders: [Size?]) -> Size? {
  match @use {
    :usual(number) => usual_holders[number]
    :cut(request) => request
  }
}

pub type Diary { pub readonly blocks: List<Block> }
  claim every j in 0..@blocks.size {
    every i in 0..j { @blocks[i].span.end <= @blocks[j].span.start }
  }

// Cuts the working time into the usual blocks, which are numbered from `first`.
pub fn Diary.new(at_work: [Span], block_length: Duration, first: Size) -> Diary {
  require block_length > 0s

  usual = spans.cut_into_blocks(at_work, block_length)
  Diary {
    blocks: List.filled_by(usual.size, at => Block { span: usual[at], use: :usual(first + at) }),
  }
}

// Returns the position of the first block that ends after the moment.
pub fn Diary.first_after(self, moment: Moment) -> Size {
  @blocks.partition_point(block => block.span.end <= moment)
}

pub fn Diary.has_start(self, moment: Moment) -> Bool {
  @blocks.get(@first_after(moment)) is some(block) and block.span.start == moment
}

// Returns the position of the first block that overlaps the span, and the one after the last.
pub fn Diary.overlapping(self, span: Span) -> (Size, Size) {
  from = @first_after(span.start)
  var to = from
  while to < @blocks.size and @blocks[to].span.start < span.end { to += 1 }
  (from, to)
}

// Cuts the span into blocks for the request, in place of those that it overlaps.
pub fn Diary.cut(edit self, span: Span, block_length: Duration, request: Size) {
  require block_length > 0s

  (from, to) = @overlapping(span)
  run = spans.cut_into_blocks([span], block_length)
    .map(piece => Block { span: piece, use: :cut(request) })
  @blocks = @blocks[..from] + run + @blocks[to..]
}

pub fn Diary.remove(edit self, at: Size) { _ = @blocks.remove(at) }
