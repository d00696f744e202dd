// The blocks that are booked so far. Work in the usual blocks is held by a Matching, which moves it
// freely. A block that starts between them is cut into its assistant's diary, and the usual blocks
// that it overlaps are closed for good.
import ./diary { Block, Diary }
import ./matching { Matching }
import ./rota
import ./spans { Span }
import ./timetable { Timetable }
import ./week { Request }

pub type Bookings {
  pub readonly table: Frozen<Timetable>,
  // After the week's requests it has a closer for each block, which can use just that one. So
  // closing a block moves the work in it elsewhere, or is refused.
  pub readonly matching: Matching,
  // A copy for a trial shares those that it doesn't cut.
  pub readonly diaries: List<Frozen<Diary>>,
  pub readonly held: List<Int>,  // How many blocks each request has, of either kind.
}

pub fn Bookings.new(take table: Timetable) -> Bookings {
  var options = table.openings.map(opening => opening.blocks)
  for block in 0..table.blocks.size { options.push([block]) }
  Bookings {
    matching: Matching(options, table.blocks.size),
    diaries: table.diaries.map(diary => Frozen.of(diary)),
    held: List.filled(table.openings.size, 0),
    table: Frozen.of(table),
  }
}

fn Bookings.closer(self, block: Size) -> Size { @held.size + block }

pub fn Bookings.request_in(self, block: Block) -> Size? {
  holder = try block.holder(@matching.holders)
  if holder < @held.size { holder } else { none }
}

// Gives the request one more of the usual blocks, if others can move over among those.
pub fn Bookings.add_usual(edit self, request: Size) -> Bool {
  if @matching.add(request) is none { return false }
  @held[request] += 1
  true
}

// Closes a usual block, if any work in it can move to another.
pub fn Bookings.close(edit self, block: Size) -> Bool { @matching.add(@closer(block)) is not none }

// Closes a block that `close` has refused, if that's possible with one fewer for the giver.
pub fn Bookings.close_at_cost(edit self, block: Size, giver: Size) -> Bool {
  if not @matching.take_from(@closer(block), giver) { return false }
  @held[giver] -= 1
  true
}

// Gives the request the blocks that fit in the span. Whoever had a block there loses it.
pub fn Bookings.cut(edit self, request: Size, assistant: Size, span: Span) {
  var diary: Diary = copy @diaries[assistant]
  (from, to) = diary.overlapping(span)
  for block in diary.blocks[from..to] {
    if @request_in(block) is some(loser) { @held[loser] -= 1 }
    if block.use is :usual(number) and @matching.holders[number] != @closer(number) {
      @matching.give(number, @closer(number))
    }
  }

  kept = diary.blocks.size - (to - from)
  diary.cut(span, @table.block_length, request)
  @held[request] += diary.blocks.size - kept
  @diaries[assistant] = Frozen.of(diary)
}

// Takes blocks back, cut ones first, until each request has no more than its count.
pub fn Bookings.keep_only(edit self, counts: [Int]) {
  for assistant in 0..@diaries.size {
    for at in reverse 0..@diaries[assistant].blocks.size {
      if @diaries[assistant].blocks[at].use is :cut(request) and @held[request] > counts[request] {
        @held[request] -= 1
        @diaries[assistant].edit_value(diary => diary.remove(at))
      }
    }
  }

  var spare = List<Size>()
  for block, holder in @matching.holders {
    if holder is some(request) and request < counts.size and @held[request] > counts[request] {
      spare.push(block)
      @held[request] -= 1
    }
  }

  if not spare.is_empty() { @matching.release(spare) }
}

// Rearranges the usual blocks, so that each request's are in a row where they can be.
pub fn Bookings.lay_out(edit self, requests: [Request]) {
  @matching = rota.lay_out(@matching, requests, @table.blocks)
}
