// The blocks that each request holds so far. Work in the usual blocks is held by a Matching, which
// moves it freely. Any other block is cut into its assistant's diary: one that starts between the
// usual ones, and also a usual one that mustn't move, such as a booked one. The usual blocks that a
// cut overlaps are closed for good. Work that has begun is counted in `held`, but is in neither, so
// that no search can touch it.
part lemmas/schedule

import ./cover
import ./diary { Block, Diary, Use, spans_held, times_used }
import ./matching { Matching, count_held }
import ./rota
import ./spans { Span }
import ./timetable { Stretch, Timetable }
import ./week { Request }

pub type Schedule {
  pub readonly table: Frozen<Timetable>,
  // After the week's requests it has a closer for each block, which can use just that one. So
  // closing a block moves the work in it elsewhere, or is refused.
  pub readonly matching: Matching,
  // A copy for a trial shares those that it doesn't cut.
  pub readonly diaries: List<Frozen<Diary>>,
  pub readonly held: List<Int>,  // How many blocks each request has, of any kind.
}
  claim @held.size == @table.openings.size and @diaries.size == @table.diaries.size
  claim has_options(@matching, @table)
  claim every assistant, diary in @diaries {
    every block in diary.blocks { is_allowed(block, assistant, @table) }
  }
  claim every request, count in @held {
    count
      == count_held(@matching.holders, request)
        + times_used(@diaries, :cut(request))
        + @table.agreed.begun_counts[request]
  }
  // No work is left in a usual block that a cut has replaced.
  claim every number, holder in @matching.holders {
    times_used(@diaries, :usual(number)) == 1 or is_closer(holder, @held.size)
  }

spec fn has_options(matching: Matching, table: Timetable) -> Bool {
  requests = table.openings.size
  matching.holders.size == table.blocks.size
    and matching.options.size == requests + table.blocks.size
    and every at, options in matching.options.value {
      if at < requests {
        options == table.openings[at].blocks
      } else {
        options.size == 1 and options[0] == at - requests
      }
    }
}

// A block is one of the assistant's usual ones, or a whole one in time that suits its request.
spec fn is_allowed(block: Block, assistant: Size, table: Timetable) -> Bool {
  match block.use {
    :usual(_) => assistant < table.diaries.size and table.diaries[assistant].blocks.has(block)
    :cut(request) => block.span.length() == table.block_length
      and table.has_stretch(request, assistant, block.span)
  }
}

spec fn is_closer(holder: Size?, requests: Int) -> Bool {
  holder is some(number) and number >= requests
}

pub spec fn Schedule.is_closed(self, block: Size) -> Bool {
  block < @matching.holders.size and is_closer(@matching.holders[block], @held.size)
}

pub fn Schedule.new(take table: Timetable) -> Schedule {
  claim result.table.value == table and result.held == table.agreed.begun_counts

  var options = table.openings.map(opening => opening.blocks)
  for block in 0..table.blocks.size { options.push([block]) }

  Schedule {
    matching: Matching(options, table.blocks.size, table.calls),
    diaries: table.diaries,
    held: table.agreed.begun_counts,
    table: Frozen.of(table),
  }
}

// Every request starts with the blocks that are booked for it.
pub fn Schedule.as_booked(take table: Timetable) -> Schedule {
  claim result.table.value == table

  var schedule = Schedule(table)
  for request, places in copy schedule.table.agreed.booked {
    for place in places { schedule.cut(request, place) }
  }

  schedule
}

// Returns the same week with only the work that has begun, and every usual block open.
pub fn Schedule.cleared(self) -> Schedule {
  claim result.table == @table

  Schedule {
    table: @table,
    matching: @matching.cleared(),
    diaries: copy @table.diaries,
    held: copy @table.agreed.begun_counts,
  }
}

fn Schedule.closer(self, block: Size) -> Size { @held.size + block }

pub fn Schedule.request_in(self, block: Block) -> Size? {
  holder = try block.holder(@matching.holders)
  if holder < @held.size { holder } else { none }
}

// The assistant's diary for the whole week, with the work that has begun.
pub fn Schedule.whole_diary(self, assistant: Size) -> Diary {
  proved require @offers_only_free_time() and assistant < @diaries.size
  claim every request in 0..@held.size {
    spans_held(result.blocks, request, @matching.holders) == @all_blocks_for(request, assistant)
  }

  claim every block in result.blocks {
    @table.agreed.begun[assistant].blocks.has(block) or block.span.length() == @table.block_length
  }

  begun = @table.agreed.begun[assistant]
  proof blocks_are_offered(self, assistant)
  prove every request in 0..@held.size {
    spans_held(@diaries[assistant].blocks_after(begun), request, @matching.holders)
      == @blocks_for(request, assistant)
  } by {
    prove every block in @diaries[assistant].blocks {
      if block.is_held_by(request, @matching.holders) {
        @table.openings[request].offers(assistant, block.span, @table.diaries)
      }
    }

    diary.keeps_spans_held(@diaries[assistant].blocks, begun, request, @matching.holders)
  }

  begun.followed_by(@diaries[assistant])
}

pub spec fn Schedule.offers_only_free_time(self) -> Bool {
  every opening in @table.openings {
    every assistant: Size {
      every span: Span {
        if opening.offers(assistant, span, @table.diaries) {
          @table.agreed.leaves_free(assistant, span)
        }
      }
    }
  }
}

// Gives the request one more of the usual blocks, if others can move over among those.
pub fn Schedule.add_usual(edit self, request: Size) -> Bool {
  claim @table == old @table
  claim every other, count in @held {
    count == (old @held)[other] + Int(result and other == request)
  }

  claim result or @matching.is_beyond_help(request) or @table.calls.blocks_interfere(request)

  if not cover.may_take_usual(self, request) { return false }
  if @matching.add(request) is none { return false }
  proof closers_stay(old @matching, @matching, @table)
  @held[request] += 1
  true
}

// Closes a usual block, if any work in it can move to another.
pub fn Schedule.close(edit self, block: Size) -> Bool {
  claim @only_closes(old self) and @held == old @held
  claim if result { @is_closed(block) }

  if @matching.add(@closer(block)) is none { return false }
  proof closers_stay(old @matching, @matching, @table)
  proof closer_is_home(@matching, @table, block)
  true
}

// Closes a block that `close` has refused, if that's possible with one fewer for the giver.
pub fn Schedule.close_at_cost(edit self, block: Size, giver: Size) -> Bool {
  require giver < @held.size
  claim @only_closes(old self)
  claim every other, count in @held { count == (old @held)[other] - Int(result and other == giver) }
  claim if result { @is_closed(block) }

  has_closed = @matching.take_from(@closer(block), giver)
  proof closers_stay(old @matching, @matching, @table)
  if not has_closed { return false }
  proof closer_is_home(@matching, @table, block)
  @held[giver] -= 1
  true
}

// Nothing has been cut, and no block has been opened again.
pub spec fn Schedule.only_closes(self, before: Schedule) -> Bool {
  @table == before.table and @diaries == before.diaries and every block: Size {
    if before.is_closed(block) { @is_closed(block) }
  }
}

// How many blocks the request would lose to a cut of the span.
pub spec fn Schedule.count_in(self, assistant: Size, span: Span, request: Size) -> Int {
  if assistant < @diaries.size {
    @diaries[assistant].count_in(span, request, @matching.holders)
  } else {
    0
  }
}

// Returns the request in each block that overlaps the span.
pub fn Schedule.requests_in(self, assistant: Size, span: Span) -> List<Size> {
  claim every request in result { request < @held.size }
  claim every request in 0..@held.size {
    result.count(each => each == request) == @count_in(assistant, span, request)
  }

  var requests = List<Size>()
  blocks = @diaries[assistant].blocks_in(span)
  for at, block in blocks {
    invariant every request in 0..@held.size {
      requests.count(each => each == request)
        == blocks[..at].count(done => done.is_held_by(request, @matching.holders))
    }

    if @request_in(block) is some(request) { requests.push(request) }
  }

  requests
}

// Gives the request the blocks that fit in the place, where the Matching can't move them. Whoever
// had a block there loses it. If the request is a call, its usual blocks are then cut where they
// are too, by `fix_call`.
pub fn Schedule.cut(edit self, request: Size, place: Stretch) {
  proved require @table.has_stretch(request, place.assistant, place.span)
  claim has_cut(self, old self, request, place.assistant, place.span)

  @replace_blocks(request, place.assistant, place.span)
  @fix_call(request)
}

pub spec fn has_cut(
  after: Schedule,
  before: Schedule,
  request: Size,
  assistant: Size,
  span: Span,
) -> Bool {
  after.table == before.table and every other, count in after.held {
    count
      >= before.held[other]
        - before.count_in(assistant, span, other)
        + if other == request {
          spans.blocks_between(span.start, span.end, before.table.block_length)
        } else {
          0
        }
  }
}

// Cuts a call's usual blocks where they are, so that none can be moved to a time that it has.
pub fn Schedule.fix_call(edit self, request: Size) {
  claim @table == old @table and @held == old @held

  places = cover.blocks_to_fix(self, request)
  if places.is_empty() { return }
  counts = copy @held
  for place in places {
    if @table.is_open_to(request, place) { @replace_blocks(request, place.assistant, place.span) }
  }

  if @held != counts { panic("each block was replaced by itself") }
}

fn Schedule.replace_blocks(edit self, request: Size, assistant: Size, span: Span) {
  proved require @table.has_stretch(request, assistant, span)
  claim has_cut(self, old self, request, assistant, span)

  var diary: Diary = copy @diaries[assistant]
  replaced = diary.cut(span, @table.block_length, request)
  for at, block in replaced {
    invariant has_options(@matching, @table) and @held.size == old @held.size
    invariant every number, holder in @matching.holders {
      holder == (old @matching).holders[number] or is_closer(holder, @held.size)
    }

    invariant every number, holder in @matching.holders {
      replaced[..at].count(done => done.use == :usual(number)) == 0 or is_closer(holder, @held.size)
    }

    invariant every other, count in @held {
      count
        == count_held(@matching.holders, other)
          + times_used(@diaries, :cut(other))
          + @table.agreed.begun_counts[other]
          - replaced[..at].count(done => done.use == :cut(other))
    }

    invariant every other, count in @held {
      count
        >= (old @held)[other]
          - replaced[..at].count(done => done.is_held_by(other, (old @matching).holders))
    }

    holder = block.holder(@matching.holders)
    if holder is some(loser) {
      if loser >= @held.size { continue }  // The block is closed already.
      @held[loser] -= 1
    }

    if block.use is :usual(number) { @matching.give(number, @held.size + number) }
  }

  prove every other in 0..@held.size {
    replaced.count(done => done.is_held_by(other, (old @matching).holders))
      == (old self).count_in(assistant, span, other)
  }

  gained = span.length() / @table.block_length
  prove gained == spans.blocks_between(span.start, span.end, @table.block_length)
  @held[request] += gained
  @diaries[assistant] = Frozen.of(diary)
  prove every use: Use {
    times_used(@diaries, use)
      == times_used(old @diaries, use)
        - replaced.count(done => done.use == use)
        + if use == :cut(request) { gained } else { 0 }
  }
}

// A block that a request has.
pub data Held { request: Size, place: Stretch }

// Lists the blocks that haven't begun.
pub fn Schedule.all_held(self) -> List<Held> {
  var found = List<Held>()
  for assistant, diary in @diaries {
    for block in diary.blocks {
      request = @request_in(block) else continue
      found.push(Held { request, place: Stretch { assistant, span: block.span } })
    }
  }

  found
}

// Lists the blocks that overlap the place.
pub fn Schedule.held_in(self, place: Stretch) -> List<Held> {
  @diaries[place.assistant].blocks_in(place.span).filter_map(block => {
    Held { request: try @request_in(block), place: Stretch { ..place, span: block.span } }
  })
}

// True if the request had this very block in the last plan.
pub fn Schedule.is_as_booked(self, block: Held) -> Bool {
  @table.agreed.is_booked(block.request, block.place)
}

// Takes back one of the blocks that `all_held` lists.
pub fn Schedule.release(edit self, block: Held) {
  claim @table == old @table
  claim every other, count in @held { count == (old @held)[other] - Int(other == block.request) }

  var diary: Diary = copy @diaries[block.place.assistant]
  at = diary.first_after(block.place.span.start)
  if @request_in(diary.blocks[at]) != block.request { panic("the request has this block") }
  @held[block.request] -= 1
  match diary.blocks[at].use {
    :usual(number) => @matching.free(number)
    :cut(_) => {
      diary.remove(at)
      @diaries[block.place.assistant] = Frozen.of(diary)
    }
  }
}

// Takes blocks back until each request has no more than its count. One that has nothing booked
// gives up its cut blocks first.
pub fn Schedule.keep_only(edit self, counts: [Size]) {
  require counts.size == @held.size
  require every request, count in counts { count >= @table.agreed.begun_counts[request] }
  claim @table == old @table
  claim every request, count in @held { count == min((old @held)[request], counts[request]) }

  @drop_around_booked(counts)
  for assistant in 0..@diaries.size {
    invariant every request, count in @held {
      min((old @held)[request], counts[request]) <= count <= (old @held)[request]
    }

    invariant every request, count in @held {
      count <= counts[request]
        or every done in 0..assistant { @diaries[done].count_of(:cut(request)) == 0 }
    }

    @drop_spare_cuts(assistant, counts)
  }

  spare = List.filled_by(counts.size, request => max(@held[request] - counts[request], 0))
  spec before = @matching
  @matching.take_back(spare)
  proof closers_stay(before, @matching, @table)
  @held = List.filled_by(counts.size, request => @held[request] - spare[request])
}

// The same, for just the requests that have booked blocks. Each gives up its others first, and then
// its latest.
pub fn Schedule.drop_around_booked(edit self, counts: [Size]) {
  require counts.size == @held.size
  claim @table == old @table
  claim every request, count in @held {
    min((old @held)[request], counts[request]) <= count <= (old @held)[request]
  }

  var spare = @all_held()
  spare.retain(block => {
    @held[block.request] > counts[block.request]
      and not @table.agreed.booked[block.request].is_empty()
  })

  spare.sort_by(block => (not @is_as_booked(block), block.place.span.start))
  for block in reverse spare {
    if @held[block.request] > counts[block.request] { @release(block) }
  }
}

fn Schedule.drop_spare_cuts(edit self, assistant: Size, counts: [Size]) {
  require counts.size == @held.size, assistant < @diaries.size
  claim @table == old @table
  claim every other, diary in @diaries { other == assistant or diary == (old @diaries)[other] }
  claim every request, count in @held {
    min((old @held)[request], counts[request]) <= count <= (old @held)[request]
      and (count <= counts[request] or @diaries[assistant].count_of(:cut(request)) == 0)
  }

  var diary: Diary = copy @diaries[assistant]
  for at in reverse 0..diary.blocks.size {
    invariant every kept in at..diary.blocks.size {
      if diary.blocks[kept].use is :cut(request) and request < counts.size {
        @held[request] <= counts[request]
      }
    }

    if diary.blocks[at].use is :cut(request) and @held[request] > counts[request] {
      @held[request] -= 1
      diary.remove(at)
    }
  }

  @diaries[assistant] = Frozen.of(diary)
}

// Rearranges the usual blocks, so that each request's are in a row where they can be.
pub fn Schedule.lay_out(edit self, requests: [Request]) {
  require requests.size == @held.size
  claim @table == old @table and @held == old @held

  @matching = rota.lay_out(@matching, requests, @table.blocks)
  proof closers_stay(old @matching, @matching, @table)
}

// The request's blocks with the assistant of this number: those that have begun, and the others.
pub spec fn Schedule.all_blocks_for(self, request: Size, assistant: Size) -> [Span] {
  @begun_for(request, assistant) + @blocks_for(request, assistant)
}

pub spec fn Schedule.begun_for(self, request: Size, assistant: Size) -> [Span] {
  if assistant < @diaries.size {
    spans_held(@table.agreed.begun[assistant].blocks, request, @matching.holders)
  } else {
    []
  }
}

pub spec fn Schedule.blocks_for(self, request: Size, assistant: Size) -> [Span] {
  if assistant < @diaries.size {
    spans_held(@diaries[assistant].blocks, request, @matching.holders)
  } else {
    []
  }
}

// Every block is whole, and is in time that the timetable offers to the request that has it.
pub proof fn blocks_are_offered(schedule: Schedule, assistant: Size) {
  require assistant < schedule.diaries.size
  claim every block in schedule.diaries[assistant].blocks {
    block.span.length() == schedule.table.block_length
  }

  claim every request, opening in schedule.table.openings {
    every span in schedule.blocks_for(request, assistant) {
      opening.offers(assistant, span, schedule.table.diaries)
    }
  }

  prove every request, opening in schedule.table.openings {
    every block in schedule.diaries[assistant].blocks {
      if block.is_held_by(request, schedule.matching.holders) {
        opening.offers(assistant, block.span, schedule.table.diaries)
      }
    }
  }
}

// The diaries have just as many blocks for a request as `held` says.
pub proof fn diaries_have_all_held(schedule: Schedule, request: Size) {
  require request < schedule.held.size
  claim schedule.diaries.sum(
    each => spans_held(each.blocks, request, schedule.matching.holders).size
  )
      + schedule.table.agreed.begun.sum(
        each => spans_held(each.blocks, request, schedule.matching.holders).size
      )
    == schedule.held[request]

  holders = schedule.matching.holders
  diaries_have_first_held(schedule, request, holders.size)
}
