// What the search shows of a run, so that trying it can cost nobody a block.
part of fresh_week

// The run is in time that suits its request, and replaces no other's cut block but the displaced
// one.
spec fn Run.is_fair(self, schedule: Schedule) -> Bool {
  if @assistant >= schedule.diaries.size { return false }
  blocks = schedule.diaries[@assistant].blocks
  schedule.table.has_stretch(@request, @assistant, @span)
    and @from <= @to <= blocks.size
    and (every at, block in blocks { (@from <= at < @to) == block.span.overlaps(@span) })
    and spares_others(blocks, @from, @to, @request, @displaced)
    and at_stake(blocks, @from, @to, @displaced, schedule.matching)
      < spans.blocks_between(@span.start, @span.end, schedule.table.block_length)
}

spec fn spares_others(
  blocks: [Block],
  from: Int,
  to: Int,
  request: Size,
  displaced: Size?,
) -> Bool {
  0 <= from <= to <= blocks.size
    and (if displaced is some(at) { from <= at < to })
    and every at in from..to {
      if blocks[at].use is :cut(holder) {
        (holder != request) == (displaced is some(moved) and moved == at)
      }
    }
}

// The most blocks at these positions that a run's own request could have to give up.
spec fn at_stake(blocks: [Block], from: Int, to: Int, displaced: Size?, matching: Matching) -> Int {
  decreases max(to, 0)

  if not (0 <= from < to <= blocks.size) { return 0 }
  is_fixed = match blocks[to - 1].use {
    :usual(number) => number < matching.holders.size and matching.is_tight(number)
    :cut(_) => true
  }

  at_stake(blocks, from, to - 1, displaced, matching)
    + Int(is_fixed and not (displaced is some(moved) and moved == to - 1))
}

proof fn only_cuts_are_lost(schedule: Schedule, run: Run, request: Size) {
  require run.assistant < schedule.diaries.size, request < schedule.held.size

  spec blocks = schedule.diaries[run.assistant].blocks

  require run.from <= run.to <= blocks.size
  require every at, block in blocks { (run.from <= at < run.to) == block.span.overlaps(run.span) }
  require every at in run.from..run.to {
    if blocks[at].use is :usual(block) { schedule.is_closed(block) }
  }

  claim schedule.count_in(run.assistant, run.span, request)
    == blocks[run.from..run.to].count(done => done.use == :cut(request))

  counts_in_slice(
    schedule.diaries[run.assistant],
    run.span,
    run.from,
    run.to,
    request,
    schedule.matching.holders,
  )
}
