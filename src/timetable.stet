// The week's blocks of working time, and which of them each request can use.
import ./diary { Diary, times_used }
import ./spans { Span }
import ./week { Week }

// Unbroken time in which the assistant of this number could serve a request.
pub data Stretch { assistant: Size, span: Span }

// Where a request could be served, if nobody else asked for anything.
pub data Opening {
  // The blocks of trained assistants that lie within both the client's business hours and the
  // request's window, earliest first.
  blocks: List<Size>,
  // The same time, for blocks that may start at any minute. Each is at least a block long.
  stretches: List<Stretch>,
  // Whether the client left room for a block at all. If so, not serving it is down to the agency.
  is_feasible: Bool,
}

// Blocks are numbered from 0 through all of the diaries, in order.
pub type Timetable {
  pub readonly block_length: Duration,
  pub readonly diaries: List<Frozen<Diary>>,
  pub readonly blocks: List<Span>,
  pub readonly openings: List<Opening>,
}
  claim @block_length > 0s and are_numbered(@diaries, @blocks, @block_length)

// The diaries have each of the usual blocks once, and nothing else.
spec fn are_numbered(diaries: [Frozen<Diary>], usual: [Span], length: Duration) -> Bool {
  (every number: Size {
    times_used(diaries, :usual(number)) == Int(number < usual.size)
  })
    and every diary in diaries {
      every block in diary.blocks {
        block.use is :usual(number)
          and usual.get(number) == block.span
          and block.span.length() == length
      }
    }
}

pub spec fn Timetable.has_stretch(self, request: Size, assistant: Size, span: Span) -> Bool {
  request < @openings.size
    and assistant < @diaries.size
    and any stretch in @openings[request].stretches {
      stretch.assistant == assistant and stretch.span.covers(span)
    }
}

pub fn Timetable.new(week: Week) -> Timetable {
  whole_week = week.span()
  at_work = week.assistants.map(assistant => spans.merge(assistant.at_work(whole_week)))
  (diaries, blocks) = usual_blocks(at_work, week.block_length())
  trained = trained_diaries(week, diaries)
  var accounts = Map<Text, Account>()
  for client in week.clients {
    open = client.open_for_business(whole_week)
    accounts[client.name] = Account(open, trained.get(client.name) else [], blocks, at_work)
  }

  openings = week.requests.map(request => {
    account = accounts.get(request.client) else panic("check_names found every client")
    window = request.window(whole_week)
      else return Opening { blocks: [], stretches: [], is_feasible: false }

    Opening {
      blocks: account.blocks.filter(block => window.covers(blocks[block])),
      stretches: account.stretches_in(window, week.block_length()),
      is_feasible: spans.clip(account.open, window)
        .any(span => span.length() >= week.block_length()),
    }
  })

  Timetable { block_length: week.block_length(), diaries, blocks, openings }
}

// Returns a diary for each assistant's working time, and all of their blocks by number.
fn usual_blocks(at_work: [List<Span>], length: Duration) -> (List<Frozen<Diary>>, List<Span>) {
  require length > 0s
  claim result.0.size == at_work.size and are_numbered(result.0, result.1, length)

  var diaries = List<Frozen<Diary>>(), blocks = List<Span>()
  for shifts in at_work {
    invariant are_numbered(diaries, blocks, length)

    usual = Diary(shifts, length, blocks.size)
    blocks.append(usual.blocks.map(block => block.span))
    diaries.push(Frozen.of(usual))
  }

  (diaries, blocks)
}

// The number of one diary, and those of its blocks.
type Numbers { assistant: Size, first: Size, end: Size }

// Returns, for each client that has any, the diaries of the assistants who are trained on it.
fn trained_diaries(week: Week, diaries: [Frozen<Diary>]) -> Map<Text, List<Numbers>> {
  var trained = Map<Text, List<Numbers>>(), first = 0
  for at, assistant in week.assistants {
    end = first + diaries[at].blocks.size
    for name in Set.of(assistant.trained_on) {
      trained.get_or_insert(name, []).push(Numbers { assistant: at, first, end })
    }

    first = end
  }

  trained
}

// What a client's requests have in common.
type Account { open: List<Span>, blocks: List<Size>, stretches: List<Stretch> }

fn Account.new(
  take open: List<Span>,
  trained: [Numbers],
  blocks: [Span],
  at_work: [List<Span>],
) -> Account {
  var usable = List<Size>(), stretches = List<Stretch>()
  for numbers in trained {
    for block in numbers.first..numbers.end {
      if open.any(span => span.covers(blocks[block])) { usable.push(block) }
    }

    for shift in at_work[numbers.assistant] {
      for span in spans.clip(open, shift) {
        stretches.push(Stretch {
          assistant: numbers.assistant,
          span: span.whole_minutes() else continue,
        })
      }
    }
  }

  usable.sort_by_int(block => blocks[block].start.micros())
  stretches.sort_by_int(stretch => stretch.span.start.micros())
  Account { open, blocks: usable, stretches }
}

fn Account.stretches_in(self, window: Span, block_length: Duration) -> List<Stretch> {
  minutes = window.whole_minutes() else return []
  @stretches.filter_map(stretch => {
    span = try stretch.span.shared_with(minutes)
    if span.length() >= block_length { Stretch { ..stretch, span } } else { none }
  })
}
