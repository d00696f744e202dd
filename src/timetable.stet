// The week's blocks of working time, and which of them each request can use.
import ./spans { Span }
import ./week { Assistant, Week }

// One assistant's blocks, in order.
pub type Diary { pub readonly assistant: Text, pub readonly blocks: List<Span> }
  claim spans.are_apart(@blocks)

pub fn Diary.new(assistant: Assistant, whole_week: Span, block_length: Duration) -> Diary {
  require block_length > 0s
  claim if succeeds { result.assistant == assistant.name }

  blocks = spans.cut_into_blocks(assistant.at_work(whole_week), block_length)
  Diary { assistant: assistant.name, blocks }
}

// Where a request could be served, if nobody else asked for anything.
pub data Opening {
  // The blocks of trained assistants that lie within both the client's business hours and the
  // request's window, earliest first.
  blocks: List<Size>,
  // Whether the client left room for a block at all. If so, not serving it is down to the agency.
  is_feasible: Bool,
}

// Blocks are numbered from 0 through all of the diaries, in order.
pub data Timetable { diaries: List<Diary>, blocks: List<Span>, openings: List<Opening> }

pub fn Timetable.new(week: Week) -> Timetable {
  whole_week = week.span()
  diaries = week.assistants.map(assistant => Diary(assistant, whole_week, week.block_length()))
  blocks = diaries.flat_map(diary => diary.blocks)
  trained = trained_diaries(week, diaries)

  var accounts = Map<Text, Account>()
  for client in week.clients {
    open = client.open_for_business(whole_week)
    accounts[client.name] = Account(open, trained.get(client.name) else [], blocks)
  }

  openings = week.requests.map(request => {
    account = accounts.get(request.client) else panic("check_names found every client")
    window = request.window(whole_week) else return Opening { blocks: [], is_feasible: false }
    Opening {
      blocks: account.blocks.filter(block => window.covers(blocks[block])),
      is_feasible: spans.clip(account.open, window)
        .any(span => span.length() >= week.block_length()),
    }
  })

  Timetable { diaries, blocks, openings }
}

// The block numbers of one diary.
type Numbers { first: Size, end: Size }

// Returns, for each client that has any, the diaries of the assistants who are trained on it.
fn trained_diaries(week: Week, diaries: [Diary]) -> Map<Text, List<Numbers>> {
  var trained = Map<Text, List<Numbers>>(), first = 0
  for at, assistant in week.assistants {
    end = first + diaries[at].blocks.size
    for name in Set.of(assistant.trained_on) {
      trained.get_or_insert(name, []).push(Numbers { first, end })
    }

    first = end
  }

  trained
}

// What a client's requests have in common.
type Account { open: List<Span>, blocks: List<Size> }

fn Account.new(take open: List<Span>, trained: [Numbers], blocks: [Span]) -> Account {
  var usable = List<Size>()
  for numbers in trained {
    for block in numbers.first..numbers.end {
      if open.any(span => span.covers(blocks[block])) { usable.push(block) }
    }
  }

  usable.sort_by_int(block => blocks[block].start.micros())
  Account { open, blocks: usable }
}
