test "requests move over in a chain to make room" {
  var matching = Matching.new([[0, 1], [1, 2], [0]], 3)
  expect matching.add(0) == 0 and matching.add(1) == 1 and matching.add(2) == 0
  expect matching.holders == [2, 0, 1]
}

test "a request that can't be helped changes nothing, and doesn't stop the others" {
  var matching = Matching.new([[0], [0], [0, 1], []], 2)
  expect matching.add(0) == 0 and matching.add(1) is none and matching.add(3) is none
  expect matching.add(2) == 1
  expect matching.holders == [0, 2]
}

test "a preferred block is only given if it's free and an option" {
  var matching = Matching.new([[0, 1, 2]], 4)
  expect matching.add(0, 2) == 2 and matching.add(0, 2) == 0 and matching.add(0, 3) == 1
}

test "taking a block back makes room for a request that was refused" {
  var matching = Matching.new([[0, 1], [0], [1]], 2)
  expect matching.add(0) == 0 and matching.add(2) == 1 and not matching.is_tight(0)
  expect matching.add(1) is none and matching.is_tight(0)
  matching.take_back([0, 0, 1])
  expect matching.add(1) == 0 and matching.holders == [1, 0]
}

test "a stuck request takes a block at the giver's expense, if moves lead there" {
  var matching = Matching.new([[0, 1], [1], [0], [2]], 3)
  expect matching.add(0) == 0 and matching.add(1) == 1 and matching.add(3) == 2
  expect matching.add(2) is none and not matching.take_from(2, 3)
  expect matching.take_from(2, 1) and matching.holders == [2, 0, 3]
}

// Tries every way to give each entry of `wanted` a block of its own.
fn can_all_fit(wanted: [Size], options: [List<Size>], taken: [Size]) -> Bool {
  request = wanted.first() else return true
  options[request].any(block => {
    not taken.has(block) and can_all_fit(wanted[1..], options, taken + [block])
  })
}

type RequestNumber = Int where 0 <= it < 4

test "a block is refused only if no arrangement has room" (
  can_use: [[Bool; 6]; 4],
  turns: [RequestNumber; 9],
) {
  blocks: List<Size> = [0, 1, 2, 3, 4, 5]
  options = can_use.map(row => blocks.filter(block => row[block]))
  var matching = Matching.new(options, 6), granted = List<Size>()
  for request in turns {
    has_room = can_all_fit(granted + [request], options, [])
    added = matching.add(request)
    expect (added is not none) == has_room
    if added is some(block) {
      expect matching.holders[block] == request
      granted.push(request)
    }

    for other in 0..4 {
      held = blocks.filter(block => matching.holders[block] == other)
      expect held.size == granted.count(each => each == other)
      expect held.all(block => can_use[other][block])
    }
  }
}
