// Each pair is an address, and the second at which that subscriber was last heard.
fn number_given_up(subscribers: [(Address, Int)]) -> Int? {
  start = Clock.monotonic()
  places = List.filled_by(subscribers.size, number => {
    (address, seconds) = subscribers[number]
    Place { number, address, heard_at: start + 1s * seconds }
  })

  to_give_up(places)?.number
}

test "the busiest address gives up the quietest of its newer places" {
  expect number_given_up([(1, 0), (2, 1), (2, 2), (1, 3), (2, 9), (2, 5), (2, 6)]) == 5
}

test "of two that are as quiet, the one that connected first gives way" {
  expect number_given_up([(1, 0), (1, 0), (1, 0), (1, 0)]) == 2
}

test "nobody gives up an address's only place" {
  expect number_given_up([]) is none
  expect number_given_up([(1, 0), (2, 0), (3, 0)]) is none
}
