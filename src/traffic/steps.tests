// Hard steps that were worked out by hand. The audit follows each of them too.
import /src/exchange { Street, Terms, a, b, c, center, city_names, clinic, d, depot, e, f, shelter }

fn city_after(dials: [Terms]) -> Street {
  var street = Street([64, 64, 100, 100], city_names)
  street.dial_all(dials)
  street
}

// The center's link is full, and slowing call 1 would let call 2 resume at the depot.
fn city_with_call_waiting(waiting_rate: Int, others: [Terms]) -> Street {
  var street = Street([64, 99, 48, 99], city_names)
  street.dial_all([(center, depot, 4, 32, 8), (depot, center, 2, waiting_rate, waiting_rate)])
  street.dial((shelter, depot, 4, 16, 16))
  street.dial_all(others)
  street
}

// Takes 16 from the center's link in either way, and returns the rates of the earlier calls.
fn Street.squeeze_center(edit self) -> List<Int> {
  count = @audit.calls.size
  if each(true, false) { @set_capacity(center, 48) } else { @dial((clinic, center, 5, 16, 16)) }
  copy @rates()[..count]
}

// ## Steps in which one displacement leads to another

// In these, the last dial suspends the call from b to c. That lets the one from c to d resume,
// which suspends the one from a to d, and so frees room on a after the dial has made its choice
// there.

test "a call isn't slowed or suspended while its equal resumes in its room" {
  var street = Street([9, 4, 4, 4, 99, 5])
  street.dial_all([(a, f, 1, 5, each(2, 5)), (f, e, 2, 5, 5), (c, d, 2, 4, 4), (b, c, 3, 4, 4)])

  // The last dial chooses the call to e, as the one that it can slow or else as the newer. If that
  // call can be slowed, it has to come first to get all of its rate.
  can_slow = each(true, false)
  if can_slow { street.dial((a, e, 1, 4, 1)) }
  street.dial((a, d, 1, 4, 4))
  if not can_slow { street.dial((a, e, 1, 4, 4)) }
  street.hang_up(2)
  expect street.rates() == [0, 0, 4, 4, 4]

  street.dial((a, b, 5, 4, 4))
  expect street.rates() == if can_slow { [0, 4, 0, 4, 0, 4] } else { [0, 4, 0, 0, 4, 4] }
}

test "a call is spared if slowing another is enough by the end of the step" {
  var street = Street([10, 4, 4, 4, 99])
  street.dial_all([(c, d, 2, 4, 4), (b, c, 3, 4, 4), (a, e, each(1..5), 4, 2), (a, d, 1, 2, 2)])
  street.dial_all([(a, e, 1, 4, 4), (a, b, 5, 4, 4)])
  expect street.rates() == [4, 0, 2, 0, 4, 4]
}

// ## What a displaced call is owed

test "a routine call leaves a suspended one its room, and grows once that isn't owed" {
  var street = city_after([(shelter, center, 4, 64, 32), (depot, center, 5, 40, 40)])
  street.dial((depot, center, 1, 24, 1))
  expect street.rates() == [0, 40, 1]

  if each(true, false) {
    street.hang_up(2)
    expect street.rates() == [63, 1]
    street.hang_up(3)
    expect street.rates() == [64]
  } else {
    street.hang_up(1)
    expect street.rates() == [40, 24]
  }
}

test "a slowed call is owed room at its far end too" {
  var street = city_after([(shelter, center, 4, 48, 16), (depot, center, 5, 40, 40)])
  street.dial((clinic, shelter, 1, 40, 8))
  expect street.rates() == [24, 40, 16]
  street.hang_up(2)
  expect street.rates() == [48, 16]
}

test "owed room goes only to a more urgent call, or to reach a minimum" {
  (priority, minimum, rate) = each((4, 8, 16), (5, 8, 40), (1, 30, 30))
  var street = city_after([(shelter, center, 4, 48, 16), (depot, center, 5, 40, 40)])
  street.dial((clinic, shelter, priority, 40, minimum))
  expect street.rates() == [24, 40, rate]
}

test "a new call leaves its suspended equal the room to resume in" {
  var street = city_after([(shelter, center, 2, 48, 48), (depot, center, 5, 40, 40)])
  street.dial((depot, center, 2, 24, 8))
  expect street.rates() == [0, 40, 8]
  street.hang_up(2)
  expect street.rates() == [48, 16]
}

// ## Calls that would be slowed in vain

test "the urgent call keeps all of its rate, though the waiting one would have taken less" {
  var street = city_with_call_waiting(12, List.filled(8, (shelter, center, 1, 4, 4)))
  expect street.squeeze_center() == [32, 0, 16, 4, 4, 4, 4, 0, 0, 0, 0]
}

test "once a call has taken its room back, an equal is slowed, but a more urgent call isn't" {
  (priority, rates) = each((4, [30, 0, 16, 4, 14]), (5, [30, 0, 16, 18, 0]))
  var street =
    city_with_call_waiting(14, [(shelter, center, priority, 18, 2), (shelter, center, 1, 14, 14)])
  expect street.squeeze_center() == rates
}

test "the urgent call is still slowed to spare one that the waiting call couldn't suspend" {
  var street =
    city_with_call_waiting(12, [(clinic, center, each(2, 3), 20, 20), (shelter, center, 1, 12, 12)])
  expect street.squeeze_center() == [28, 0, 16, 20, 0]
}

test "the calls that go in the urgent one's place are chosen as for any dial" {
  var street = Street([64, 99, 64, 99], city_names)
  street.dial_all([(center, depot, 4, 32, 8), (depot, center, 2, 20, 20)])
  street.dial_all([(shelter, depot, 4, 24, 24), (depot, center, 1, 8, 8)])
  street.dial_all(List.filled(3, (shelter, center, 1, 8, 8)))
  expect street.squeeze_center() == [32, 0, 24, 8, 8, 0, 0]
}

test "a lesser call may resume in room that the slowed one couldn't have kept" {
  var street = Street([64, 99, 48, 99], city_names)
  street.dial_all([(center, depot, 4, 32, 8), (depot, shelter, 2, 16, 16)])
  street.dial_all([(shelter, depot, 4, 16, 16), (shelter, center, 1, 32, 32)])
  expect street.squeeze_center() == [16, 16, 16, 32]
}

test "a call that kept its rate in one step is slowed as usual in the next" {
  var street = city_with_call_waiting(16, [(shelter, center, 1, 32, 32)])
  for capacity in [48, 64] { street.set_capacity(center, capacity) }
  street.hang_up(2)
  expect street.board_calls().all(call => not call.is_firm)
  expect street.squeeze_center() == [16, 16, 32]
}
