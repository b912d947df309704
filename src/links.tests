test "a call takes room at both ends, from its own priority down, until it's removed" {
  var links = Links([100, 60, 30])
  request = Request { from: 0, to: 1, priority: 2, preferred: 50, minimum: 10 }
  links.add(7, request)
  expect links.free_room(request) == 60

  links.set_rate(0, 50)
  links.set_rate(0, 20)
  expect links.calls == [Call { id: 7, request, rate: 20, best_rate: 50 }]
  expect (links.room_on(0), links.room_on(1), links.room_on(2)) == (80, 40, 30)
  expect (links.room_on(1, 2), links.room_on(1, 3)) == (40, 60)

  links.remove(Set.of([7]))
  expect links.find(7) is none
  expect links.free_room(request) == 60
}
