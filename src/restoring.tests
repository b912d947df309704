import sim
import ./audit { Audit, Known }
import ./calls { Request }
import ./fixtures { rates, request, waiting }

fn restore(edit links: Links) {
  links.begin_step()
  _ = settle(edit links)
}

test "a suspended call resumes before a slowed one speeds up" {
  var links = waiting([64, 64], [request(0, 1, 2, 64, 8), request(0, 1, 1, 32, 16)])
  links.set_rate(0, 64)
  links.set_rate(0, 8)
  restore(edit links)
  expect rates(links) == [48, 16]
}

test "the higher priority resumes first, and then the older call" {
  var links = waiting(
    [64, 64],
    [request(0, 1, 1, 32, 32), request(0, 1, 1, 32, 32), request(0, 1, 2, 32, 32)],
  )
  restore(edit links)
  expect rates(links) == [32, 0, 32]
}

test "a suspended call takes its room from a lesser call, but not from an equal" {
  priority: Priority = each(1, 2)
  var links = waiting([64, 64], [request(0, 1, 2, 32, 32), request(0, 1, priority, 64, 8)])
  links.set_rate(1, 64)
  restore(edit links)
  expect rates(links) == if priority == 1 { [32, 32] } else { [0, 64] }
}

// ## Several calls that resume in one step

// Returns links on which the calls have these rates, as if other calls had just ended.
fn links_with(capacities: [Rate], all: [(Request, Rate)]) -> Links {
  var links = waiting(capacities, all.map(((terms, _)) => terms))
  for at, (_, rate) in all { links.set_rate(at, rate) }
  links
}

// Settles the links, checks the step against the rules, and describes each call.
fn audited(take links: Links) -> List<Text> {
  links.begin_step()
  blames = settle(edit links)
  var seen = Audit { capacities: links.capacities.map(capacity => Int(capacity)) }
  for at, call in links.calls {
    Request { from, to, priority, preferred, minimum } = call.request
    seen.calls.push(Known {
      id: call.id,
      from,
      to,
      priority,
      preferred,
      minimum,
      rate: call.rate,
      previous_rate: call.previous_rate,
      best_rate: call.previous_rate,
      by: if blames[at] is :displaced_by(urgent) { links.calls[urgent].id } else { none },
    })
  }

  outcomes: List<Text> =
    seen.calls.map(call => if call.by is some(id) { "{call.rate} by {id}" } else { "{call.rate}" })
  seen.finish_step()
  outcomes
}

test "a slowed call gets its rate back from lesser ones before another resumes in it" {
  links = links_with(
    [6, 3, 9, 7],
    [
      (request(3, 0, 4, 1, 1), 0),
      (request(0, 3, 3, 3, 2), 3),
      (request(0, 1, 2, 2, 2), 2),
      (request(0, 3, 3, 1, 1), 1),
      (request(0, 2, 4, 1, 1), 0),
      (request(3, 2, 1, 3, 2), 3),
      (request(3, 0, 2, 1, 1), 0),
    ],
  )
  expect audited(links) == ["1", "3", "0 by 5", "1", "1", "2 by 1", "0"]
}

test "a call isn't blamed for a link that lesser calls went on to fill" {
  links = links_with(
    [9, 4, 8, 4],
    [
      (request(3, 2, 1, 2, 2), 0),
      (request(2, 1, 1, 3, 2), 3),
      (request(0, 2, 2, 2, 2), 0),
      (request(2, 1, 3, 2, 2), 0),
    ],
  )
  expect audited(links) == ["2", "2 by 4", "2", "2"]
}

test "a call isn't blamed if slowing a lesser call would have done for it" {
  links = links_with(
    [8, 6, 6],
    [
      (request(2, 0, 2, 2, 1), 2),
      (request(1, 0, 3, 3, 2), 3),
      (request(0, 1, 3, 3, 2), 3),
      (request(2, 1, 5, 2, 2), 0),
      (request(2, 0, 4, 2, 2), 0),
    ],
  )
  expect audited(links) == ["2", "2 by 4", "2 by 4", "2", "2"]
}

test "of two calls that both take from a third, the less urgent is named, and then the newer" {
  priority: Priority = each(2, 3, 4)
  minimum: Rate = each(2, 8)
  links = links_with(
    [8, 8],
    [
      (request(0, 1, 1, 8, minimum), 8),
      (request(0, 1, 3, 2, 2), 0),
      (request(0, 1, priority, 2, 2), 0),
    ],
  )
  expect audited(links)[0]
    == "{if minimum == 2 { 4 } else { 0 }} by {if priority == 4 { 2 } else { 3 }}"
}

// Link 0 is full, with `others` and one more call. An urgent call takes `needed` of it, and then a
// call that resumes elsewhere suspends that one more, which frees 4. Returns the others' rates.
fn rates_after_chain(others: [Request], needed: Rate) -> List<Rate> {
  chain: List<(Request, Rate)> = [
    (request(0, 2, 2, 4, 4), 4),
    (request(0, 1, 5, needed, needed), 0),
    (request(2, 1, 3, 4, 4), 0),
  ]
  var links = links_with(
    [others.sum(other => other.preferred) + 4, 99, 4],
    others.map(other => (other, other.preferred)) + chain,
  )
  _ = audited(links)
  restore(edit links)
  copy rates(links)[..others.size]
}

test "to spare a call, the lowest priority is slowed first, and then the fastest and the newest" {
  spared = request(0, 1, 1, 9, 9)
  expect rates_after_chain([request(0, 1, 1, 3, 1), request(0, 1, 2, 4, 1), spared], 6) == [1, 4, 9]
  expect rates_after_chain([request(0, 1, 1, 4, 1), request(0, 1, 1, 3, 1), spared], 6) == [2, 3, 9]
  expect rates_after_chain([request(0, 1, 1, 3, 1), request(0, 1, 1, 3, 1), spared], 6) == [3, 1, 9]
}

test "to spare a call, one that's slowed already is slowed again before its faster equal" {
  links = links_with(
    [23, 24, 16],
    [
      (request(0, 1, 3, 5, 1), 5),
      (request(0, 2, 3, 4, 3), 4),
      (request(2, 0, 4, 8, 6), 0),
      (request(0, 2, 3, 5, 2), 5),
      (request(1, 0, 4, 5, 5), 5),
      (request(2, 1, 4, 3, 3), 0),
      (request(0, 1, 2, 3, 3), 3),
      (request(1, 2, 3, 9, 6), 7),
    ],
  )
  expect audited(links) == ["4 by 3", "3 by 3", "6", "2 by 3", "5", "3", "3", "0 by 6"]
}

test "nobody is slowed to spare a call whose place a more urgent one is about to take" {
  links = links_with(
    [12, 10, 24],
    [
      (request(0, 2, 4, 9, 5), 9),
      (request(1, 0, 1, 4, 3), 3),
      (request(0, 2, 4, 4, 3), 0),
      (request(1, 2, 3, 8, 6), 7),
      (request(2, 1, 3, 8, 4), 0),
      (request(1, 2, 3, 7, 3), 0),
      (request(0, 1, 5, 3, 2), 0),
      (request(1, 2, 4, 5, 3), 0),
    ],
  )
  expect audited(links) == ["9", "0 by 5", "0", "0 by 8", "4", "0", "2", "3"]
}

test "of two calls that could be spared, the one that costs the others less is" {
  others = [request(0, 1, 1, 9, 9), request(0, 1, 1, 8, 8), request(0, 1, 1, 6, 1)]
  expect rates_after_chain(others, 15) == [0, 8, 4]
}

test "giving room back to a slowed call doesn't slow its equal" {
  expect rates_after_chain([request(0, 1, 1, 12, 1), request(0, 1, 1, 3, 1)], 6) == [10, 3]
}

// Call 1 is slowed to spare call 2, whose place call 4 then takes.
test "a call that's slowed to spare a lesser one stays slowed if an equal takes that one's place" {
  links = links_with(
    [10, 99],
    [
      (request(0, 1, 2, 6, 2), 6),
      (request(0, 1, 1, 4, 4), 4),
      (request(0, 1, 5, 4, 4), 0),
      (request(0, 1, 2, 4, 4), 0),
    ],
  )
  expect audited(links) == ["2 by 3", "0 by 4", "4", "4"]
}

test "such a call still names the one that slowed it, and not one at its other end" {
  links = links_with(
    [10, 6, 5],
    [
      (request(2, 1, 3, 3, 2), 3),
      (request(0, 1, 1, 3, 2), 3),
      (request(0, 2, 1, 2, 2), 2),
      (request(1, 0, 4, 2, 2), 0),
      (request(1, 2, 5, 1, 1), 0),
      (request(0, 2, 3, 2, 2), 0),
    ],
  )
  expect audited(links) == ["2 by 5", "0 by 4", "0 by 6", "2", "1", "2"]
}

// Traffic seldom leaves many calls able to resume at once, so this begins with any rates that fit.
fn any_links(site_count: Int, scale: Int, spread: Int) -> Links {
  var links = Links(List<Rate>.filled_by(site_count, _ => scale + Sim.below(4 * scale)))
  for at in 0..4 + Sim.below(24) {
    from = Sim.below(site_count)
    to = (from + 1 + Sim.below(site_count - 1)) % site_count
    minimum = 1 + Sim.below(scale)
    terms = request(from, to, 1 + Sim.below(5), minimum + Sim.below(spread), minimum)
    links.add(at + 1, terms)
    rate = min(terms.preferred, links.free_room(terms))
    if rate >= minimum and Sim.below(5) > 0 { links.set_rate(at, rate) }
  }

  links
}

type Few = Int where 3 <= it <= 7

test "however many calls can resume at once, the step keeps the rules" (
  site_count: Few,
  scale: Few,
) {
  for spread in [scale, 4 * scale] {
    for _ in 0..40 { _ = audited(any_links(site_count, scale, spread)) }
  }
}
