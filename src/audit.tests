// Checks one step against the rules in NOTES.md, from what callers were told alone. It shares no
// code with the board or its claims, so that one slip can't change both.

// A call, as its callers know it.
pub data Known {
  id: Int,
  from: Size,
  to: Size,
  priority: Int,
  preferred: Int,
  minimum: Int,
  rate: Int = 0,
  previous_rate: Int = 0,  // before this step
  best_rate: Int = 0,      // before this step
  by: Int? = none,         // the call that this step's warning named, or `by_link`
}

pub const by_link = 0
const no_rival = 6  // No call has this priority.

pub fn Known.ends(self) -> [Size; 2] { [@from, @to] }

fn Known.is_beside(self, other: Known) -> Bool { @ends().any(link => other.ends().has(link)) }

fn Known.has_started(self) -> Bool { @previous_rate == 0 and @rate > 0 }

pub data Audit {
  capacities: List<Int>,
  calls: List<Known> = [],
  faded: Size? = none,  // the link that this step set to less than its calls held
}

pub fn Audit.set_capacity(edit self, link: Size, capacity: Int) {
  @capacities[link] = capacity
  if @room(link, call => call.previous_rate) < 0 { @faded = link }
}

// What a link would have free if each of its calls held this much.
fn Audit.room(self, link: Size, held: fn(Known) -> Int) -> Int {
  @capacities[link] - @calls.sum(call => if call.ends().has(link) { held(call) } else { 0 })
}

pub fn Audit.free_room(self, call: Known) -> Int {
  min(@room(call.from, other => other.rate), @room(call.to, other => other.rate))
}

pub fn Audit.has_right_to_run(self, call: Known) -> Bool {
  call.ends().all(link => {
    call.minimum
      <= @room(link, other => if other.priority < call.priority { 0 } else { other.rate })
  })
}

// What would be free at both ends of a call if the others of its priority and above had all that
// they're owed, and it had nothing.
pub fn Audit.unowed_room(self, call: Known) -> Int {
  rooms = call.ends().map(link => @room(link, other => {
    if other.id == call.id { return 0 }
    if other.priority < call.priority { other.rate } else { max(other.rate, other.best_rate) }
  }))

  min(rooms[0], rooms[1])
}

pub fn Audit.call(self, id: Int) -> Known {
  @calls.first_where(call => call.id == id) else panic("call {id} isn't in progress")
}

// A fade is held to the same rules as a call that has started on its link, and outranks them all.
fn Audit.culprit(self, id: Int) -> Known {
  if id != by_link { return @call(id) }
  link = @faded else panic("a link is named, but none has faded")
  Known { id, from: link, to: link, priority: 6, preferred: 1, minimum: 1, rate: 1 }
}

// Checks the step that has just ended, and begins the next.
pub fn Audit.finish_step(edit self) {
  for link in 0..@capacities.size { expect @room(link, call => call.rate) >= 0 }
  for call in @calls {
    if call.rate == 0 {
      expect not @has_right_to_run(call)
    } else {
      expect call.minimum <= call.rate <= call.preferred
      expect call.rate >= call.best_rate or @free_room(call) == 0
      if call.rate > max(call.best_rate, call.minimum) {
        expect call.rate <= @unowed_room(call)  // rule 8
      }
    }

    expect (call.by is not none) == (call.rate < call.previous_rate)
    if call.by is some(id) { @check_loss(call, @culprit(id)) }
  }

  @faded = none
  for edit call in @calls {
    call.previous_rate = call.rate
    call.best_rate = max(call.best_rate, call.rate)
    call.by = none
  }
}

fn Audit.check_loss(self, call: Known, urgent: Known) {
  expect urgent.priority > call.priority and urgent.has_started()
  in_common = call.ends().filter(link => urgent.ends().has(link))
  expect not in_common.is_empty()

  if call.rate == 0 {
    expect in_common.any(link => @room_by_slowing(link, call, urgent, 1) < call.minimum)  // rule 4
    expect in_common.any(link => @fair_room(link, call) < call.minimum)                   // rule 2
    expect @starters().any(cause => @had_to_go(call, cause))
    if @faded is some(link) and call.ends().has(link) and not @fits_if_none_resumed(link, call) {
      expect urgent.id == by_link
    }
  } else {
    full = call.ends().filter(link => @fair_room(link, call) == 0)
    expect not full.is_empty() or @calls.any(lesser => @was_spared(lesser, call))  // rule 2
    expect not @is_undercut(call)                                                  // rule 9
    expect in_common.any(link => @shortfall(link, call) >= call.previous_rate - call.rate)

    // If a link holds it back, with no lesser call there left to slow, the named call is on one.
    tight = full.filter(link => not @can_slow_below(link, call.priority))
    expect tight.is_empty() or in_common.any(link => tight.has(link))
  }
}

// The room for a call if all that `urgent` outranks were slowed, every lesser call gave way, and no
// equal had resumed. A call isn't slowed if it may keep its rate from a rival, or outranks one that
// may.
fn Audit.room_by_slowing(self, link: Size, call: Known, urgent: Known, lowest_rival: Int) -> Int {
  kept = @calls.filter(other => other.ends().has(link) and @may_keep_rate(other, lowest_rival))
  @room(link, other => {
    if other.rate == 0 or other.priority < call.priority { return 0 }
    if other.priority == call.priority and other.has_started() { return 0 }
    if other.has_started() { return other.minimum }
    is_slowed = other.priority < urgent.priority
      and not kept.any(each => each == other or each.priority < other.priority)
    if is_slowed { other.minimum } else { min(other.rate, other.previous_rate) }
  })
}

fn Audit.starters(self) -> List<Known> {
  var found = @calls.filter(call => call.has_started())
  if @faded is not none { found.push(@culprit(by_link)) }
  found
}

// Whether slowing wasn't enough for a call, or would have let a rival in that outranks it.
fn Audit.had_to_go(self, call: Known, urgent: Known) -> Bool {
  urgent.priority > call.priority and call.ends().any(link => {
    urgent.ends().has(link)
      and @room_by_slowing(link, call, urgent, call.priority + 1) < call.minimum
  })
}

// Whether slowing a call could have let a lesser one, of this priority or above, resume beside it.
// That may take a chain of other resumptions, which callers never see.
fn Audit.may_keep_rate(self, call: Known, lowest_rival: Int) -> Bool {
  call.previous_rate > call.minimum and @calls.any(waiting => {
    waiting.previous_rate == 0
      and lowest_rival <= waiting.priority < call.priority
      and waiting.is_beside(call)
  })
}

fn Audit.fits_if_none_resumed(self, link: Size, call: Known) -> Bool {
  call.minimum <= @room(link, other => {
    runs_on = other.previous_rate > 0 and other.rate > 0
    if runs_on and other.priority >= call.priority { other.minimum } else { 0 }
  })
}

// The room for a call if the step's only gains had been the minimums of more urgent calls.
fn Audit.fair_room(self, link: Size, call: Known) -> Int {
  @room(link, other => {
    if other.has_started() and other.priority > call.priority { return other.minimum }
    min(other.rate, other.previous_rate)
  })
}

// What the more urgent calls that started would lack, with every lesser call at its minimum.
fn Audit.shortfall(self, link: Size, call: Known) -> Int {
  -@room(link, other => {
    if other.priority < call.priority { return min(other.previous_rate, other.minimum) }
    if other.has_started() and other.priority > call.priority { return other.minimum }
    if other.rate > 0 { other.previous_rate } else { 0 }
  })
}

// Whether a lesser call has resumed beside this slowed one, which could otherwise have more.
fn Audit.is_undercut(self, call: Known) -> Bool {
  has_rival = @calls.any(other => {
    other.has_started() and other.priority < call.priority and other.is_beside(call)
  })

  has_rival and call.ends().all(link => {
    0 < @room(link, other => {
      if other.priority < call.priority {
        return min(min(other.rate, other.previous_rate), other.minimum)
      }

      if other.has_started() { other.minimum } else { min(other.rate, other.previous_rate) }
    })
  })
}

fn Audit.can_slow_below(self, link: Size, priority: Int) -> Bool {
  @calls.any(
    call => call.ends().has(link) and call.priority < priority and call.rate > call.minimum
  )
}

// Whether a lesser call may have been spared at the cost of this slowed call or its neighbor. That
// can leave room idle, in which an equal then has a right to resume (see NOTES.md).
fn Audit.was_spared(self, lesser: Known, call: Known) -> Bool {
  if lesser.priority >= call.priority or lesser.previous_rate == 0 { return false }
  if lesser.rate == 0 and lesser.by is some(id) {
    // It has since lost its place, but not because of the calls that outrank the slowed one.
    return @culprit(id).priority <= call.priority
      or lesser.ends()
        .all(link => @room_by_slowing(link, call, @culprit(id), no_rival) >= lesser.minimum)
  }

  full = lesser.ends().filter(link => @room(link, other => other.rate) == 0)
  lesser.rate == lesser.minimum and @calls.any(slowed => {
    0 < slowed.rate < slowed.previous_rate
      and slowed.priority >= call.priority
      and full.any(link => slowed.ends().has(link))
      and call.ends().any(link => slowed.ends().has(link))
  })
}
