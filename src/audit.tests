// Checks one step against the rules in NOTES.md, from what callers were told alone. It shares no
// code with the board or its claims, so that one slip can't change both.

// A call, as its callers know it.
pub data Known {
  id: Int,
  from: Size,
  to: Size,
  priority: Int,
  preferred: Int,
  minimum: Int,
  rate: Int = 0,
  previous_rate: Int = 0,  // before this step
  best_rate: Int = 0,      // before this step
  by: Int? = none,         // the call that this step's warning named
}

pub fn Known.ends(self) -> [Size; 2] { [@from, @to] }

fn Known.has_started(self) -> Bool { @previous_rate == 0 and @rate > 0 }

pub data Audit { capacities: List<Int>, calls: List<Known> = [] }

// What a link would have free if each of its calls held this much.
fn Audit.room(self, link: Size, held: fn(Known) -> Int) -> Int {
  @capacities[link] - @calls.sum(call => if call.ends().has(link) { held(call) } else { 0 })
}

pub fn Audit.free_room(self, call: Known) -> Int {
  min(@room(call.from, other => other.rate), @room(call.to, other => other.rate))
}

pub fn Audit.has_right_to_run(self, call: Known) -> Bool {
  call.ends().all(link => {
    call.minimum
      <= @room(link, other => if other.priority < call.priority { 0 } else { other.rate })
  })
}

pub fn Audit.call(self, id: Int) -> Known {
  @calls.first_where(call => call.id == id) else panic("call {id} isn't in progress")
}

// Checks the step that has just ended, and begins the next.
pub fn Audit.finish_step(edit self) {
  for link in 0..@capacities.size { expect @room(link, call => call.rate) >= 0 }
  for call in @calls {
    if call.rate == 0 {
      expect not @has_right_to_run(call)
    } else {
      expect call.minimum <= call.rate <= call.preferred
      expect call.rate >= call.best_rate or @free_room(call) == 0
    }

    expect (call.by is not none) == (call.rate < call.previous_rate)
    if call.by is some(id) { @check_loss(call, @call(id)) }
  }

  for edit call in @calls {
    call.previous_rate = call.rate
    call.best_rate = max(call.best_rate, call.rate)
    call.by = none
  }
}

fn Audit.check_loss(self, call: Known, urgent: Known) {
  expect urgent.priority > call.priority
  expect urgent.has_started() and call.ends().any(link => urgent.ends().has(link))

  // Rule 4: on a link that they share, it wouldn't fit even if every call that the named one
  // outranks were slowed, every lesser call gave way, and no equal had resumed.
  expect call.rate > 0 or call.ends().any(link => {
    room = @room(link, other => {
      if other.rate == 0 or other.priority < call.priority { return 0 }
      if other.priority == call.priority and other.has_started() { return 0 }
      if other.priority < urgent.priority or other.has_started() { return other.minimum }
      min(other.rate, other.previous_rate)
    })

    urgent.ends().has(link) and room < call.minimum
  })

  // Rule 2: it would have had no more if only the more urgent calls had gained, and they only their
  // minimums.
  needed = if call.rate == 0 { call.minimum } else { 1 }
  expect call.ends().any(
    link => needed > @room(link, other => {
      if other.has_started() {
        if other.priority > call.priority { other.minimum } else { 0 }
      } else if call.rate > 0 and @was_replaced(other, call.priority) {
        other.minimum
      } else {
        min(other.rate, other.previous_rate)
      }
    })
  )
}

// A call may be slowed to spare a lesser one, whose place then goes to a call that resumes. That
// costs the slowed call nothing more (see the open questions in NOTES.md).
fn Audit.was_replaced(self, lesser: Known, highest: Int) -> Bool {
  lesser.rate == 0 and lesser.by is some(id) and @call(id).priority <= highest
}
