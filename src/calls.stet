// A call, and the terms that claims about calls are written in.
part proofs/calls

import ./units { Priority, Rate, SiteId }

pub type CallId = Int

// What a caller asked for. Only its priority can change during the call.
pub data Request { from: SiteId, to: SiteId, priority: Priority, preferred: Rate, minimum: Rate }
  where from != to and 1 <= minimum <= preferred

pub fn Request.crosses(self, link: SiteId) -> Bool { @from == link or @to == link }

// The two differ in nothing but their priorities.
pub spec fn Request.has_terms_of(self, other: Request) -> Bool {
  @from == other.from
    and @to == other.to
    and @preferred == other.preferred
    and @minimum == other.minimum
}

// Whether a call may be given this rate. A rate of 0 suspends it.
pub fn Request.accepts(self, rate: Rate) -> Bool { rate == 0 or @minimum <= rate <= @preferred }

pub data Call {
  id: CallId,
  request: Request,
  rate: Rate = 0,           // 0 while it's suspended
  best_rate: Rate = 0,      // the highest that it has had, which is what it's restored to
  previous_rate: Rate = 0,  // what it had when this step began
  is_firm: Bool = false,    // whether it has taken its rate back from lesser calls in this step
}
  where rate <= best_rate
    and request.accepts(rate)
    and request.accepts(best_rate)
    and request.accepts(previous_rate)

pub fn Call.with_priority(self, priority: Priority) -> Call {
  Call { ..self, request: Request { ..@request, priority } }
}

pub fn Call.is_running(self) -> Bool { @rate > 0 }

// Whether this step has put it on the line, as a new call or as one that resumes.
pub fn Call.has_started(self) -> Bool { @previous_rate == 0 and @rate > 0 }

// Whether this step has slowed or suspended it.
pub fn Call.has_lost(self) -> Bool { @rate < @previous_rate }

// Whether this step has slowed it, and left it running.
pub fn Call.is_slowed(self) -> Bool { 0 < @rate < @previous_rate }

// Whether it may be slowed so that a call of this priority needn't be suspended.
pub fn Call.would_spare(self, priority: Priority) -> Bool {
  not @is_firm or @request.priority <= priority
}

// The rate that a call holds on a link, if its priority is `lowest` or above.
pub spec fn share(call: Call, link: Int, lowest: Int) -> Int {
  crosses = call.request.from == link or call.request.to == link
  if crosses and call.request.priority >= lowest { call.rate } else { 0 }
}

// The total rate that calls of priority `lowest` or above hold on a link.
pub spec fn load(calls: [Call], link: Int, lowest: Int) -> Int {
  calls.sum(call => share(call, link, lowest))
}

// What slowed and suspended calls of priority `lowest` or above are owed on a link.
pub spec fn owed(calls: [Call], link: Int, lowest: Int) -> Int {
  calls.sum(call => owed_to(call, link, lowest))
}

pub spec fn owed_to(call: Call, link: Int, lowest: Int) -> Int {
  crosses = call.request.from == link or call.request.to == link
  if crosses and call.request.priority >= lowest { call.best_rate - call.rate } else { 0 }
}

// What calls would hold on a link if each had its best rate.
pub spec fn best_load(calls: [Call], link: Int) -> Int { calls.sum(call => best_share(call, link)) }

pub spec fn best_share(call: Call, link: Int) -> Int {
  share(call, link, 1) + owed_to(call, link, 1)
}

pub spec fn same_best_rates(before: [Call], after: [Call]) -> Bool {
  before.size == after.size and every at, call in before {
    after[at].id == call.id
      and after[at].request == call.request
      and after[at].best_rate == call.best_rate
  }
}

// The total rate that calls held on a link when this step began.
pub spec fn previous_load(calls: [Call], link: Int) -> Int {
  calls.sum(call => previous_share(call, link))
}

pub spec fn previous_share(call: Call, link: Int) -> Int {
  if call.request.from == link or call.request.to == link { call.previous_rate } else { 0 }
}

// A step that began with the calls `before` has the same ones in the same places, and owes each of
// them no less.
pub spec fn began_with(before: [Call], after: [Call]) -> Bool {
  before.size <= after.size and every at, call in before {
    after[at].id == call.id
      and after[at].request == call.request
      and after[at].previous_rate == call.rate
      and after[at].best_rate >= call.best_rate
  }
}

// The two lists have the same calls in the same places and the same step, perhaps at different
// rates. None has grown and then been slowed again.
pub spec fn same_calls(before: [Call], after: [Call]) -> Bool {
  before.size == after.size and every at in 0..before.size {
    before[at].id == after[at].id
      and before[at].request == after[at].request
      and before[at].previous_rate == after[at].previous_rate
      and (after[at].is_firm or not before[at].is_firm)
      and before[at].best_rate <= after[at].best_rate
      and after[at].best_rate <= max(restored_rate(before[at]), after[at].rate)
  }
}

pub spec fn same_firm_calls(before: [Call], after: [Call]) -> Bool {
  before.size == after.size and every at, call in before { after[at].is_firm == call.is_firm }
}

// The most that a call can be given without growing.
pub spec fn restored_rate(call: Call) -> Int {
  max(max(call.best_rate, call.previous_rate), call.request.minimum)
}
