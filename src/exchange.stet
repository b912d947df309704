// The state that all connections share, and what each command does to it. Nothing here waits. A
// command runs on a draft, so one that's refused changes nothing.
import net
import shared_state { SharedState, Table, Tx, Visitor }
import ./backlog { Backlog }
import ./board { Board }
import ./callers { CallerId, Callers }
import ./calls { Call, CallId, Request }
import ./changes { Change }
import ./history { CapacityChange, Entry, History, RateChange }
import ./meter { Meter }
import ./notice_counts { NoticeCounts }
import ./notices { Culprit, Ending, Label }
import ./protocol { Command, Dial, Refusal, listing, page_size }
import ./quotas { Quotas }
import ./restoring
import ./sites { Site }
import ./units { Priority, Rate, SiteId }

const ring_time = 60s

pub shared port Shared = SharedState<Exchange>

// The people on a call. Until it's answered, it rings for every caller at the site `to`.
type Conversation {
  dialer: CallerId,
  to: SiteId,
  rates_altered_by_dial: Size,
  rings_until: MonotonicTime,
  answerer: CallerId? = none,
  dialer_meter: Meter,
  answerer_meter: Meter,
}

pub type Exchange {
  sites: Frozen<List<Site>>,
  board: Frozen<Board>,  // frozen, so that only the commands that change it copy it
  pub callers: Callers = Callers(),
  conversations: Table<CallId, Conversation> = Table(),  // one for each call on the board
  quotas: Quotas = Quotas(),
  notice_counts: NoticeCounts = NoticeCounts(),
  pub backlog: Backlog,
  last_call: CallId,
}

fn Exchange.visit_tables(edit self, edit visitor: Visitor) {
  @callers.visit_tables(edit visitor)
  @conversations.visit(edit visitor)
  @quotas.visit_tables(edit visitor)
  @notice_counts.visit_tables(edit visitor)
  @backlog.visit_tables(edit visitor)
}

fn Exchange.new(sites: [Site], capacities: [Rate], last_entry: Int, last_call: CallId) -> Exchange {
  Exchange {
    sites: Frozen.of(copy sites),
    board: Frozen.of(Board(capacities)),
    backlog: Backlog(last_entry),
    last_call,
  }
}

pub fn new(sites: [Site], saved: History) -> SharedState<Exchange> {
  capacities = sites.map(site => saved.starting_capacity(site))
  state = Exchange(sites, capacities, saved.last_entry, saved.last_call)
  shared_state.new(state, Exchange.visit_tables)
}

fn Exchange.find_site(self, name: Str) -> SiteId? { @sites.find_where(site => site.name == name) }

fn Exchange.capacity(self, link: SiteId) -> Rate { @board.links.capacities[link] }

fn Exchange.position(self, id: CallId) -> Size {
  @board.links.find(id) else panic("every conversation has a call")
}

fn Exchange.call(self, id: CallId) -> Call { @board.links.calls[@position(id)] }

// ## Callers

// Returns none if the site has too many callers already.
pub fn Exchange.join(edit self, edit tx: Tx, site_name: Str, socket: net.ConnKey?) -> CallerId? {
  site = @find_site(site_name) else panic("every token is a site's")
  caller = try @callers.join(site, socket)
  @callers.tell(edit tx, caller, "OK {site_name}")
  for call in @board.links.calls {
    if call.request.to == site and @conversations.at(call.id).answerer is none {
      @callers.tell(edit tx, caller, notices.ring(@sites, call))
    }
  }

  caller
}

// Ends a caller's calls and forgets them. It's safe to repeat, since there's then nothing to end.
pub fn Exchange.leave(edit self, edit tx: Tx, caller: CallerId, now: MonotonicTime) {
  theirs = @conversations.keys_where((_, each) => each.dialer == caller or each.answerer == caller)
  @callers.leave(caller)  // This comes first, so that no notice is counted as sent to them.
  @end_calls(edit tx, theirs, :disconnected, now)
}

pub fn Exchange.is_link_down(self, caller: CallerId) -> Bool {
  @capacity(@callers.site_of(caller)) == 0
}

// The reply goes in the caller's outbox, so that it's in order with their notices.
pub fn Exchange.run(
  edit self,
  edit tx: Tx,
  caller: CallerId,
  command: Command,
  now: MonotonicTime,
) {
  var reply = "OK"
  match command {
    :dial(dial) => {
      call = @dial(edit tx, caller, dial, now)
      reply = "OK {call.id} {call.rate}"
    }
    :answer(id) => @answer(edit tx, caller, id)
    :say(id, words) => @say(edit tx, caller, id, words, now)
    :hang_up(id) => @hang_up(edit tx, caller, id, now)
    :set_priority(id, priority) => @set_priority(edit tx, caller, id, priority, now)
    :set_capacity(site, rate) => @set_capacity(edit tx, caller, site, rate, now)
    :ping => {}
    :list_links => reply = listing(@link_lines())
    :list_calls(after) => reply = listing(@call_lines(after))
  }

  @callers.tell(edit tx, caller, reply)
}

// ## Calls

fn Exchange.dial(edit self, edit tx: Tx, caller: CallerId, dial: Dial, now: MonotonicTime) -> Call {
  from = @callers.site_of(caller)
  to = @find_site(dial.to) else fail Refusal.no_such_site
  if to == from { fail Refusal.same_site }
  if dial.priority > @sites[from].max_priority { fail Refusal.not_allowed }
  if @capacity(from) == 0 or @capacity(to) == 0 { fail Refusal.link_down }

  // Nobody is disturbed for a call that there's no one to answer.
  if @callers.at_site(to).is_empty() { fail Refusal.unattended }

  id = @last_call + 1
  request = Request {
    from,
    to,
    priority: dial.priority,
    preferred: dial.preferred,
    minimum: dial.minimum,
  }

  if @notice_counts.holds_back(@board.links, request, now) { fail Refusal.too_fast }
  @quotas.check_dial(request, @board.links.calls, now)
  changed = @board.edit_value(next => next.dial(id, request)) catch _ { fail Refusal.busy }
  @quotas.count_dial(request, changed.size, now)
  @last_call = id
  @conversations.put(id, Conversation {
    dialer: caller,
    to,
    rates_altered_by_dial: changed.size,
    rings_until: now + ring_time,
    dialer_meter: Meter(now),
    answerer_meter: Meter(now),
  })

  @announce(edit tx, changed, request, now)

  call = @call(id)
  @notify(edit tx, @callers.at_site(to), notices.ring(@sites, call), request, now)
  call
}

fn Exchange.answer(edit self, edit tx: Tx, caller: CallerId, id: CallId) {
  site = @callers.site_of(caller)
  edit conversation = @conversations.get_to_edit(id) else fail Refusal.no_such_call
  if conversation.to != site or conversation.answerer is not none { fail Refusal.no_such_call }
  conversation.answerer = caller

  @callers.tell(edit tx, conversation.dialer, notices.answered(id))
  for other in @callers.at_site(site) {
    if other != caller { @callers.tell(edit tx, other, notices.ended(id, :taken)) }
  }
}

fn Exchange.check_party(self, caller: CallerId, id: CallId) {
  if not (@conversations.has(id) and @parties(id).has(caller)) { fail Refusal.no_such_call }
}

// Returns none unless the call has been answered, and the speaker is at one end of it.
pub fn Exchange.hearer_of(self, speaker: CallerId, id: CallId) -> CallerId? {
  conversation = try @conversations.get(id)
  if conversation.dialer == speaker { return conversation.answerer }
  if conversation.answerer == speaker { conversation.dialer } else { none }
}

fn Exchange.say(
  edit self,
  edit tx: Tx,
  caller: CallerId,
  id: CallId,
  words: Str,
  now: MonotonicTime,
) {
  @check_party(caller, id)
  call = @call(id)
  hearer = @hearer_of(caller, id) else fail Refusal.unanswered
  if not call.is_running() { fail Refusal.suspended }

  line = notices.hear(id, words)
  edit conversation = @conversations.at_to_edit(id)
  edit speaker = if conversation.answerer == caller {
    conversation.answerer_meter
  } else {
    conversation.dialer_meter
  }

  if not speaker.admit(line, call.rate, now) { fail Refusal.too_fast }
  if not @callers.pass_speech(edit tx, hearer, call.request.priority, line) {
    fail Refusal.too_fast
  }
}

fn Exchange.set_priority(
  edit self,
  edit tx: Tx,
  caller: CallerId,
  id: CallId,
  priority: Priority,
  now: MonotonicTime,
) {
  spec before = old @board.links.calls

  // **Own call.** A priority changes only for the caller who dialed that call, and to no more than
  // their site may dial at. No call is ended.
  claim @board.links.calls.size == before.size
  claim every place, each in before {
    after = @board.links.calls[place]
    after.id == each.id
      and if after.request.priority != each.request.priority {
        each.id == id
          and (old @conversations).get(id)?.dialer == caller
          and after.request.priority <= @sites[each.request.from].max_priority
      }
  }

  claim if succeeds {
    any each in @board.links.calls { each.id == id and each.request.priority == priority }
  }

  claim if fails { identical(self, old self) }

  @check_may_set_priority(caller, id, priority)
  at = @position(id)
  if priority == @board.links.calls[at].request.priority { return }
  call = @board.links.calls[at].with_priority(priority)
  @check_priority_limits(at, call.request, now)

  changed = @board.edit_value(next => next.set_priority(at, priority))
  @quotas.count_priority_change(call.request, changed.size, now)
  @notify(edit tx, @parties(id), notices.priority(call), call.request, now)
  @announce(edit tx, changed, call.request, now)
}

fn Exchange.check_may_set_priority(self, caller: CallerId, id: CallId, priority: Priority) {
  @check_party(caller, id)
  if caller != @conversations.at(id).dialer { fail Refusal.not_allowed }
  if priority > @sites[@call(id).request.from].max_priority { fail Refusal.not_allowed }
}

// Refuses to give call `at` this request's priority, if its site is at one of its limits there.
fn Exchange.check_priority_limits(self, at: Size, request: Request, now: MonotonicTime) {
  quotas.check_call_count(request, @board.links.calls)

  // This copy shows whether the step would alter any rate. It also keeps a call that's lowered from
  // being held back for its own sake.
  var proposed = copy @board.links
  proposed.set_priority(at, request.priority)
  if @notice_counts.holds_back(proposed, request, now) { fail Refusal.too_fast }

  would_alter_rates = restoring.can_any_resume(proposed)
  @quotas.check_priority_change(request, would_alter_rates, now)
}

fn Exchange.hang_up(edit self, edit tx: Tx, caller: CallerId, id: CallId, now: MonotonicTime) {
  @check_party(caller, id)
  @end_calls(edit tx, [id], :hung_up, now)
}

// A call holds its rate while it rings, so one that nobody answers has to end.
pub fn Exchange.end_unanswered(edit self, edit tx: Tx, now: MonotonicTime) {
  late = @conversations.keys_where((_, each) => each.answerer is none and each.rings_until <= now)
  @end_calls(edit tx, late, :no_answer, now)
}

// A shutdown closes the connections one at a time. If their calls ended that way too, others would
// be recorded as resuming in the room.
pub fn Exchange.end_all(edit self, edit tx: Tx, now: MonotonicTime) {
  @end_calls(edit tx, @conversations.keys(), :disconnected, now)
}

fn Exchange.end_calls(edit self, edit tx: Tx, ids: [CallId], ending: Ending, now: MonotonicTime) {
  if ids.is_empty() { return }
  id_set = Set.of(ids)
  ended = @board.links.calls.filter(call => id_set.has(call.id))

  // Most of what an ending changes is what its dial displaced.
  cause = ended.max_by(call => @conversations.at(call.id).rates_altered_by_dial)
    else panic("every conversation has a call")

  for call in ended {
    @notify(edit tx, @parties(call.id), notices.ended(call.id, ending), call.request, now)
    @conversations.remove(call.id)
  }

  changed = @board.edit_value(next => next.end(id_set))
  @announce(edit tx, changed, cause.request, now)
}

// ## Links

fn Exchange.set_capacity(
  edit self,
  edit tx: Tx,
  caller: CallerId,
  site_name: Str,
  rate: Int,
  now: MonotonicTime,
) {
  own_site = @sites[@callers.site_of(caller)]
  if not own_site.operator { fail Refusal.not_allowed }
  link = @find_site(site_name) else fail Refusal.no_such_site
  if not (0 <= rate <= @sites[link].capacity) { fail Refusal.bad_rate }
  if rate == @capacity(link) { return }

  @notify(edit tx, @callers.at_site(link), notices.capacity(site_name, rate), none, now)
  @backlog.add(edit tx, Entry {
    at: Clock.now(),
    event: :capacity(CapacityChange {
      site: site_name,
      previous_capacity: @capacity(link),
      capacity: rate,
      listed_capacity: @sites[link].capacity,
      operator: own_site.name,
    }),
  })

  @notice_counts.drain(@board.links, link, now)
  changed = @board.edit_value(next => next.set_capacity(link, rate))
  @announce(edit tx, changed, none, now)
}

// ## Notices

fn Exchange.parties(self, id: CallId) -> List<CallerId> {
  conversation = @conversations.at(id)
  if conversation.answerer is some(answerer) { return [conversation.dialer, answerer] }
  @callers.at_site(conversation.to) + [conversation.dialer]
}

// Sends a notice. If a call, `cause`, has set it off by being dialed, changed or ended, it's
// counted once for each link that it crosses.
fn Exchange.notify(
  edit self,
  edit tx: Tx,
  hearers: [CallerId],
  line: Str,
  cause: Request?,
  now: MonotonicTime,
) {
  var crossed = List<SiteId>()
  for hearer in hearers {
    if not @callers.has(hearer) { continue }
    @callers.tell(edit tx, hearer, line)
    crossed.push_unique(@callers.site_of(hearer))
  }

  request = cause else return
  for link in crossed {
    @notice_counts.add(@board.links, request, link, line.size + 1, now)
  }
}

// Tells both ends of each call that changed, and records it.
fn Exchange.announce(
  edit self,
  edit tx: Tx,
  changed: [Change],
  cause: Request?,
  now: MonotonicTime,
) {
  for change in changed {
    @notify(edit tx, @parties(change.call.id), notices.changed(@sites, change), cause, now)
    @backlog.add(edit tx, Entry {
      at: Clock.now(),
      event: :rate(RateChange {
        call: Label(@sites, change.call),
        previous_rate: change.previous_rate,
        rate: change.call.rate,
        by: change.by.map(by => Culprit(@sites, by)),
      }),
    })
  }
}

// ## Listings

fn Exchange.link_lines(self) -> List<Text> {
  List.filled_by(@sites.size, link => {
    "LINK {@sites[link].name} {@board.links.used_on(link)} {@capacity(link)}"
  })
}

fn Exchange.call_lines(self, after: CallId) -> List<Text> {
  later = @board.links.calls.filter(call => call.id > after)
  later.first_items(page_size).map(call => {
    "CALL {Label(@sites, call)} {call.rate} {call.request.preferred} {call.request.minimum}"
  })
}
