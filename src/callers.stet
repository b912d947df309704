// The callers who are signed in, and the lines that each has yet to be sent.
import shared_state { Queue, Table, Tx, Visitor }
import tasks
import ./units { SiteId }

const max_callers_per_site = 256
const max_outbox_size = 8 << 20  // A caller who falls more bytes behind is disconnected.
const max_speech_backlog = 64 << 10
const output_added = tasks.Notify.new()

pub type CallerId = distinct Int

// If `is_last` is set, the connection ends once the text is sent.
pub data Output { text: Text, is_last: Bool }

type Caller { site: SiteId, outbox: Queue<Text> = Queue(), outbox_size: Int = 0 }

fn Caller.visit_tables(edit self, edit visitor: Visitor) { @outbox.visit(edit visitor) }

fn Caller.is_too_far_behind(self) -> Bool { @outbox_size > max_outbox_size }

pub type Callers {
  by_id: Table<CallerId, Caller> = Table(),
  by_site: Table<SiteId, List<CallerId>> = Table(),
  joined: Int = 0,
}

pub fn Callers.new() -> Callers { Callers {} }

pub fn Callers.visit_tables(edit self, edit visitor: Visitor) {
  @by_id.visit_with_rows(edit visitor, Caller.visit_tables)
  @by_site.visit(edit visitor)
}

// Returns none if the site has too many callers already.
pub fn Callers.join(edit self, site: SiteId) -> CallerId? {
  edit present = @by_site.get_or_insert(site, [])
  if present.size >= max_callers_per_site { return none }
  @joined += 1
  id = CallerId(@joined)
  present.push(id)
  @by_id.put(id, Caller { site })
  id
}

pub fn Callers.leave(edit self, id: CallerId) {
  site = @by_id.get(id)?.site else return
  @by_site.at_to_edit(site).retain(other => other != id)
  @by_id.remove(id)
}

pub fn Callers.site_of(self, id: CallerId) -> SiteId { @by_id.at(id).site }

pub fn Callers.at_site(self, site: SiteId) -> List<CallerId> { @by_site.get(site) else [] }

// ## Outboxes

pub fn Callers.tell(edit self, edit tx: Tx, id: CallerId, line: Str) {
  edit caller = @by_id.at_to_edit(id)
  if caller.is_too_far_behind() { return }
  caller.outbox_size += line.size + 1
  caller.outbox.push_back(if caller.is_too_far_behind() { "BYE too_slow" } else { line })
  tx.wake_all(output_added_for(id))
}

// Speech stops well short of the outbox's limit. Otherwise talk on a lesser call could disconnect
// the hearer, and so end their urgent ones.
pub fn Callers.can_hear_more(self, id: CallerId) -> Bool {
  @by_id.at(id).outbox_size < max_speech_backlog
}

pub fn output_added_for(id: CallerId) -> tasks.Notify { output_added.derive(Int(id)) }

pub fn Callers.has_output(self, id: CallerId) -> Bool { not @by_id.at(id).outbox.is_empty() }

pub fn Callers.take_output(edit self, id: CallerId) -> Output {
  edit caller = @by_id.at_to_edit(id)
  var text = ""
  while caller.outbox.pop_front() is some(line) { text.add("{line}\n") }
  is_last = caller.is_too_far_behind()
  caller.outbox_size = 0
  Output { text, is_last }
}
