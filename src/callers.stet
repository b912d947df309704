// The callers who are signed in, with their sockets and the lines that each has yet to be sent.
import net
import shared_state { Queue, Table, Tx, Visitor }
import tasks
import ./units { Priority, SiteId, top_priority }

const max_callers_per_site = 256
const max_notice_backlog = 8 << 20  // A caller who falls more bytes behind is disconnected.
const max_speech_backlog = 64 << 10
const output_added = tasks.Notify.new()

pub type CallerId = distinct Int

// If `is_last` is set, the connection ends once the text is sent.
pub data Output { text: Text, is_last: Bool }

// A HEAR line. `end` is how many bytes the caller has been sent once it's complete.
data Speech { priority: Priority, size: Int, end: Int }

type Caller {
  site: SiteId,
  socket: net.ConnKey?,  // none only in tests that have no network
  outbox: Queue<Text> = Queue(),
  notice_size: Int = 0,  // the outbox's bytes, apart from speech
  total_size: Int = 0,   // all the bytes that have ever been put in the outbox

  // The speech that isn't known to have reached the caller's machine, oldest first. Its bytes at
  // priority p are in `speech_sizes[p - 1]`.
  unheard: Queue<Speech> = Queue(),
  speech_sizes: [Int; top_priority] = [0; top_priority],
}

fn Caller.visit_tables(edit self, edit visitor: Visitor) {
  @outbox.visit(edit visitor)
  @unheard.visit(edit visitor)
}

fn Caller.add_line(edit self, line: Str) {
  @total_size += line.size + 1
  @outbox.push_back(line)
}

fn Caller.is_too_far_behind(self) -> Bool { @notice_size > max_notice_backlog }

pub type Callers {
  by_id: Table<CallerId, Caller> = Table(),
  by_site: Table<SiteId, List<CallerId>> = Table(),
  joined: Int = 0,
}

pub fn Callers.new() -> Callers { Callers {} }

pub fn Callers.visit_tables(edit self, edit visitor: Visitor) {
  @by_id.visit_with_rows(edit visitor, Caller.visit_tables)
  @by_site.visit(edit visitor)
}

// Returns none if the site has too many callers already.
pub fn Callers.join(edit self, site: SiteId, socket: net.ConnKey?) -> CallerId? {
  edit present = @by_site.get_or_insert(site, [])
  if present.size >= max_callers_per_site { return none }
  @joined += 1
  id = CallerId(@joined)
  present.push(id)
  @by_id.put(id, Caller { site, socket })
  id
}

// Does nothing if they have already left. An id is never used again.
pub fn Callers.leave(edit self, id: CallerId) {
  site = @by_id.get(id)?.site else return
  @by_site.at_to_edit(site).retain(other => other != id)
  @by_id.remove(id)
}

pub fn Callers.ids(self) -> List<CallerId> { @by_id.keys() }

pub fn Callers.has(self, id: CallerId) -> Bool { @by_id.has(id) }

pub fn Callers.site_of(self, id: CallerId) -> SiteId { @by_id.at(id).site }

// Returns none if they have left.
pub fn Callers.socket_of(self, id: CallerId) -> net.ConnKey? { @by_id.get(id)?.socket }

pub fn Callers.at_site(self, site: SiteId) -> List<CallerId> { @by_site.get(site) else [] }

// ## Outboxes

pub fn Callers.tell(edit self, edit tx: Tx, id: CallerId, line: Str) {
  edit caller = @by_id.at_to_edit(id)
  if caller.is_too_far_behind() { return }
  caller.notice_size += line.size + 1
  caller.add_line(if caller.is_too_far_behind() { "BYE too_slow" } else { line })
  tx.wake_all(output_added_for(id))
}

// Returns false if the hearer is too far behind. Speech is counted apart from notices, and by
// priority, so that talk on a lesser call neither disconnects the hearer nor silences an urgent
// one.
pub fn Callers.pass_speech(
  edit self,
  edit tx: Tx,
  id: CallerId,
  priority: Priority,
  line: Str,
) -> Bool {
  edit hearer = @by_id.at_to_edit(id)
  ahead = hearer.speech_sizes[priority - 1..].sum()
  if ahead >= max_speech_backlog or hearer.is_too_far_behind() { return false }
  hearer.speech_sizes[priority - 1] += line.size + 1
  hearer.add_line(line)
  hearer.unheard.push_back(Speech { priority, size: line.size + 1, end: hearer.total_size })
  tx.wake_all(output_added_for(id))
  true
}

// Whether speech of any priority would be refused, going by what's known to have been received.
pub fn Callers.may_be_behind(self, id: CallerId) -> Bool {
  @by_id.at(id).speech_sizes.sum() >= max_speech_backlog
}

// Notes that the first `count` bytes of a caller's output have reached their machine.
pub fn Callers.note_received(edit self, id: CallerId, count: Int) {
  edit hearer = @by_id.at_to_edit(id)
  while hearer.unheard.first() is some(speech) and speech.end <= count {
    hearer.speech_sizes[speech.priority - 1] -= speech.size
    hearer.unheard.pop_front()
  }
}

pub fn output_added_for(id: CallerId) -> tasks.Notify { output_added.derive(Int(id)) }

pub fn Callers.has_output(self, id: CallerId) -> Bool { not @by_id.at(id).outbox.is_empty() }

pub fn Callers.take_output(edit self, id: CallerId) -> Output {
  edit caller = @by_id.at_to_edit(id)
  var text = ""
  while caller.outbox.pop_front() is some(line) { text.add("{line}\n") }
  is_last = caller.is_too_far_behind()
  caller.notice_size = 0
  Output { text, is_last }
}

// Returns the outbox as far as its last line of speech, for a caller whose connection is ending.
// Words that got OK have to arrive, in their turn. Later notices are dropped, since the caller can
// no longer act on them, and megabytes of them could hold up the goodbye.
pub fn Callers.take_last_words(edit self, id: CallerId) -> Text {
  caller = @by_id.at(id)
  last = caller.unheard.get(caller.unheard.size() - 1) else return ""
  later_size = caller.total_size - last.end
  var text = @take_output(id).text
  text.truncate(max(text.size - later_size, 0))
  text
}
