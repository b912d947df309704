// The history's entries that aren't on disk yet. They wait here, so that a call never has to.
import shared_state { Queue, Tx, Visitor }
import tasks
import ./history { Entry }

const max_entries = 100_000
const batch_size = 1_000

pub const backlog_changed = tasks.Notify.new()

pub type Backlog { entries: Queue<(Int, Entry)> = Queue(), pub readonly last_entry: Int }

pub fn Backlog.new(last_entry: Int) -> Backlog { Backlog { last_entry } }

pub fn Backlog.visit_tables(edit self, edit visitor: Visitor) { @entries.visit(edit visitor) }

// If the disk is too far behind, the entry is kept at the cost of an earlier one, which is too new
// to be in a batch. Keeping the newest makes the gap in the numbers show, even if nothing follows
// it.
pub fn Backlog.add(edit self, edit tx: Tx, take entry: Entry) {
  @last_entry += 1
  if @find_one_to_lose(entry) is some(lost) {
    var moving = (@last_entry, entry)
    for at in reverse lost..@entries.size() {
      edit place = @entries.get_to_edit(at) else panic("it's within the queue")
      swap(edit place, edit moving)
    }

    tx.log_after_commit("history entry {moving.0} is lost: too many are unsaved")
  } else {
    @entries.push_back((@last_entry, entry))
  }

  tx.wake_all(backlog_changed)
}

// A restart needs each link's latest change. So from the limit on, there's a place for one entry
// about each link, and one about any call.
fn Backlog.find_one_to_lose(self, entry: Entry) -> Size? {
  for at in reverse max_entries - 1..@entries.size() {
    if @entries.get(at) is some((_, earlier)) and earlier.changed_link() == entry.changed_link() {
      return at
    }
  }

  none
}

pub fn Backlog.is_empty(self) -> Bool { @entries.is_empty() }

pub fn Backlog.has_any_through(self, number: Int) -> Bool {
  @entries.first() is some(oldest) and oldest.0 <= number
}

pub fn Backlog.next_batch(self) -> List<(Int, Entry)> {
  var batch = List<(Int, Entry)>()
  while batch.size < batch_size and @entries.get(batch.size) is some(entry) { batch.push(entry) }
  batch
}

pub fn Backlog.remove_oldest(edit self, edit tx: Tx, count: Size) {
  for _ in 0..count { @entries.pop_front() }
  tx.wake_all(backlog_changed)
}
