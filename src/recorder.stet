// Moves entries from the exchange's backlog to the saved history, and reads them back.
import shared_state
import tasks
import ./backlog { backlog_changed }
import ./exchange { Shared }
import ./history
import ./protocol { Refusal }

fn has_unsaved() -> Bool {
  shared_state.read(Shared, state => not state.backlog.is_empty())
}

// Only one task may call this at a time.
pub fn save_backlog() {
  // An entry leaves the backlog only once it has been saved.
  while has_unsaved() {
    batch = shared_state.read(Shared, state => state.backlog.next_batch())
    history.save(batch)
    shared_state.change(Shared, (state, tx) => state.backlog.remove_oldest(edit tx, batch.size))
  }
}

// Saves entries as they arrive, until its task is canceled.
pub fn run() {
  while not tasks.is_canceled() and backlog_changed.wait_until(forever, has_unsaved) {
    tasks.isolated(save_backlog) catch why {
      Log.line("couldn't save the history, and will try again: {why}")
      _ = tasks.sleep(1s)
    }
  }
}

// Shows only what's on disk, but gives the latest entries a moment to get there.
pub fn read_page(after: Int) -> List<Text> {
  latest = shared_state.read(Shared, state => state.backlog.last_entry)
  is_saved = backlog_changed.wait_until(1s, () => {
    shared_state.read(Shared, state => not state.backlog.has_any_through(latest))
  })

  lines = history.page(after) catch why {
    Log.line("couldn't read the history: {why}")
    fail Refusal.try_later
  }

  // An empty page would say that nothing more has happened.
  if lines.is_empty() and not is_saved { fail Refusal.try_later }
  lines
}
