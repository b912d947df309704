// The saved record of who was displaced by whom, and of when they were restored.
import server/rules
import server/saved_state
import server/store
import ./calls { CallId }
import ./notices { Label }
import ./protocol { page_size }

pub data Entry { at: Moment, call: Label, previous_rate: Int, rate: Int, by: Label? }

pub type History {
  entries: store.Table<Int, Entry, store.OnDisk> = store.Table(),

  // Numbering goes on from these after a restart, so that a number in the record has one meaning.
  pub readonly last_entry: Int = 0,
  pub readonly last_call: CallId = 0,
}

pub History is store.Tables

pub const database = saved_state.Database<History>.new()

pub History is saved_state.Stored {
  fn rules(before: History, after: History, edit tx: saved_state.Tx) {
    entries_are_fixed = after.entries.all_old_rows(before.entries, _ => false)
    tx.guard_rule("an entry is never changed or removed", entries_are_fixed)
  }
}

// Saves entries, which are in the order of their numbers. It's safe to repeat after a failure.
pub fn save(batch: [(Int, Entry)]) {
  database.change(rules.no_caller(), (saved, _) => {
    for (number, entry) in batch {
      if number <= saved.last_entry { continue }
      saved.entries.put(number, entry)
      saved.last_entry = number
      saved.last_call = max(saved.last_call, entry.call.id)
      if entry.by is some(urgent) { saved.last_call = max(saved.last_call, urgent.id) }
    }
  })
}

// Returns the lines for a page of the entries that follow number `after`.
pub fn page(after: Int) -> List<Text> {
  rows = store.read_state(
    database.state(),
    saved => saved.entries.all().after(after).limit(page_size).to_list(),
  )
  rows.map(((number, entry)) => {
    effect = notices.effect(entry.previous_rate, entry.rate)
    line = "ENTRY {number} {entry.at} {effect} {entry.call} {entry.previous_rate} {entry.rate}"
    if entry.by is some(urgent) { "{line} BY {urgent}" } else { line }
  })
}
