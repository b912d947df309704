// The saved record of who was displaced by whom, of when they were restored, and of each change to
// a link's capacity.
import server/rules
import server/saved_state
import server/store
import ./calls { CallId }
import ./notices { Culprit, Label }
import ./protocol { page_size }
import ./sites { Site }
import ./units { Rate }

pub data Entry { at: Moment, event: Event }

pub type Event = rate(RateChange) | capacity(CapacityChange)

pub data RateChange { call: Label, previous_rate: Int, rate: Int, by: Culprit? }

pub data CapacityChange {
  site: Text,
  previous_capacity: Rate,
  capacity: Rate,
  listed_capacity: Rate,  // as the sites file had it then
  operator: Text,
}

// The site whose capacity was set, or none if the entry is about a call.
pub fn Entry.changed_link(self) -> Str? {
  if @event is :capacity(change) { change.site } else { none }
}

pub Entry is store.Row {
  version = 2

  fn upgrade(take old: EntryV1) -> Entry {
    Entry {
      at: old.at,
      event: :rate(RateChange {
        call: old.call,
        previous_rate: old.previous_rate,
        rate: old.rate,
        by: old.by.map(urgent => Culprit.call(urgent)),
      }),
    }
  }
}

// An entry as it was saved before capacities could change.
data EntryV1 { at: Moment, call: Label, previous_rate: Int, rate: Int, by: Label? }

pub EntryV1 is store.Row

pub type History {
  entries: store.Table<Int, Entry, store.OnDisk> = store.Table(),

  // Numbering goes on from these after a restart, so that a number in the record has one meaning.
  pub readonly last_entry: Int = 0,
  pub readonly last_call: CallId = 0,

  // The links that were last set below their listed capacities, by site.
  faded_links: store.Table<Text, Rate> = store.Table(),
}

pub History is store.Tables

pub const database = saved_state.Database<History>.new()

pub History is saved_state.Stored {
  fn rules(before: History, after: History, edit tx: saved_state.Tx) {
    entries_are_fixed = after.entries.all_old_rows(before.entries, _ => false)
    tx.guard_rule("an entry is never changed or removed", entries_are_fixed)
  }
}

// A restart doesn't mend a link.
pub fn History.starting_capacity(self, site: Site) -> Rate {
  last_set = @faded_links.get(site.name) else return site.capacity
  min(last_set, site.capacity)
}

// Saves entries, which are in the order of their numbers. It's safe to repeat after a failure.
pub fn save(batch: [(Int, Entry)]) {
  database.change(rules.no_caller(), (saved, _) => {
    for (number, entry) in batch {
      if number <= saved.last_entry { continue }
      saved.entries.put(number, entry)
      saved.last_entry = number
      match entry.event {
        :rate(change) => {
          saved.last_call = max(saved.last_call, change.call.id)
          if change.by is some(:call(urgent)) { saved.last_call = max(saved.last_call, urgent.id) }
        }
        :capacity(change) if change.capacity < change.listed_capacity =>
          saved.faded_links.put(change.site, change.capacity)
        :capacity(change) => saved.faded_links.remove(change.site)
      }
    }
  })
}

// Returns the lines for a page of the entries that follow number `after`.
pub fn page(after: Int) -> List<Text> {
  rows = store.read_state(
    database.state(),
    saved => saved.entries.all().after(after).limit(page_size).to_list(),
  )
  rows.map(((number, entry)) => "ENTRY {number} {entry.at} {describe(entry.event)}")
}

fn describe(event: Event) -> Text {
  match event {
    :rate(RateChange { call, previous_rate, rate, by }) => {
      line = "{notices.effect(previous_rate, rate)} {call} {previous_rate} {rate}"
      if by is some(culprit) { "{line} BY {culprit}" } else { line }
    }
    :capacity(CapacityChange { site, previous_capacity, capacity, operator, .. }) =>
      "CAPACITY {site} {previous_capacity} {capacity} BY {operator}"
  }
}
