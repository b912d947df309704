import ./history { CapacityChange, RateChange }
import ./notices { Label }

const call = Label { id: 1, from: "depot", to: "center", priority: 1 }

const entry = Entry {
  at: Moment.epoch(),
  event: :rate(RateChange { call, previous_rate: 0, rate: 8, by: none }),
}

test "an entry that's lost to a full backlog leaves a gap in the numbers" {
  var unsaved = Backlog(0), tx = Tx.for_test()
  for _ in 0..=max_entries { unsaved.add(edit tx, entry) }
  unsaved.remove_oldest(edit tx, max_entries - 2)
  unsaved.add(edit tx, entry)
  expect unsaved.next_batch().map(((number, _)) => number)
    == [max_entries - 1, max_entries + 1, max_entries + 2]
}

test "the gap shows even if nothing happens after the loss" {
  var unsaved = Backlog(0), tx = Tx.for_test()
  for _ in 0..max_entries + 5 { unsaved.add(edit tx, entry) }
  unsaved.remove_oldest(edit tx, max_entries - 2)
  expect unsaved.next_batch().map(((number, _)) => number) == [max_entries - 1, max_entries + 5]
}

type Few = Int where 0 <= it <= 5
data Round { saved: Few, added: Few }

test "a loss is always followed by an entry that's kept" (room: Few, rounds: [Round]) {
  var unsaved = Backlog(0), tx = Tx.for_test()
  for _ in room..max_entries { unsaved.add(edit tx, entry) }
  for round in rounds {
    unsaved.remove_oldest(edit tx, round.saved)
    for _ in 0..round.added { unsaved.add(edit tx, entry) }
    size = unsaved.entries.size()
    expect size <= max_entries and unsaved.entries.get(size - 1) == (unsaved.last_entry, entry)
  }
}

type Subject = a_call | center | shelter | depot

fn entry_about(subject: Subject) -> Entry {
  if subject is :a_call { return entry }
  change = CapacityChange {
    site: subject.name,
    previous_capacity: 64,
    capacity: 0,
    listed_capacity: 64,
    operator: "center",
  }

  Entry { ..entry, event: :capacity(change) }
}

test "a full backlog keeps each link's latest change, in order, and grows no further" (
  subjects: [Subject],
) {
  var unsaved = Backlog(0), tx = Tx.for_test(), latest = List<(Int, Subject)>()
  for _ in 1..max_entries { unsaved.add(edit tx, entry) }
  for at, subject in subjects {
    unsaved.add(edit tx, entry_about(subject))
    latest.retain(((_, earlier)) => earlier != subject)
    latest.push((max_entries + at, subject))
  }

  unsaved.remove_oldest(edit tx, max_entries - 1)
  expect unsaved.next_batch() == latest.map(((number, subject)) => (number, entry_about(subject)))
}
