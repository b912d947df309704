import system { FakeDisk }
import server/saved_state_disk

with Fs, Disk, FileInfo, FileControl = FakeDisk.new()

test "a batch that was saved without the recorder knowing can be saved again, with more" {
  call = Label { id: 7, from: "depot", to: "center", priority: 1 }
  entry = Entry {
    at: Moment.epoch(),
    event: :rate(RateChange { call, previous_rate: 0, rate: 8, by: none }),
  }

  with saved_state.Store = saved_state_disk.open_in(database, "data") {
    save([(1, entry), (2, entry)])
    save([(1, entry), (2, entry), (3, entry)])
    save([(1, entry)])
    expect page(0).size == 3 and database.state().last_entry == 3
  }
}
