// After a crash, the latest saves in :unsent are put back only a moment after the page opens. A
// save that came first would take their place.

var has_finished = false

// Storage's files are served in turn, and putting things back has the first. So any answer shows
// that it's over, even that of a browser which allows no storage.
task wait_on_arrival {
  _ = await Storage.get_file("")
  @has_finished = true
}

pub fn is_over() -> Bool { @has_finished }

pub fn wait() { await until @has_finished }
