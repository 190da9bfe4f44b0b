// Logs each channel whose file is missing, once after each start. A bad backup then shows when it's
// restored, and not at the concert.
import cores
import io
import tasks
import server/http
import ./folders
import ./state { database }

// The store's rows are read this many at a time, so that none are held while the disk is slow.
const batch_size = 100

pub fn add_upkeep(edit router: http.Router<Text>) {
  router.background(() => log_all() catch cores.Interrupted(_) {})
}

fn log_all() {
  var last: Text? = none
  loop {
    state = database.state()
    rows = state.pieces.all_by(it => it.file).after(last).limit(batch_size)
    batch = rows.map(row => (row.key(), row.walk_key()))
    if batch.is_empty() { return }
    for (piece_id, file_id) in batch {
      // The channel may have been replaced or deleted since the batch was read.
      if is_missing(folders.samples_path(file_id)) and database.state().uses_file(file_id) {
        Log.line("the file {file_id} of a channel in the piece {piece_id} is missing")
      }

      last = file_id
    }
  }
}

// A failure isn't passed on, since the search would start again and repeat its lines.
fn is_missing(path: Path) -> Bool {
  claim never uses files except [files.read]

  loop {
    found = cores.without_blocking(() => io.stat(path)) catch io.Error(e) {
      if e.reason.is_transient() and tasks.sleep(1s) is :woke { continue }
      Log.line("couldn't look for a channel: {e}")
      return false
    }

    return found is none
  }
}
