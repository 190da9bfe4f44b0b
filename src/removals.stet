// Removes the files of channels and uploads that no piece has. state.stet queues them.
import io
import server/http
import server/jobs { Queue }
import ./folders
import ./state { database, Removals }

pub fn add_upkeep(edit router: http.Router<Text>) {
  router.background(() => Removals {}.run_calls(database, :one_peer, remove))
}

// The samples go first, so that checksums which are saved meanwhile are seen to be left over.
fn remove(job: jobs.Job<Text>) {
  io.remove(folders.samples_path(job.value)) catch e { fail e.error() }
  io.remove(folders.checksums_path(job.value)) catch e { fail e.error() }
}
