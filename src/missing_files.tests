// What the server says, soon after starting, about channels whose files are missing.
import random
import server/scenarios {
  checkpoint, day, kill, main_host, remove_file, start, stored_rows, wait, write_file,
}
import ./helpers { Film, add_piece, file_id, has_body, samples_path, sign_up, upload, with_server }

with scenarios

// Starts the server, and returns the lines about missing files that it has soon logged.
fn lines_at_start() -> List<Text> {
  since = checkpoint()
  start([])
  wait(10s)
  since.log_lines().filter(line => line.contains("missing"))
}

test "a channel whose file is missing is logged at the start, and stays in its piece" {
  with_server(() => {
    film = Film.stereo()
    expect lines_at_start().is_empty() and has_body(film.tom.get(film.address()), 200, "L1R1")

    kill()
    remove_file(samples_path(film.piece, "left"))
    lines = lines_at_start()
    expect lines.size == 1
    expect lines[0].contains(film.piece) and lines[0].contains(file_id(film.piece, "left"))
    expect film.tom.get("/pieces/{film.piece}").int_at("channels.size") == 2
  })
}

test "exactly the missing files are logged, once each, and nothing is removed" (seed: u64) {
  set_time_limit(120s)
  var rng = random.new(seed)
  with_server(() => {
    // Each is a piece's id and a file's name.
    var files = List<(Text, Text)>()
    for composer in [sign_up("ann"), sign_up("bo")] {
      for _ in 0..rng.below(3) {
        piece = add_piece(composer)
        for n in 0..rng.below(4) {
          _ = upload(composer, piece, "{n}", 0, 0, "ab")
          files.push((piece, file_id(piece, "{n}")))
        }

        if rng.below(2) == 0 { _ = composer.post("/pieces/{piece}/publish", "") }
      }
    }

    kill()
    var lost = List<(Text, Text)>()
    for (piece, file) in files {
      if rng.below(2) == 0 { continue }
      remove_file("data/channels/{file}")
      lost.push((piece, file))
    }

    // A copy of a running server may also have a file that no piece knows of.
    write_file("data/channels/newer", "cd")
    stored = (stored_rows("pieces"), channel_files())
    lines = lines_at_start()
    expect lines.size == lost.size
    for (piece, file) in lost {
      expect lines.any(line => line.contains(piece) and line.contains(file))
    }

    wait(day)
    expect (stored_rows("pieces"), channel_files()) == stored
  })
}

fn channel_files() -> List<Text> {
  paths = main_host().edit_disk(disk => disk.files.keys())
  paths.filter(path => path.contains("data/channels/") or path.contains("data/checksums/")).sorted()
}

test "every channel of the widest piece is logged" {
  set_time_limit(120s)
  with_server(() => {
    ann = sign_up("ann")
    piece = add_piece(ann)
    for n in 0..256 { _ = upload(ann, piece, "{n}", 0, 0, "ab") }
    kill()
    for path in channel_files() { remove_file(path) }
    lines = lines_at_start()
    expect lines.size == 256 and Set.of(lines).size == 256
  })
}

// A scene's stalled disk doesn't hold up looking for a file, so the disk is busy instead. The
// server then looks for `left` once a second, with `right` still to come.
test "a slow search holds up no request, and doesn't log a channel that's replaced meanwhile" {
  faults = List.filled_by(20, n => "error(FileInfo.stat, {n + 1}, failed(busy))")
  with_server(() => {
    film = Film.stereo_draft()
    kill()
    remove_file(samples_path(film.piece, "left"))
    since = checkpoint()
    simulate(replay: faults.join(", "), () => {
      start([])
      film.record("right", -30, "R2")
      expect has_body(film.ann.get(film.channel("right")), 200, "R2")
      wait(10s)
      expect not since.was_logged("missing") and channel_files().size == 3
      wait(20s)
    })

    lines = since.log_lines().filter(line => line.contains("missing"))
    expect lines.size == 1 and lines[0].contains(file_id(film.piece, "left"))
  })
}
