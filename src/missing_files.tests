// What the server says, soon after starting, about channels whose files are missing.
import server/scenarios { checkpoint, kill, remove_file, start, wait }
import ./helpers { Film, file_id, has_body, samples_path, with_server }

with scenarios

// Starts the server, and returns the lines about missing files that it has soon logged.
fn lines_at_start() -> List<Text> {
  since = checkpoint()
  start([])
  wait(10s)
  since.log_lines().filter(line => line.contains("missing"))
}

test "a channel whose file is missing is logged at the start, and stays in its piece" {
  with_server(() => {
    film = Film.stereo()
    expect lines_at_start().is_empty() and has_body(film.tom.get(film.address()), 200, "L1R1")

    kill()
    remove_file(samples_path(film.piece, "left"))
    lines = lines_at_start()
    expect lines.size == 1
    expect lines[0].contains(film.piece) and lines[0].contains(file_id(film.piece, "left"))
    expect film.tom.get("/pieces/{film.piece}").int_at("channels.size") == 2
  })
}
