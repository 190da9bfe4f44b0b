// Downloads that are resumed at an address whose bytes an edit can change.
import server/scenarios { anonymous }
import ./helpers { Film, get_range, has_body, is_refused, with_server }

with scenarios

test "a bare range can't resume the current file or a single channel" {
  with_server(() => {
    film = Film.stereo()
    (tom, raw, left) = (film.tom, film.address(), film.channel("left"))
    for path in [raw, film.address("wav"), left] {
      for range in ["2-", "1-", "0-1", "-2", "4-", "0-0,2-", "0-,0-", "x"] {
        refusal = get_range(tom, path, range)
        expect is_refused(refusal, 409, "cannot_resume")
        expect refusal.contains("discard the partial download and start again")
        expect refusal.contains("the arrangement's path") == (path != left)
      }
    }

    expect has_body(get_range(tom, raw, "0-"), 200, "L1R1")
    expect has_body(get_range(tom, left, "0-"), 200, "L1")
    tag = tom.get(raw).header("etag")
    expect has_body(get_range(tom.with_header("if-range", tag), raw, "2-"), 206, "R1")
    expect has_body(get_range(tom.with_header("if-range", `"other"`), raw, "2-"), 200, "L1R1")
    for condition in ["if-range", "if-match"] {
      expect has_body(get_range(tom.with_header(condition, tag), left, "1-"), 200, "L1")
    }

    expect has_body(get_range(tom, film.plan().text_at("raw.path"), "2-"), 206, "R1")
  })
}

test "an address's own refusals come before that of a range" {
  with_server(() => {
    film = Film.stereo()
    unsuitable = film.in_venue([none, helpers.hall()[0]])
    expect is_refused(get_range(film.tom, unsuitable.address(), "2-"), 409, "unsuitable_venue")
    expect get_range(film.tom, film.channel("solo"), "2-").status() == 404

    film.withdraw()
    for path in [film.address(), film.channel("left")] {
      expect get_range(anonymous(), path, "2-").status() == 401
      expect get_range(film.tom, path, "2-").status() == 404
    }
  })
}
