// Downloads that are resumed at an address whose bytes an edit can change.
import random
import server/scenarios { TestClient, anonymous, remove_file }
import ./helpers {
  Film, get_range, hall, has_body, is_refused, noise, plays, samples_path, upload, with_server,
}

with scenarios

test "a bare range can't resume the current file or a single channel" {
  with_server(() => {
    film = Film.stereo()
    (tom, raw, left) = (film.tom, film.address(), film.channel("left"))
    for path in [raw, film.address("wav"), left] {
      for range in ["2-", "1-", "0-1", "-2", "-4", "4-", "12-", "0-0,2-", "0-,0-", "x"] {
        refusal = get_range(tom, path, range)
        expect is_refused(refusal, 409, "cannot_resume")
        expect refusal.contains("discard the partial download and start again")
        expect refusal.contains("the arrangement's path") == (path != left)
      }
    }

    expect has_body(get_range(tom, raw, "0-"), 200, "L1R1")
    expect has_body(get_range(tom, left, "0-"), 200, "L1")
    tag = tom.get(raw).header("etag")
    expect has_body(get_range(tom.with_header("if-range", tag), raw, "2-"), 206, "R1")
    expect has_body(get_range(tom.with_header("if-range", `"other"`), raw, "2-"), 200, "L1R1")
    for condition in ["if-range", "if-match"] {
      expect has_body(get_range(tom.with_header(condition, tag), left, "1-"), 200, "L1")
    }

    expect has_body(get_range(tom, film.plan().text_at("raw.path"), "2-"), 206, "R1")
  })
}

test "an address's own refusals come before that of a range" {
  with_server(() => {
    film = Film.stereo()
    unsuitable = film.in_venue([none, hall()[0]])
    expect is_refused(get_range(film.tom, unsuitable.address(), "2-"), 409, "unsuitable_venue")
    expect get_range(film.tom, film.channel("solo"), "2-").status() == 404

    film.withdraw()
    for path in [film.address(), film.channel("left")] {
      expect get_range(anonymous(), path, "2-").status() == 401
      expect get_range(film.tom, path, "2-").status() == 404
    }
  })
}

test "a bare range is refused before a lost channel is noticed, even for a HEAD" {
  with_server(() => {
    film = Film.stereo_draft()
    (ann, resuming) = (film.ann, film.ann.with_header("range", "bytes=1-"))
    remove_file(samples_path(film.piece, "left"))
    for path in [film.address(), film.channel("left")] {
      expect is_refused(resuming.get(path), 409, "cannot_resume")
      expect resuming.call("HEAD", path, "").status() == 409
      expect ann.call("HEAD", path, "").status() == 500
    }

    expect has_body(get_range(ann, film.plan().text_at("raw.path"), "2-"), 206, "R1")
  })
}

test "a range that gives the file's tag is sent only while that's the current file" {
  with_server(() => {
    film = Film()
    (tom, address) = (film.tom, film.address())
    tag = tom.call("HEAD", address, "").header("etag")
    expect tag == tom.get(film.plan().text_at("raw.path")).header("etag")
    (resuming, insisting) = (tom.with_header("if-range", tag), tom.with_header("if-match", tag))
    for member in [resuming, insisting] {
      part = get_range(member, address, "2-5")
      expect has_body(part, 206, "R1C1") and part.header("content-range") == "bytes 2-5/12"
      expect get_range(member, address, "12-").status() == 416
    }

    expect tom.with_header("if-none-match", tag).get(address).status() == 304

    film.pin([("centre", "L")])
    expect plays(get_range(resuming, address, "2-5"), "C1R1L1B1....")
    expect get_range(insisting, address, "2-5").status() == 412
    expect plays(tom.with_header("if-none-match", tag).get(address), "C1R1L1B1....")
  })
}

test "a condition that two different files could meet doesn't earn a range" {
  with_server(() => {
    film = Film()
    tag = film.tom.get(film.address()).header("etag")
    conditions: List<(Text, Text)> = [
      ("if-match", "*"),
      ("if-match", "{tag}, \"other\""),
      ("if-none-match", `"other"`),
      ("if-range", "W/{tag}"),
      ("if-range", "Fri, 01 Jan 2100 00:00:00 GMT"),
      ("if-unmodified-since", "Fri, 01 Jan 2100 00:00:00 GMT"),
    ]
    for (name, value) in conditions {
      reply = get_range(film.tom.with_header(name, value), film.address(), "2-5")
      expect if name is "if-match" | "if-range" {
        plays(reply, "L1R1C1B1....")
      } else {
        is_refused(reply, 409, "cannot_resume")
      }
    }
  })
}

// What wget has saved when it reports success, after resuming from these bytes. It skips as much
// of a whole file as it has, and takes 416 to mean that it has it all. curl succeeds less often,
// and then with the same bytes.
fn resume(member: TestClient, path: Str, saved: [u8]) -> List<u8>? {
  reply = get_range(member, path, "{saved.size}-")
  body = reply.bytes()
  match reply.status() {
    200 => saved + body[min(saved.size, body.size)..]
    206 => saved + body
    416 => copy saved
    else => none
  }
}

type Edit = new_samples(count: u8) | new_offset | swap_speakers | nothing

test "a download that's resumed at any address is all of one version, or fails" (
  change: Edit,
  seed: u64,
) {
  set_time_limit(120s)
  var rng = random.new(seed)
  with_server(() => {
    film = Film.stereo_draft()
    _ = upload(film.ann, film.piece, "left", 30, 0, noise(seed, 16))
    plan = film.plan()
    paths = [
      film.address("raw"),
      film.address("wav"),
      film.channel("left"),
      plan.text_at("raw.path"),
      plan.text_at("wav.path"),
    ]
    originals = paths.map(path => film.ann.get(path).bytes())
    match change {
      :new_samples(count) => {
        _ = upload(film.ann, film.piece, "left", 30, 0, noise(~seed, 2 + 2 * Int(count % 16)))
      }
      :new_offset => {
        _ = upload(film.ann, film.piece, "left", 30, 1, noise(seed, 16))
      }
      :swap_speakers => {
        film.publish()
        film.pin([("left", "R")])
      }
      :nothing => {}
    }

    for i, path in paths {
      (original, current) = (originals[i], film.ann.get(path).bytes())
      for size in [0, rng.below(original.size), original.size] {
        saved = resume(film.ann, path, original[..size]) else continue
        expect saved == original or saved == current
      }
    }
  })
}
