import codec
import gzip
import multipart
import random
import sha256
import tasks
import server/scenarios {
  TestClient, close, count_files_containing, day, kill, main_host, move_clock, power_loss,
  set_disk_fault, start, wait, write, write_bytes,
}
import ./helpers {
  Film, add_piece, has_files_for, noise, request_head, sign_up, upload, with_server,
}

with scenarios

test "an upload needs its composer, whole samples, a direction and an offset" {
  with_server(() => {
    ann = sign_up("ann")
    piece = add_piece(ann, "s24le")
    expect upload(sign_up("bo"), piece, "left", 0, 0, "abc").status() == 404
    for samples in ["", "ab", "abcd"] {
      expect upload(ann, piece, "left", 0, 0, samples).status() == 400
    }

    queries = [
      "offset=0",
      "azimuth=0",
      "azimuth=NaN&offset=0",
      "azimuth=0&elevation=91&offset=0",
      "azimuth=0&offset=-1",
      "azimuth=0&offset=0.5",
      "azimuth=0&offset=100000000001",
    ]
    for query in queries {
      expect ann.call_with_bytes("PUT", "/pieces/{piece}/channels/a?{query}", "abc").status() == 400
    }

    expect ann.get("/pieces/{piece}").int_at("channels.size") == 0
  })
}

test "a channel's kind is exactly main or sub, and is main if it's left out" {
  with_server(() => {
    ann = sign_up("ann")
    piece = add_piece(ann)
    path = "/pieces/{piece}/channels/x?azimuth=0&offset=0"
    for (given, kind) in [("&kind=main", "main"), ("&kind=sub", "sub"), ("", "main")] {
      expect ann.call_with_bytes("PUT", path + given, "ab").text_at("kind") == kind
      expect ann.get("/pieces/{piece}").text_at("channels.0.kind") == kind
    }

    for given in ["=lfe", "=Sub", "=sub+", "=1", "=", "", "=sub&kind=main", "=sub&kind="] {
      expect ann.call_with_bytes("PUT", "{path}&kind{given}", "cd").status() == 400
    }

    expect ann.get("/pieces/{piece}/channels/x").body == "ab"
  })
}

test "a misspelled elevation is refused, and one that's left out is 0" {
  with_server(() => {
    ann = sign_up("ann")
    piece = add_piece(ann)
    path = "/pieces/{piece}/channels/x?azimuth=0&offset=0"
    refusal = ann.call_with_bytes("PUT", "{path}&elevaton=40", "ab")
    expect refusal.status() == 400 and refusal.text_at("message").contains("elevaton")
    expect ann.get("/pieces/{piece}").int_at("channels.size") == 0
    stored = ann.call_with_bytes("PUT", path, "ab")
    expect stored.status() == 201 and stored.int_at("elevation") == 0
  })
}

test "an upload is stored with every parameter that it gives, or is told which one is unknown" (
  drawn: Text,
) {
  set_time_limit(120s)
  known = ["azimuth", "elevation", "offset"]
  with_server(() => {
    ann = sign_up("ann")
    path = "/pieces/{add_piece(ann)}/channels/x"
    for name in [drawn.first_bytes(40), "Azimuth", "elevation ", "offset[]", "Kind", "name", "id"] {
      if name.is_empty() or known.has(name) or name == "kind" { continue }

      // It's added to the three, or takes the place of one, which mustn't hide it.
      for place in 0..=3 {
        var parameters = known.map(each => "{each}=1") + [""]
        parameters[place] = name.percent_encode() + if place == 1 { "" } else { "=1" }
        refusal = ann.call_with_bytes("PUT", "{path}?{parameters.join("&")}", "ab")
        expect refusal.status() == 400 and refusal.text_at("field") == name
      }
    }

    expect ann.get(path).status() == 404
    stored = ann.call_with_bytes("PUT", "{path}?offset=3&&%65levation=2&azimuth=1&", "ab")
    expect known.map(name => stored.int_at(name)) == [1, 2, 3]
  })
}

// This is what `curl -C 4 -T` sends.
test "resuming an upload doesn't replace the channel with its own end" {
  with_server(() => {
    ann = sign_up("ann")
    piece = add_piece(ann)
    _ = upload(ann, piece, "left", 0, 0, "L1L2L3")
    resumed = upload(ann.with_header("content-range", "bytes 4-5/6"), piece, "left", 0, 0, "L3")
    expect ann.get("/pieces/{piece}/channels/left").body == "L1L2L3"
    expect resumed.status() == 400
  })
}

type Sending = plain | labeled | as_identity | first_part | last_part | gzipped | in_a_form

// The header and the body with which a client sends a file of at least two 16-bit samples.
fn Sending.request_for(self, file: [u8]) -> ((Str, Text), List<u8>) {
  size = file.size
  match self {
    // This is the type that `curl --data-binary` gives any file.
    :plain => (("content-type", "application/x-www-form-urlencoded"), copy file)
    :labeled => (("content-type", "audio/pcm"), copy file)
    :as_identity => (("content-encoding", "Identity"), copy file)
    :first_part => (("content-range", "bytes 0-1/{size}"), copy file[..2])
    :last_part => (("content-range", "bytes 2-{size - 1}/{size}"), copy file[2..])
    :gzipped => (("content-encoding", "gzip"), gzip.compress(file, :gzip))
    :in_a_form => {
      form = multipart.encode([:file("samples", "left.raw", "", file)])
      (("content-type", form.content_type), form.body)
    }
  }
}

test "however a file is sent, the channel becomes exactly that file or stays as it was" (
  seed: u64,
  more_samples: u8,
) {
  set_time_limit(120s)
  file = noise(seed, 2 * (2 + Int(more_samples)))
  with_server(() => {
    ann = sign_up("ann")
    piece = add_piece(ann)
    for sending in Sending.all {
      _ = upload(ann, piece, "left", 0, 0, "original")
      ((name, value), body) = sending.request_for(file)
      status = upload(ann.with_header(name, value), piece, "left", 0, 0, body).status()
      kept = ann.get("/pieces/{piece}/channels/left").bytes()
      expect if status == 200 { kept == file } else { kept == "original" }
      expect status == match sending {
        :plain | :labeled | :as_identity => 200
        :first_part | :last_part => 400
        :gzipped | :in_a_form => 415
      }
    }
  })
}

test "an upload's own digest isn't checked, and the reply has the hash of what was stored" {
  header = each(
    ("content-digest", "sha-256=:{codec.base64(sha256.sha256("S1"))}:"),
    ("content-md5", codec.base64(List.filled(16, u8(0)))),
  )
  with_server(() => {
    film = Film.stereo_draft()
    film.record("solo", 0, "S1")
    reply = upload(film.ann.with_header(header.0, header.1), film.piece, "solo", 0, 0, "S2")
    expect reply.status() == 200 and reply.text_at("sha256") == codec.hex(sha256.sha256("S2"))
  })
}

// A mono WAV file of these samples, with the usual header of 44 bytes.
fn wav_file(bits: u16, samples: [u8]) -> List<u8> {
  var file = List<u8>()
  file.extend(concat(["RIFF", u32(36 + samples.size).le_bytes(), "WAVEfmt "]))
  for field in [16, 0x1_0001, 48_000, 6_000 * u32(bits)] { file.put_le32(field) }
  for field in [bits / 8, bits] { file.put_le16(field) }
  concat([file, "data", u32(samples.size).le_bytes(), samples])
}

// Uploads the chunks as channel x, with a pause after each, and returns all that the server sent.
fn upload_in_chunks(composer: TestClient, piece: Str, chunks: [List<u8>]) -> Text {
  path = "/pieces/{piece}/channels/x?azimuth=0&offset=0"
  head = request_head(composer, "PUT", path, chunks.sum(chunk => chunk.size))
  var received = write_bytes("paced", head, 50ms).bytes()
  for chunk in chunks {
    if received.is_empty() { received = write_bytes("paced", chunk, 200ms).bytes() }
  }

  close("paced")
  received.utf8_lossy()
}

test "a WAV file is refused, however it arrives and whether or not it could be whole samples" {
  with_server(() => {
    ann = sign_up("ann")
    (piece, file) = (add_piece(ann), wav_file(16, "L1L2L3L4"))
    _ = upload(ann, piece, "x", 0, 0, "abcd")
    refusal = upload(ann, piece, "x", 0, 0, file)
    expect refusal.status() == 415 and refusal.text_at("error") == "not_raw"
    expect refusal.text_at("message").contains("without a header")

    chunks = List.filled_by(13, i => copy file[i..if i < 12 { i + 1 } else { file.size }])
    paced = upload_in_chunks(ann, piece, chunks)
    expect paced.starts_with("HTTP/1.1 415") and paced.contains("not_raw")
    expect ann.get("/pieces/{piece}/channels/x").body == "abcd"

    of_24_bits = wav_file(24, "twelve bytes")
    expect of_24_bits.size == 56
    expect upload(ann, add_piece(ann, "s24le"), "x", 0, 0, of_24_bits).status() == 415
    wait(10s)
    expect has_files_for(1)
  })
}

test "other audio files' headers are refused too, and near misses are stored" {
  with_server(() => {
    ann = sign_up("ann")
    piece = add_piece(ann)
    for body in ["FORM0000AIFC", "RF640000WAVE", "fLaC", "caff00"] {
      refusal = upload(ann, piece, "x", 0, 0, body)
      expect refusal.status() == 415 and refusal.text_at("error") == "not_raw"
    }

    for (body, sample_count) in [("RIFF", 2), ("RIFFabcdefgh", 6), ("00RIFF0000WAVE", 7)] {
      expect upload(ann, piece, body, 0, 0, body).int_at("samples") == sample_count
      expect ann.get("/pieces/{piece}/channels/{body}").body == body
    }
  })
}

const first_marks = ["RIFF", "RF64", "BW64", "FORM", "fLaC", "caff", "RIFX", "riff", "FLAC", "OggS"]
const second_marks = ["WAVE", "AIFF", "AIFC", "wave", "AVI "]

// The headers that NOTES.md lists, by what they have at byte 0 and at byte 8.
const headers = [
  ("RIFF", "WAVE"),
  ("RF64", "WAVE"),
  ("BW64", "WAVE"),
  ("FORM", "AIFF"),
  ("FORM", "AIFC"),
  ("fLaC", ""),
  ("caff", ""),
]

test "however a body is split, it's refused if it begins as an audio file, and else is stored" (
  seed: u64,
) {
  set_time_limit(120s)
  var rng = random.new(seed)
  with_server(() => {
    ann = sign_up("ann")
    piece = add_piece(ann)
    var kept = copy "abcd".bytes
    _ = upload(ann, piece, "x", 0, 0, kept)
    for first in first_marks {
      second = second_marks[rng.below(second_marks.size)]
      long = concat([first, noise(seed, 4), second, noise(seed, 8)])
      body = long[..if rng.below(2) == 0 { long.size } else { 2 + rng.below(12) }]
      has_header = headers.any(((at_0, at_8)) => {
        body.starts_with(at_0) and body[min(8, body.size)..].starts_with(at_8)
      })

      reply = upload_in_chunks(ann, piece, body.chunks(1 + rng.below(13)).map(chunk => copy chunk))
      status = if has_header { 415 } else if body.size % 2 == 1 { 400 } else { 200 }
      expect reply.starts_with("HTTP/1.1 {status}")
      if status == 200 { kept = copy body }
      expect ann.get("/pieces/{piece}/channels/x").bytes() == kept
    }

    wait(10s)
    expect has_files_for(1)
  })
}

test "whatever fails during uploads at the same time, each acknowledged one is kept whole" {
  set_time_limit(120s)
  with_server(() => {
    ann = sign_up("ann")
    piece = add_piece(ann)
    replies = simulate(() => tasks.map_index(3, i => upload(ann, piece, "{i}", 0, 0, "sample {i}")))
    power_loss()
    start([])
    wait(day)
    for i, reply in replies {
      saved = ann.get("/pieces/{piece}/channels/{i}")
      if reply.end is :status(201) or saved.status() != 404 { expect saved.body == "sample {i}" }

      // By now, any other has left nothing on the disk.
      expect count_files_containing("sample {i}") == if saved.status() == 200 { 1 } else { 0 }
    }
  })
}

test "an upload to a full disk is refused, and leaves the channel as it was" {
  with_server(() => {
    ann = sign_up("ann")
    piece = add_piece(ann)
    _ = upload(ann, piece, "left", 0, 0, "ab")
    set_disk_fault(:full)
    expect upload(ann, piece, "left", 0, 0, "cd").status() == 507
    set_disk_fault(:ok)
    expect ann.get("/pieces/{piece}/channels/left").body == "ab"
  })
}

test "an upload whose file can't be finished leaves nothing behind, even without a restart" {
  set_time_limit(120s)
  with_server(() => {
    ann = sign_up("ann")
    piece = add_piece(ann)
    reply = simulate(() => upload(ann, piece, "left", 0, 0, "unfinished"))
    wait(day)
    is_saved = ann.get("/pieces/{piece}").int_at("channels.size") == 1
    if reply.end is :status(201) { expect is_saved }
    if reply.end is :status(503) { expect not is_saved }
    expect count_files_containing("unfinished") == if is_saved { 1 } else { 0 }
    expect has_files_for(if is_saved { 1 } else { 0 })
  })
}

test "of uploads to one name at the same time, one is kept with its own offset, and the rest go" {
  with_server(() => {
    ann = sign_up("ann")
    piece = add_piece(ann)
    statuses = simulate(only: [], () => {
      tasks.map_index(3, i => upload(ann, piece, "left", 0, i, "sample {i}").status())
    })

    expect statuses.sorted() == [200, 200, 201]
    wait(10s)
    kept = ann.get("/pieces/{piece}").int_at("channels.0.offset")
    expect ann.get("/pieces/{piece}/channels/left").body == "sample {kept}"
    for i in 0..3 {
      expect count_files_containing("sample {i}") == if i == kept { 1 } else { 0 }
    }
  })
}

type Interruption = publish | delete_piece | pass_deadline

test "an upload is refused, and leaves no file, if it's overtaken while it arrives" {
  interruption = each(Interruption.all)
  with_server(() => {
    ann = sign_up("ann")
    piece = add_piece(ann)
    _ = upload(ann, piece, "left", 0, 0, "original")
    (reply, refusal) = tasks.all(
      () => upload(ann.with_slow_body(20s), piece, "left", 0, 0, "too late"),
      () => {
        wait(5s)
        match interruption {
          :publish => {
            _ = ann.post("/pieces/{piece}/publish", "")
            409
          }
          :delete_piece => {
            _ = ann.delete("/pieces/{piece}")
            404
          }
          :pass_deadline => {
            move_clock(10h)
            503
          }
        }
      },
    )

    expect reply.status() == refusal
    wait(10s)
    expect count_files_containing("too late") == 0
    if interruption is not :delete_piece {
      expect ann.get("/pieces/{piece}/channels/left").body == "original"
    }
  })
}

test "an upload may take nearly 8 hours, and its file outlasts the deadline for unfinished ones" {
  set_time_limit(120s)
  with_server(() => {
    ann = sign_up("ann")
    (piece, sample_count) = (add_piece(ann), 520)
    path = "/pieces/{piece}/channels/left"
    _ = write("slow", request_head(ann, "PUT", "{path}?azimuth=0&offset=0", 2 * sample_count), 1s)

    // Each of these waits 55 s for a reply. The server allows a minute of silence.
    for _ in 1..sample_count { _ = write("slow", "ab", 55s) }
    expect write("slow", "ab", 5s)[0].status() == 201
    wait(day)
    expect ann.get(path).body == "ab".repeat(sample_count)
  })
}

test "an upload that's still arriving after 8 hours gets 503, and leaves nothing" {
  set_time_limit(120s)
  with_server(() => {
    ann = sign_up("ann")
    piece = add_piece(ann)
    path = "/pieces/{piece}/channels/left?azimuth=0&offset=0"
    var replies = write("slow", request_head(ann, "PUT", path, 2_000), 1s)
    while replies[0].end is :gave_up { replies = write("slow", "ab", 55s) }
    expect replies[0].status() == 503 and replies[0].contains("the upload took too long")
    wait(10s)
    expect ann.get("/pieces/{piece}").int_at("channels.size") == 0 and has_files_for(0)
  })
}

test "an upload that falls silent gets 408" {
  with_server(() => {
    ann = sign_up("ann")
    path = "/pieces/{add_piece(ann)}/channels/left?azimuth=0&offset=0"
    expect write("slow", request_head(ann, "PUT", path, 4) + "ab", 2m)[0].status() == 408
  })
}

test "the file of an upload that a crash cut off is gone 9 hours later" {
  with_server(() => {
    ann = sign_up("ann")
    piece = add_piece(ann)
    _ = tasks.all(
      () => upload(ann.with_slow_body(20s), piece, "left", 0, 0, "cut off ".repeat(10_000)),
      () => {
        wait(15s)
        kill()
      },
    )

    start([])
    expect count_files_containing("cut off ") == 1
    wait(9h)
    expect count_files_containing("cut off ") == 0 and has_files_for(0)
  })
}
