// Channels whose files have been changed or lost on the disk.
import random
import tasks
import server/scenarios {
  Reply, TestClient, checkpoint, kill, main_host, power_loss, read_file_bytes, remove_file,
  set_disk_fault, start, wait, write_file,
}
import ./helpers {
  Film, add_piece, add_venue, channel_path, checksums_path, file_id, file_path, get_range, hall,
  has_body, has_files_for, is_refused, noise, plays, samples_path, seats_at, sign_up, upload,
  with_server,
}
import ./sample_files { block_size }

with scenarios

fn change_byte(path: Str, at: Size) {
  var bytes = read_file_bytes(path) else panic("there's no such file")
  bytes[at] ^= 1
  write_file(path, bytes)
}

fn is_refused_as_damaged(reply: Reply, name: Str) -> Bool {
  reply.end is :status(500)
    and reply.text_at("error") == "damaged_channel"
    and reply.text_at("channel") == name
}

// Whether the reply broke off, with nothing but the start of these bytes.
fn breaks_off_within(reply: Reply, bytes: [u8]) -> Bool {
  reply.end is :truncated and bytes.starts_with(reply.bytes())
}

test "a damaged channel isn't sent in any form, until it's uploaded again" {
  with_server(() => {
    ann = sign_up("ann")
    piece = add_piece(ann)
    _ = upload(ann, piece, "x", 0, 0, "L1L2L3L4")
    plan = ann.get("/pieces/{piece}/venues/{add_venue(ann, seats_at([0]))}")
    (raw, wav) = (plan.text_at("raw.path"), plan.text_at("wav.path"))
    write_file(samples_path(piece, "x"), "L1XXL3L4")
    for _ in 0..2 {
      for path in [raw, wav, "/pieces/{piece}/channels/x"] {
        expect is_refused_as_damaged(ann.get(path), "x")
      }

      expect is_refused_as_damaged(get_range(ann, raw, "2-3"), "x")
      kill()
      start([])
    }

    expect upload(ann, piece, "x", 0, 0, "L1L2L3L4").status() == 200
    expect has_body(ann.get(raw), 200, "L1L2L3L4")
  })
}

test "the current file names a damaged channel, until it's restored" {
  with_server(() => {
    film = Film()
    change_byte(samples_path(film.piece, "centre"), 1)
    for ending in ["raw", "wav"] {
      expect is_refused_as_damaged(film.tom.get(film.address(ending)), "centre")
    }

    change_byte(samples_path(film.piece, "centre"), 1)
    expect has_body(film.tom.get(film.address()), 200, "L1R1C1B1\0\0\0\0")
  })
}

test "damage in the last page of a whole block is found, and spares the first" {
  samples = noise(1, 1_048_576)
  with_server(() => {
    film = Film.stereo_draft()
    film.remove("right")
    film.record("left", 30, samples)
    change_byte(samples_path(film.piece, "left"), samples.size - 1)
    raw = film.in_venue(hall()[..1]).plan().text_at("raw.path")
    for path in [film.channel("left"), raw] {
      expect is_refused_as_damaged(film.ann.get(path), "left")
    }

    expect has_body(get_range(film.ann, raw, "0-1"), 206, samples[..2])
  })
}

test "bytes that have been added to the end of a channel's file are ignored" {
  with_server(() => {
    film = Film.stereo_draft()
    write_file(samples_path(film.piece, "left"), "L1XX")
    expect has_body(film.ann.get(film.channel("left")), 200, "L1")
    expect has_body(film.ann.get(film.address()), 200, "L1R1")
  })
}

type Mishap = removed | cut | made_a_folder | denied

// `kept` is what's left of a file that's cut.
fn Mishap.befall(self, path: Str, kept: [u8]) {
  match self {
    :removed => remove_file(path)
    :cut => write_file(path, kept)
    :made_a_folder => {
      remove_file(path)
      main_host().edit_disk(disk => { disk.folders[path] = true })
    }
    :denied => main_host().edit_disk(disk => disk.denied.push(path))
  }
}

fn restore(path: Str, samples: [u8]) {
  main_host().edit_disk(disk => {
    _ = disk.folders.swap_remove(path)
    disk.denied.clear()
  })

  write_file(path, samples)
}

test "a channel that's missing, short or unreadable is named at every address, until it's restored" {
  // A file that has been cut is never filled out with silence, even in the middle of a sample.
  (mishap, kept) = each(
    (Mishap.removed, ""),
    (Mishap.cut, ""),
    (Mishap.cut, "L"),
    (Mishap.cut, "L1"),
    (Mishap.cut, "L1L2L"),
    (Mishap.made_a_folder, ""),
    (Mishap.denied, ""),
  )
  with_server(() => {
    film = Film.stereo_draft()
    film.record("left", 30, "L1L2L3")
    film.publish()
    (tom, left) = (film.tom, file_id(film.piece, "left"))
    mishap.befall(samples_path(film.piece, "left"), kept)
    fixed = film.plan().text_at("raw.path")
    for path in [film.address("raw"), film.address("wav"), fixed, film.channel("left")] {
      since = checkpoint()
      expect is_refused_as_damaged(tom.get(path), "left") and since.was_logged(left)
    }

    expect is_refused_as_damaged(get_range(tom, fixed, "8-9"), "left")
    expect has_body(tom.get(film.channel("right")), 200, "R1")

    restore(samples_path(film.piece, "left"), "L1L2L3")
    for path in [film.address(), fixed] { expect plays(tom.get(path), "L1R1L2..L3..") }
    expect has_body(tom.get(film.channel("left")), 200, "L1L2L3")
  })
}

test "a long channel is sent as far as its damage, and ranges away from that still work" {
  set_time_limit(120s)
  samples = noise(1, 16 << 20)
  with_server(() => {
    ann = sign_up("ann")
    piece = add_piece(ann)
    _ = upload(ann, piece, "x", 0, 0, samples)
    raw = file_path(ann, piece, add_venue(ann, seats_at([0])))
    change_byte(samples_path(piece, "x"), 12_000_000)
    expect has_body(get_range(ann, raw, "0-999"), 206, samples[..1_000])
    expect is_refused_as_damaged(get_range(ann, raw, "12000000-12000001"), "x")
    expect has_body(get_range(ann, raw, "14097154-"), 206, samples[14_097_154..])
    for path in [raw, "/pieces/{piece}/channels/x"] {
      expect breaks_off_within(ann.get(path), samples[..12_000_000])
    }
  })
}

test "a download that has begun breaks off where its channel's file has been cut" {
  samples = noise(1, (2 * block_size + 1_000).round_up(3))
  with_server(() => {
    ann = sign_up("ann")
    piece = add_piece(ann, "s24le")
    _ = upload(ann, piece, "x", 0, 0, samples)
    raw = file_path(ann, piece, add_venue(ann, seats_at([0])))
    write_file(samples_path(piece, "x"), samples[..samples.size - 1])
    for path in [raw, channel_path(piece, "x")] {
      reply = ann.get(path)
      expect breaks_off_within(reply, samples) and reply.bytes().size >= block_size
    }
  })
}

type Damage = flip_bit | zero_run | swap_halves | shift | take_neighbors_bytes

// The damage keeps the file's size, so that only its contents give it away.
fn Damage.done_to(self, samples: [u8], neighbor: [u8], at: Size) -> List<u8> {
  (size, half) = (samples.size, samples.size / 2)
  List.filled_by(size, i => match self {
    :flip_bit => if i == at { samples[i] ^ 0x80 } else { samples[i] }
    :zero_run => if at <= i < at + 512 { 0 } else { samples[i] }
    :swap_halves => samples[(i + half) % size]
    :shift => samples[if i >= at { max(i - 1, 0) } else { i }]
    :take_neighbors_bytes => neighbor[i]
  })
}

// 4,096 16-bit samples make two of a disk's blocks.
const sample_counts = [1, 2, 2_047, 2_049, 4_096, 5_000]

test "whatever the damage, a download has the uploaded samples or fails, and spares the rest" (
  seed: u64,
  is_24_bit: Bool,
) {
  set_time_limit(120s)
  var rng = random.new(seed)
  (format, width) = if is_24_bit { ("s24le", 3) } else { ("s16le", 2) }
  size = sample_counts[rng.below(sample_counts.size)] * width
  (names, channels) = (["left", "right"], [noise(seed, size), noise(~seed, size)])

  // The right channel starts a sample late, and the output between the two is unused.
  silence = List.filled(width, u8(0))
  (left, right) = (channels[0] + silence, silence + channels[1])
  var whole = List<u8>()
  for frame in 0..=size / width {
    whole.extend(concat([left.chunk(frame, width), silence, right.chunk(frame, width)]))
  }

  with_server(() => {
    ann = sign_up("ann")
    piece = add_piece(ann, format)
    for n in 0..2 {
      _ = upload(ann, piece, names[n], 30 - 60 * n, n, channels[n])
    }

    raw = file_path(ann, piece, add_venue(ann, seats_at([30, none, -30])))
    paths = names.map(name => samples_path(piece, name))
    for damage in Damage.all {
      (hit, at) = (rng.below(2), rng.below(size))
      damaged = damage.done_to(channels[hit], channels[1 - hit], at)
      write_file(paths[hit], damaged)

      // One range is anywhere, and the other is short and begins in the frame where damage does.
      near = (at / width + hit) * 3 * width + rng.below(3 * width)
      for (from, longest) in [(rng.below(whole.size), whole.size), (near, 3 * width)] {
        upto = min(from + 1 + rng.below(longest), whole.size)
        reply = get_range(ann, raw, "{from}-{upto - 1}")
        needs_it = List
          .filled_by(upto - from, i => (from + i) / width)
          .any(slot => { slot % 3 == 2 * hit and 0 <= slot / 3 - hit < size / width })

        expect has_body(reply, 206, whole[from..upto])
          or (needs_it and is_refused_as_damaged(reply, names[hit]))
      }

      for n in 0..2 {
        reply = ann.get("/pieces/{piece}/channels/{names[n]}")
        expect if n == hit and damaged != channels[n] {
          is_refused_as_damaged(reply, names[n])
        } else {
          has_body(reply, 200, channels[n])
        }
      }

      write_file(paths[hit], channels[hit])
    }
  })
}

test "whatever is lost of a channel, a range names it if it needs that, and otherwise works" (
  seed: u64,
  has_checksums: Bool,
) {
  set_time_limit(120s)
  var rng = random.new(seed)
  size = 2 * sample_counts[rng.below(sample_counts.size)]
  (names, channels) = (["left", "right"], [noise(seed, size), noise(~seed, size)])

  // The right channel starts when the left one ends, so a range may need either, or both.
  whole = List.filled_by(4 * size, at => {
    (output, place) = (at / 2 % 2, at / 4 * 2 + at % 2)
    channels[output].get(place - output * size) else 0
  })

  with_server(() => {
    ann = sign_up("ann")
    piece = add_piece(ann)
    for n in 0..2 {
      _ = upload(ann, piece, names[n], 30 - 60 * n, n * size / 2, channels[n])
    }

    raw = file_path(ann, piece, add_venue(ann, seats_at([30, -30])))
    for mishap in Mishap.all {
      (hit, kept) = (rng.below(2), rng.below(size))
      path = samples_path(piece, names[hit])
      mishap.befall(path, channels[hit][..kept])
      if not has_checksums { remove_file(checksums_path(piece, names[hit])) }

      // Only whole pages that have checksums can still be sent.
      usable = if mishap is :cut and has_checksums { kept / 4_096 * 4_096 } else { 0 }
      for longest in [4, 4_000, whole.size] {
        from = rng.below(whole.size)
        upto = min(from + 1 + rng.below(longest), whole.size)
        needs_it = List.filled_by(upto - from, i => from + i).any(at => {
          at / 2 % 2 == hit and usable <= at / 4 * 2 - hit * size < size
        })

        reply = get_range(ann, raw, "{from}-{upto - 1}")
        expect if needs_it {
          is_refused_as_damaged(reply, names[hit])
        } else {
          has_body(reply, 206, whole[from..upto])
        }
      }

      // A whole download also makes any checksums again.
      restore(path, channels[hit])
      expect has_body(ann.get(raw), 200, whole)
    }
  })
}

test "a channel that's replaced or deleted as it's asked for isn't taken for damaged" {
  set_time_limit(120s)
  is_replaced = each(false, true)
  with_server(() => {
    film = Film.stereo_draft()
    paths = [film.channel("left"), film.address(), film.plan().text_at("raw.path")]
    since = checkpoint()
    (_, replies) = simulate(only: [], () => {
      tasks.all(
        () => if is_replaced { film.record("left", 30, "L2") } else { film.remove("left") },
        () => tasks.map_index(9, i => film.ann.get(paths[i % 3])),
      )
    })

    expect not replies.any(reply => reply.status() == 500) and not since.was_logged("damaged")
  })
}

test "a channel on a bad sector is named" {
  faults = List.filled_by(2, n => "error(Disk.read_at_yielding, {n + 1}, failed(other))")
  with_server(() => {
    film = Film.stereo()
    reply = simulate(replay: faults.join(", "), () => film.tom.get(film.address()))
    expect is_refused_as_damaged(reply, "left")
  })
}

test "a shortage or a single failed read isn't taken for damage" {
  fault = each(
    "error(Disk.open, 1, failed(too_many))",
    "error(Disk.open, 1, failed(busy))",
    "error(Disk.open, 1, failed(other))",
    "error(Disk.read_at_yielding, 1, failed(other))",
    "error(Disk.open, 1, failed(other)), error(Disk.open, 2, failed(other))",
  )
  with_server(() => {
    film = Film.stereo()
    since = checkpoint()
    reply = simulate(replay: fault, () => film.tom.get(film.address()))
    expect not reply.contains("damaged_channel") and not since.was_logged("damaged")
    expect has_body(film.tom.get(film.address()), 200, "L1R1")
  })
}

// The server waits 100 ms before it tries the disk again, and the edit comes meanwhile.
test "a download that meets an outage of the disk gets 503, unless an edit has overtaken it" {
  (is_current, is_edited) = (each(false, true), each(false, true))
  faults = "error(Disk.open, 1, failed(other)), error(Disk.open, 2, failed(other))"
  with_server(() => {
    film = Film.stereo_draft()
    path = if is_current { film.address() } else { film.plan().text_at("raw.path") }
    (reply, _) = simulate(replay: faults, () => {
      tasks.all(
        () => film.ann.get(path),
        () => {
          wait(20ms)
          if is_edited { film.remove("right") }
        },
      )
    })

    expect match (is_edited, is_current) {
      (false, _) => reply.status() == 503
      (true, false) => is_refused(reply, 410, "arrangement_changed")
      (true, true) => plays(reply, "L1..")
    }
  })
}

test "an unreadable file of checksums fails a download and names no channel, until it's removed" {
  with_server(() => {
    film = Film.stereo_draft()
    checksums = checksums_path(film.piece, "left")
    Mishap.denied.befall(checksums, "")
    reply = film.ann.get(film.address())
    expect reply.status() == 500 and not reply.contains("damaged_channel")

    main_host().edit_disk(disk => disk.denied.clear())
    remove_file(checksums)
    expect has_body(film.ann.get(film.address()), 200, "L1R1") and has_files_for(2)
  })
}

// A piece of one channel named x, with the addresses of its raw file and of its files on the disk.
data Solo { piece: Text, raw: Text, samples: Text, checksums: Text }

fn add_solo(composer: TestClient, samples: [u8]) -> Solo {
  piece = add_piece(composer)
  _ = upload(composer, piece, "x", 0, 0, samples)
  raw = file_path(composer, piece, add_venue(composer, seats_at([0])))
  Solo { piece, raw, samples: samples_path(piece, "x"), checksums: checksums_path(piece, "x") }
}

// Older versions stored the same rows and samples, and no checksums.
fn add_old_solo(composer: TestClient, samples: [u8]) -> Solo {
  solo = add_solo(composer, samples)
  remove_file(solo.checksums)
  solo
}

test "a channel from before there were checksums is sent only if it's as it was uploaded" {
  with_server(() => {
    ann = sign_up("ann")
    (first, second) = (add_old_solo(ann, "L1L2L3L4"), add_old_solo(ann, "R1R2R3R4"))
    kill()
    change_byte(first.samples, 7)
    for _ in 0..2 {
      start([])
      expect has_body(ann.get(second.raw), 200, "R1R2R3R4")
      expect is_refused_as_damaged(ann.get(first.raw), "x")
      expect is_refused_as_damaged(ann.get("/pieces/{first.piece}/channels/x"), "x")
    }

    // An operator restores it from a backup.
    write_file(first.samples, "L1L2L3L4")
    expect has_body(ann.get(first.raw), 200, "L1L2L3L4")
  })
}

test "an older channel that's missing or short answers as any other does, until it's restored" {
  with_server(() => {
    ann = sign_up("ann")
    solo = add_old_solo(ann, noise(1, 10_000))
    remove_file(solo.samples)
    expect is_refused_as_damaged(ann.get(solo.raw), "x")
    write_file(solo.samples, noise(1, 9_000))
    for reply in [ann.get(solo.raw), get_range(ann, solo.raw, "0-1")] {
      expect is_refused_as_damaged(reply, "x")
    }

    write_file(solo.samples, noise(1, 10_000))
    expect has_body(ann.get(solo.raw), 200, noise(1, 10_000))
  })
}

type Loss = removed | emptied | changed | swapped

test "lost checksums are made again, after which new damage spoils only the ranges near it" {
  (loss, samples) = (each(Loss.all), noise(1, 20_000))
  with_server(() => {
    ann = sign_up("ann")
    (solo, other) = (add_solo(ann, samples), add_solo(ann, noise(2, 20_000)))
    match loss {
      :removed => remove_file(solo.checksums)
      :emptied => write_file(solo.checksums, "")
      :changed => change_byte(solo.checksums, 3)
      :swapped => write_file(solo.checksums, read_file_bytes(other.checksums) else [])
    }

    expect has_body(get_range(ann, solo.raw, "0-999"), 206, samples[..1_000])
    power_loss()
    change_byte(solo.samples, 19_999)
    start([])
    expect has_body(get_range(ann, solo.raw, "0-9999"), 206, samples[..10_000])
    expect is_refused_as_damaged(ann.get(solo.raw), "x")
  })
}

test "on a full disk, an older channel is still sent, and still checked" {
  samples = noise(1, 20_000)
  with_server(() => {
    ann = sign_up("ann")
    solo = add_old_solo(ann, samples)
    set_disk_fault(:full)
    expect has_body(ann.get(solo.raw), 200, samples)
    set_disk_fault(:ok)
    change_byte(solo.samples, 0)
    expect has_body(get_range(ann, solo.raw, "10000-"), 206, samples[10_000..])
    expect is_refused_as_damaged(ann.get(solo.raw), "x")
  })
}

test "whatever fails while older channels are first read, no damage is sent and none is imagined" {
  set_time_limit(120s)
  with_server(() => {
    ann = sign_up("ann")
    solos = [add_old_solo(ann, "L1L2"), add_old_solo(ann, "L1L2")]
    change_byte(solos[1].samples, 0)
    since = checkpoint()
    replies = simulate(() => tasks.map_index(4, i => ann.get(solos[i % 2].raw)))

    // A file whose reads keep failing is unreadable, which counts as damage while it lasts.
    was_unreadable = since.was_logged("couldn't read a channel: \"{solos[0].samples}\"")
    for i, reply in replies {
      if reply.end is :status(200) { expect i % 2 == 0 and reply.body == "L1L2" }
      if reply.body.contains("damaged_channel") { expect i % 2 == 1 or was_unreadable }
    }

    expect has_body(ann.get(solos[0].raw), 200, "L1L2")
    expect is_refused_as_damaged(ann.get(solos[1].raw), "x")
  })
}

test "an older channel that's deleted as it's first read leaves no file" {
  set_time_limit(120s)
  with_server(() => {
    ann = sign_up("ann")
    solo = add_old_solo(ann, "L1L2")
    (reply, _) = simulate(only: [], () => {
      tasks.all(() => ann.get(solo.raw), () => ann.delete("/pieces/{solo.piece}"))
    })

    expect has_body(reply, 200, "L1L2") or reply.status() == 404
    wait(10s)
    expect has_files_for(0)
  })
}
