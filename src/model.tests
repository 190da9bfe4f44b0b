// Makes drawn edits to a piece, a venue and its pins on the real server, and compares each
// arrangement and file with a plain model. The model shares no code with the server.
import sim
import server/scenarios { Reply, TestClient, kill, start }
import ./helpers {
  Seat, add_piece, add_venue, current_path, get_range, has_body, noise, pins_json, sign_up, upload,
  venue_json, with_server,
}

with scenarios

// A direction on the horizon, as on a clock's face. With so few, totals often tie.
type Hour = Int where 0 <= it < 12

fn degrees_between(a: Hour, b: Hour) -> Int { 30 * min((a - b).abs(), 12 - (a - b).abs()) }

type Name = viola | bass | horn | flute
type Offset = Int where 0 <= it <= 4
type SampleCount = Int where 1 <= it <= 4
data Recording { hour: Hour, offset: Offset, sample_count: SampleCount, is_sub: Bool }

// A speaker is named for its hour, so names are sometimes shared, and rewiring may keep one.
data Box { hour: Hour, is_sub: Bool = false }

type Output = Int where 0 <= it < 6

// A pin to whichever speaker is on this output when it's sent.
data Wish { name: Name, output: Output }

type Wishes = List<Wish> where it.size <= 4

type Action =
  | put(Name, Recording)
  | remove(Name)
  | rewire([Box?; 6], last: Output)
  | pin(Wishes)
  | unpin
  | crash

type Actions = List<Action> where it.size <= 8

table Format | width: Size {
  s16le      | 2
  s24le      | 3
  s32le      | 4
  f32le      | 4
}

data Voice { hour: Hour, offset: Offset, samples: List<u8>, is_sub: Bool }

// Each pin is a channel's name and a speaker's.
data Model {
  width: Size,
  voices: Map<Text, Voice> = Map(),
  room: List<Box?>,
  pins: List<(Text, Text)> = [],
}

fn Box.name(self) -> Text { "at {@hour}" }

fn kind_name(is_sub: Bool) -> Text {
  if is_sub { "sub" } else { "main" }
}

fn seats_in(room: [Box?]) -> List<Seat?> {
  room.map(output => output.map(box => {
    Seat { name: box.name(), azimuth: 30 * box.hour, kind: kind_name(box.is_sub) }
  }))
}

// The channel of the first pin that's bad or broken.
fn Model.first_fault(self, pins: [(Text, Text)]) -> Text? {
  var channels = Set<Text>(), speakers = Set<Text>()
  for (channel, speaker) in pins {
    named = @room.filter_map(output => output).filter(box => box.name() == speaker)
    if not @voices.has(channel)
        or named.size != 1
        or channels.has(channel)
        or speakers.has(speaker) {
      return channel
    }

    channels.add(channel)
    speakers.add(speaker)
  }

  none
}

fn Model.allows(self, name: Text, box: Box) -> Bool {
  for (channel, speaker) in @pins {
    if channel == name { return speaker == box.name() }
  }

  @voices.get(name)?.is_sub == box.is_sub
}

// The least total for these channels, found by trying every speaker that's left and allowed for
// each.
fn Model.least_total(self, names: [Text], free: [Box?]) -> Int? {
  name = names.first() else return 0
  voice = @voices.get(name) else panic("it's in the piece")
  var totals = List<Int>()
  for output, speaker in free {
    box = speaker else continue
    if not @allows(name, box) { continue }
    rest = @least_total(names[1..], free[..output] + free[output + 1..]) else continue
    totals.push(degrees_between(voice.hour, box.hour) + rest)
  }

  totals.min()
}

// Checks the server's arrangement, and returns the voice that it gives to each output.
fn Model.check_plan(self, plan: Reply, least: Int) -> List<Voice?> {
  var played = List<Voice?>(), waiting = copy @voices, total = 0
  for output, speaker in @room {
    is_pinned = speaker is some(box) and @pins.any(pin => pin.1 == box.name())
    expect plan.json_at("outputs.{output}.pinned") == "{is_pinned}"
    if plan.json_at("outputs.{output}.channel") == "null" {
      played.push(none)
      continue
    }

    name = plan.text_at("outputs.{output}.channel")
    voice = waiting.swap_remove(name) else panic("a channel is played twice, or isn't in the piece")
    box = speaker else panic("a bare output plays a channel")
    change = degrees_between(voice.hour, box.hour)
    expect @allows(name, box) and plan.int_at("outputs.{output}.change") == change
    total += change
    played.push(voice)
  }

  expect waiting.is_empty() and plan.int_at("outputs.size") == @room.size
  expect total == least and plan.int_at("total_change") == least
  played
}

// Starts from silence, and writes each sample where it belongs.
fn Model.interleave(self, played: [Voice?]) -> List<u8> {
  var bytes = List<u8>()
  for output, playing in played {
    voice = playing else continue
    for at, byte in voice.samples {
      frame = voice.offset + at / @width
      bytes.grow_to((frame + 1) * played.size * @width, 0)
      bytes[(frame * played.size + output) * @width + at % @width] = byte
    }
  }

  bytes
}

// Returns the raw file's address and bytes, unless the piece is rightly refused.
fn Model.check_files(self, member: TestClient, plan: Reply) -> (Text, List<u8>)? {
  (broken, least) = (@first_fault(@pins), @least_total(@voices.keys(), @room))
  if @voices.is_empty() or broken is not none or least is none {
    expect plan.status() == 409
    if @voices.is_empty() {
      expect plan.text_at("error") == "no_channels"
    } else if broken is some(channel) {
      expect plan.text_at("error") == "broken_pin" and plan.text_at("channel") == channel
    } else {
      expect plan.text_at("error") == "unsuitable_venue"
    }

    return none
  }

  bytes = @interleave(@check_plan(plan, try least))
  (path, split) = (plan.text_at("raw.path"), 1 + Sim.below(bytes.size - 1))
  expect member.get(path).bytes() == bytes and plan.int_at("raw.size") == bytes.size
  expect get_range(member, path, "0-{split - 1}").bytes() == bytes[..split]
  expect get_range(member, path, "{split}-").bytes() == bytes[split..]

  wav = member.get(plan.text_at("wav.path")).bytes()
  expect wav.size == plan.int_at("wav.size") and wav.le32(76) == u32(bytes.size)
  expect wav[80..] == bytes + List.filled(bytes.size % 2, u8(0))
  (path, bytes)
}

// A few drawn edits seldom build up a piece, or pins that work. So each run begins with a whole
// piece of mains, which is played in two rooms. Then it gets its subs, a room that has both kinds
// and no shared name, and two pins.
fn opening(ring: [Hour; 5], quartet: [Recording; 4], first_pin: Wish) -> List<Action> {
  mains = Name.all.map(name => Action.put(name, Recording { ..quartet[Int(name)], is_sub: false }))
  subs = Name.all
    .filter(name => quartet[Int(name)].is_sub)
    .map(name => Action.put(name, quartet[Int(name)]))
  var plain_room: [Box?; 6] = [none; 6], mixed_room: [Box?; 6] = [none; 6]
  for output, hour in ring { plain_room[output] = Box { hour } }
  for output in 0..6 {
    mixed_room[output] = Box { hour: (ring[0] + 5 * output) % 12, is_sub: output <= subs.size }
  }

  second_pin = Wish { name: Name.all[(Int(first_pin.name) + 1) % 4], output: 5 - first_pin.output }
  mains
    + [Action.rewire(plain_room, last: 4), :crash]
    + subs
    + [Action.rewire(mixed_room, last: 5), :pin([first_pin]), :pin([first_pin, second_pin])]
}

test "arrangements and files agree with a plain model, and no address changes its bytes" (
  format: Format,
  ring: [Hour; 5],
  quartet: [Recording; 4],
  first_pin: Wish,
  edits: Actions,
) {
  set_time_limit(120s)

  room: List<Box?> = [
    Box { hour: 2 },
    none,
    Box { hour: 10 },
    Box { hour: 6 },
    none,
    Box { hour: 0 },
  ]
  actions = opening(ring, quartet, first_pin) + edits
  with_server(() => {
    ann = sign_up("ann")
    (piece, venue) = (add_piece(ann, format.name), add_venue(ann, seats_in(room)))
    pins_path = "/pieces/{piece}/venues/{venue}/pins"
    var model = Model { width: format.width, room }
    var served = Map<Text, List<u8>>(), current: Text? = none
    for step, action in actions {
      match action {
        :put(name, Recording { hour, offset, sample_count, is_sub }) => {
          samples = noise(u64(step), sample_count * format.width)
          reply = upload(ann, piece, name.name, 30 * hour, offset, samples, kind_name(is_sub))
          expect reply.status() < 300
          model.voices[name.name] = Voice { hour, offset, samples, is_sub }
        }
        :remove(name) => {
          status = if model.voices.swap_remove(name.name) is none { 404 } else { 204 }
          expect ann.delete("/pieces/{piece}/channels/{name.name}").status() == status
        }
        :rewire(outputs, last) => {
          model.room = copy outputs[..last + 1]
          expect ann.put("/venues/{venue}", venue_json("Hall", seats_in(model.room))).status()
            == 200
        }
        :pin(wanted) => {
          pins: List<(Text, Text)> = wanted.map(wish => {
            speaker = if model.room.get(wish.output) is some(some(box)) {
              box.name()
            } else {
              "nowhere"
            }

            (copy wish.name.name, speaker)
          })

          reply = ann.put(pins_path, pins_json(pins))
          if model.first_fault(pins) is some(channel) {
            expect reply.status() == 400 and reply.text_at("channel") == channel
          } else {
            expect reply.status() == 200
            model.pins = pins
          }
        }
        :unpin => {
          expect ann.delete(pins_path).status() == 204
          model.pins = []
        }
        :crash => {
          kill()
          start([])
        }
      }

      expect ann.get(pins_path).body == pins_json(model.pins)

      // The address that can be written down is asked first, so it can't lean on the arrangement.
      written = ann.get(current_path(piece, venue))
      plan = ann.get("/pieces/{piece}/venues/{venue}")
      file = model.check_files(ann, plan)
      expect match file {
        some((_, bytes)) => has_body(written, 200, bytes)
        none => has_body(written, 409, plan.bytes())
      }

      // A restart breaks every tie the same way.
      if action is :crash { expect file?.0 == current }
      current = file?.0

      for path, _ in served {
        if path != current {
          expect ann.get(path).status() == if file is none { 409 } else { 410 }
        }
      }

      if file is some((path, bytes)) { expect served.get_or_insert(path, bytes) == bytes }
    }
  })
}
