// Makes drawn edits to a piece and a venue on the real server, and compares each arrangement and
// file with a plain model. The model shares no code with the server.
import sim
import server/scenarios { Reply, TestClient, kill, start }
import ./helpers {
  add_piece, add_venue, get_range, noise, sign_up, upload, venue_json, with_server,
}

with scenarios

// A direction on the horizon, as on a clock's face. With so few, totals often tie.
type Hour = Int where 0 <= it < 12

fn degrees_between(a: Hour, b: Hour) -> Int { 30 * min((a - b).abs(), 12 - (a - b).abs()) }

type Name = viola | bass | horn | flute
type Offset = Int where 0 <= it <= 4
type SampleCount = Int where 1 <= it <= 4
data Recording { hour: Hour, offset: Offset, sample_count: SampleCount }

type Room = List<Hour?> where 1 <= it.size <= 6
type Action = put(Name, Recording) | remove(Name) | rewire(Room) | crash
type Actions = List<Action> where it.size <= 8

table Format | width: Size {
  s16le      | 2
  s24le      | 3
  s32le      | 4
  f32le      | 4
}

data Voice { hour: Hour, offset: Offset, samples: List<u8> }
data Model { width: Size, voices: Map<Text, Voice> = Map(), room: List<Hour?> }

fn azimuths(room: [Hour?]) -> List<Int?> { room.map(output => output.map(hour => 30 * hour)) }

// The least total for these directions, found by trying every free speaker for each.
fn least_total(hours: [Hour], free: [Hour?]) -> Int? {
  hour = hours.first() else return 0
  var totals = List<Int>()
  for output, speaker in free {
    change = degrees_between(hour, speaker else continue)
    rest = least_total(hours[1..], free[..output] + free[output + 1..]) else continue
    totals.push(change + rest)
  }

  totals.min()
}

// Checks the server's arrangement, and returns the voice that it gives to each output.
fn Model.check_plan(self, plan: Reply, least: Int) -> List<Voice?> {
  var played = List<Voice?>(), waiting = copy @voices, total = 0
  for output, speaker in @room {
    if plan.json_at("outputs.{output}.channel") == "null" {
      played.push(none)
      continue
    }

    voice = waiting.swap_remove(plan.text_at("outputs.{output}.channel"))
      else panic("a channel is played twice, or isn't in the piece")
    change = degrees_between(voice.hour, speaker else panic("a bare output plays a channel"))
    expect plan.int_at("outputs.{output}.change") == change
    total += change
    played.push(voice)
  }

  expect waiting.is_empty() and plan.int_at("outputs.size") == @room.size
  expect total == least and plan.int_at("total_change") == least
  played
}

// Starts from silence, and writes each sample where it belongs.
fn Model.interleave(self, played: [Voice?]) -> List<u8> {
  var bytes = List<u8>()
  for output, playing in played {
    voice = playing else continue
    for at, byte in voice.samples {
      frame = voice.offset + at / @width
      bytes.grow_to((frame + 1) * played.size * @width, 0)
      bytes[(frame * played.size + output) * @width + at % @width] = byte
    }
  }

  bytes
}

// Returns the raw file's address and bytes, unless the piece is rightly refused.
fn Model.check_files(self, member: TestClient, plan: Reply) -> (Text, List<u8>)? {
  least = least_total(@voices.values().map(voice => voice.hour), @room)
  if @voices.is_empty() or least is none {
    expect plan.status() == 409
    expect plan.text_at("error") == if least is none { "unsuitable_venue" } else { "no_channels" }
    return none
  }

  bytes = @interleave(@check_plan(plan, try least))
  (path, split) = (plan.text_at("raw.path"), 1 + Sim.below(bytes.size - 1))
  expect member.get(path).bytes() == bytes and plan.int_at("raw.size") == bytes.size
  expect get_range(member, path, "0-{split - 1}").bytes() == bytes[..split]
  expect get_range(member, path, "{split}-").bytes() == bytes[split..]

  wav = member.get(plan.text_at("wav.path")).bytes()
  expect wav.size == plan.int_at("wav.size") and wav.le32(76) == u32(bytes.size)
  expect wav[80..] == bytes + List.filled(bytes.size % 2, u8(0))
  (path, bytes)
}

test "arrangements and files agree with a plain model, and no address changes its bytes" (
  format: Format,
  ring: [Hour; 5],
  quartet: [Recording; 4],
  edits: Actions,
) {
  set_time_limit(120s)

  // A few drawn edits seldom build up a piece, so each run begins with a whole one, which is played
  // in two rooms.
  room: Room = [2, none, 10, 6, none, 0]
  opening = Name.all.map(name => Action.put(name, quartet[Int(name)]))
  actions = opening + [Action.rewire(ring.map(hour => some(hour))), :crash] + edits
  with_server(() => {
    ann = sign_up("ann")
    (piece, venue) = (add_piece(ann, format.name), add_venue(ann, azimuths(room)))
    var model = Model { width: format.width, room }
    var served = Map<Text, List<u8>>(), current: Text? = none
    for step, action in actions {
      match action {
        :put(name, Recording { hour, offset, sample_count }) => {
          samples = noise(u64(step), sample_count * format.width)
          expect upload(ann, piece, name.name, 30 * hour, offset, samples).status() < 300
          model.voices[name.name] = Voice { hour, offset, samples }
        }
        :remove(name) => {
          status = if model.voices.swap_remove(name.name) is none { 404 } else { 204 }
          expect ann.delete("/pieces/{piece}/channels/{name.name}").status() == status
        }
        :rewire(outputs) => {
          expect ann.put("/venues/{venue}", venue_json("Hall", azimuths(outputs))).status() == 200
          model.room = outputs
        }
        :crash => {
          kill()
          start([])
        }
      }

      file = model.check_files(ann, ann.get("/pieces/{piece}/venues/{venue}"))

      // A restart breaks every tie the same way.
      if action is :crash { expect file?.0 == current }
      current = file?.0

      for path, _ in served {
        if path != current {
          expect ann.get(path).status() == if file is none { 409 } else { 410 }
        }
      }

      if file is some((path, bytes)) { expect served.get_or_insert(path, bytes) == bytes }
    }
  })
}
