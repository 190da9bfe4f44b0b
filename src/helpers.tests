// What the scenes share. They run the real server on a simulated network, disk and clock.
import json { Json }
import random
import server/scenarios { Reply, TestClient, anonymous, as_user, main_host, stored_rows }
import ./main

pub fn with_server(scenario: fn()) { scenarios.run(main.main, scenario) }

pub fn sign_up(name: Str) -> TestClient {
  as_user(name).with_login(anonymous().post("/join", "name={name}&password={name}+password", :form))
}

pub fn log_in(name: Str) -> TestClient {
  as_user(name)
    .with_login(anonymous().post("/login", "name={name}&password={name}+password", :form))
}

pub data Seat is Json { name: Text, azimuth: Int, kind: Text? = none }

// A speaker on the horizon at each azimuth, which it's named for, and a bare output for each none.
pub fn seats_at(azimuths: [Int?]) -> List<Seat?> {
  azimuths.map(output => output.map(azimuth => Seat { name: "at {azimuth}", azimuth }))
}

// The outputs of a small hall, with a subwoofer in front.
pub fn hall() -> List<Seat?> {
  [
    Seat { name: "L", azimuth: 30 },
    Seat { name: "R", azimuth: -30 },
    Seat { name: "C", azimuth: 10 },
    Seat { name: "Sub", azimuth: 0, kind: "sub" },
    none,
    Seat { name: "Solo", azimuth: 90 },
  ]
}

pub fn without_kinds(outputs: [Seat?]) -> List<Seat?> {
  outputs.map(output => output.map(seat => Seat { ..seat, kind: none }))
}

pub fn venue_json(name: Str, outputs: List<Seat?>) -> Text {
  json.object().put("name", name).put("outputs", outputs).finish()
}

// Registers a venue, and returns its id.
pub fn add_venue(technician: TestClient, outputs: List<Seat?>, name: Str? = none) -> Text {
  venue = venue_json(name else "Hall of {technician.name}", outputs)
  technician.post("/venues", venue).text_at("id")
}

// Starts a piece, and returns its id.
pub fn add_piece(
  composer: TestClient,
  sample_format: Str = "s16le",
  rate: Int = 48_000,
  title: Str? = none,
) -> Text {
  piece = json.object()
    .put("title", title else "Rain by {composer.name}")
    .put("sample_rate", rate)
    .put("sample_format", sample_format)
  composer.post("/pieces", piece.finish()).text_at("id")
}

pub fn channel_path(piece: Str, name: Str) -> Text {
  "/pieces/{piece}/channels/{name.percent_encode()}"
}

pub fn upload(
  composer: TestClient,
  piece: Str,
  name: Str,
  azimuth: Int,
  offset: Int,
  samples: [u8],
  kind: Str? = none,
) -> Reply {
  var path = "{channel_path(piece, name)}?azimuth={azimuth}&offset={offset}"
  if kind is some(given) { path += "&kind={given}" }
  composer.call_with_bytes("PUT", path, samples)
}

// Each dot stands for a zero byte.
pub fn with_silence(dotted: Str) -> Text { dotted.replace(".", "\0") }

// Samples that don't repeat, so any that are out of place show.
pub fn noise(seed: u64, size: Size) -> List<u8> {
  var rng = random.new(seed)
  List.filled_by(size, _ => u8(rng.below(256)))
}

// The address of the piece's raw file for this venue.
pub fn file_path(member: TestClient, piece: Str, venue: Str) -> Text {
  member.get("/pieces/{piece}/venues/{venue}").text_at("raw.path")
}

// The address that can be written down.
pub fn current_path(piece: Str, venue: Str, ending: Str = "raw") -> Text {
  "/pieces/{piece}/venues/{venue}/file.{ending}"
}

pub fn get_range(member: TestClient, path: Str, range: Str) -> Reply {
  member.with_header("range", "bytes={range}").get(path)
}

// The head of a request, for a test that paces its own connection.
pub fn request_head(member: TestClient, method: Str, path: Str, body_size: Size = 0) -> Text {
  headers = member.headers.map(((name, value)) => "{name}: {value}\r\n").join("")
  "{method} {path} HTTP/1.1\r\nhost: 127.0.0.1\r\nconnection: close\r\n{headers}"
    + "content-length: {body_size}\r\n\r\n"
}

// Says whether the bytes are right, so that a failure doesn't print megabytes.
pub fn has_body(reply: Reply, status: Int, expected: [u8]) -> Bool {
  reply.end == :status(status) and reply.bytes() == expected
}

pub fn plays(reply: Reply, dotted: Str) -> Bool { has_body(reply, 200, with_silence(dotted)) }

pub fn is_refused(reply: Reply, status: Int, code: Str) -> Bool {
  reply.end == :status(status) and reply.text_at("error") == code
}

// The name as a browser reads it. The header's plain `filename` has only ASCII.
pub fn name_of(reply: Reply) -> Text {
  encoded = reply.header("content-disposition").cut_text("filename*=UTF-8''").1
  encoded?.percent_decode() else panic("the download has no name")
}

pub fn file_id(piece: Str, name: Str) -> Text {
  rows = stored_rows("pieces")
  stored = rows.first_where(row => row.key.contains(piece)) else panic("the piece isn't stored")
  json.parse(stored.value).at("row").at("channels").at(name).at("file").at("id").text()
}

// Where this channel is on the server's disk.
pub fn samples_path(piece: Str, name: Str) -> Text { "data/channels/{file_id(piece, name)}" }

pub fn checksums_path(piece: Str, name: Str) -> Text { "data/checksums/{file_id(piece, name)}" }

// Whether the disk has the samples and the checksums of this many channels, and of no others.
pub fn has_files_for(channel_count: Int) -> Bool {
  paths = main_host().edit_disk(disk => disk.files.keys())
  ["data/channels/", "data/checksums/"].all(folder => {
    paths.count(path => path.contains(folder)) == channel_count
  })
}

// Ann's piece Film and Tom's venue Hall, for tests that need both. Its edits have to succeed.
pub data Film { ann: TestClient, tom: TestClient, piece: Text, venue: Text }

// A draft with no channels, and a venue with these outputs.
pub fn Film.empty(ann: TestClient, tom: TestClient, outputs: List<Seat?>) -> Film {
  Film { ann, tom, piece: add_piece(ann, title: "Film"), venue: add_venue(tom, outputs, "Hall") }
}

// A published piece of four channels. By direction alone, its centre would be on the subwoofer.
pub fn Film.new() -> Film {
  Film.empty(sign_up("ann"), sign_up("tom"), hall()).recorded()
}

// A draft of just `left` and `right`, in a hall of just `L` and `R`.
pub fn Film.stereo_draft() -> Film {
  film = Film.empty(sign_up("ann"), sign_up("tom"), hall()[..2])
  film.record("left", 30, "L1")
  film.record("right", -30, "R1")
  film
}

// The same, but published.
pub fn Film.stereo() -> Film {
  film = Film.stereo_draft()
  film.publish()
  film
}

// Gives the piece its four channels, and publishes it.
pub fn Film.recorded(self) -> Film {
  @record("left", 30, "L1")
  @record("right", -30, "R1")
  @record("centre", 0, "C1")
  @record("lfe", 10, "B1", kind: "sub")
  @publish()
  self
}

// The same piece, in another venue of Tom's.
pub fn Film.in_venue(self, outputs: List<Seat?>) -> Film {
  Film { ..self, venue: add_venue(@tom, outputs, "Hall") }
}

pub fn Film.rewire(self, outputs: List<Seat?>, name: Str = "Hall") {
  expect @tom.put("/venues/{@venue}", venue_json(name, outputs)).status() == 200
}

pub fn Film.record(self, name: Str, azimuth: Int, samples: [u8], kind: Str? = none) {
  expect upload(@ann, @piece, name, azimuth, 0, samples, kind).status() < 300
}

pub fn Film.publish(self) {
  expect @ann.post("/pieces/{@piece}/publish", "").status() == 204
}

pub fn Film.withdraw(self) {
  expect @ann.post("/pieces/{@piece}/withdraw", "").status() == 204
}

pub fn Film.remove(self, name: Str) { expect @ann.delete(@channel(name)).status() == 204 }

pub fn Film.plan(self) -> Reply { @ann.get("/pieces/{@piece}/venues/{@venue}") }

pub fn Film.address(self, ending: Str = "raw") -> Text { current_path(@piece, @venue, ending) }

pub fn Film.channel(self, name: Str) -> Text { channel_path(@piece, name) }

// Whether the arrangement has this total change and this raw file.
pub fn Film.plays(self, total_change: Int, dotted: Str) -> Bool {
  plan = @plan()
  plan.int_at("total_change") == total_change and plays(@ann.get(plan.text_at("raw.path")), dotted)
}

pub fn Film.is_unsuitable(self, message: Str) -> Bool {
  plan = @plan()
  is_refused(plan, 409, "unsuitable_venue") and plan.text_at("message") == message
}

// Each pin is a channel and a speaker.
pub fn pins_json(pins: [(Text, Text)]) -> Text {
  items = pins.map(
    ((channel, speaker)) => json.object().put("channel", channel).put("speaker", speaker).finish()
  )
  "\{\"pins\":[{items.join(",")}]}"
}

pub fn Film.pins_path(self) -> Text { "/pieces/{@piece}/venues/{@venue}/pins" }

pub fn Film.pin(self, pins: [(Text, Text)]) {
  expect has_body(@tom.put(@pins_path(), pins_json(pins)), 200, pins_json(pins))
}

pub fn Film.has_pins(self, pins: [(Text, Text)]) -> Bool {
  has_body(@ann.get(@pins_path()), 200, pins_json(pins))
}
