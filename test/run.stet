// Plays the widest piece in the largest venue, on the built server with real sockets and files.
// PROGRAM is its path, and URL its address.
import exec
import json { Json }
import settings
import tasks
import unix
import web

data Login is Json { name: Text, password: Text }
data Joined is Json { token: Text }
data Saved is Json { id: Text }
data Speaker is Json { name: Text, azimuth: F64 }
data Venue is Json { name: Text, outputs: List<Speaker> }
data File is Json { path: Text, size: Size }
data Arrangement is Json { total_change: F64, wav: File }

fn File.url(self) -> Url {
  Url.inside("/", @path) else panic("a file's path is on this server")
}

const channel_count = 256
const output_count = 1_024
const width = 3
const header_size = 80

// Starts the server, and waits until it says that it's ready.
fn start() -> exec.Child {
  program = settings.program("PROGRAM") else panic("PROGRAM isn't set")
  options = exec.Start { output: :pipe, error: :inherit, overrides: exec.any_environment() }
  :started(server) = exec.start(program, options) else panic("the server didn't start")
  if Exec.stream(server, :output)?.next() is none { panic("the server didn't start") }
  server
}

// Channel n faces n degrees, and the outputs go round the other way in quarters of a degree.
fn output_of(channel: Int) -> Int { output_count - 1 - 4 * channel }

fn offset_of(channel: Int) -> Int { channel * 37 % 1_000 }

fn put_up(api: web.Client, channels: [List<u8>]) -> Arrangement {
  new_piece = `{"title":"Swarm","sample_rate":48000,"sample_format":"s24le"}`
  piece = api.post_json<Saved>("/pieces", new_piece).id
  _ = tasks.map_index(channel_count, channel => {
    _ = api.request(
      "/pieces/{piece}/channels/{channel}?azimuth={channel}&offset={offset_of(channel)}",
      web.Request { method: "PUT", body: :bytes("application/octet-stream", channels[channel]) },
    )
  })

  outputs = List.filled_by(output_count, output => {
    Speaker { name: "{output}", azimuth: F64(output_count - 1 - output) / 4.0 }
  })

  venue = api.post_json<Saved>("/venues", json.encode(Venue { name: "Ring", outputs })).id
  api.get_json<Arrangement>("/pieces/{piece}/venues/{venue}")
}

fn interleaved(channels: [List<u8>]) -> List<u8> {
  var bytes = List<u8>()
  for channel, samples in channels {
    for at, byte in samples {
      frame = offset_of(channel) + at / width
      bytes.grow_to((frame + 1) * output_count * width, 0)
      bytes[(frame * output_count + output_of(channel)) * width + at % width] = byte
    }
  }

  bytes
}

// Downloads the file as ranges, all at once. They line up with neither frames nor blocks.
fn download_in_ranges(api: web.Client, file: File) -> List<u8> {
  step = 1_234_567
  ranges = tasks.map_index(file.size.ceil_div(step), i => {
    range = "bytes={i * step}-{i * step + step - 1}"
    api.request(file.url(), web.Request { headers: [("range", range)] }).body
  })

  ranges.flatten()
}

fn main() {
  url = settings.url("URL") else panic("URL isn't set")
  var api = web.Client { site: web.site(url) }, server = start()
  login = Login { name: "ann", password: "a long password" }
  token = api.post_json<Joined>("/join", json.encode(login)).token
  api.auth = web.bearer_from_secret(copy token, url)

  channels = List.filled_by(channel_count, channel => Random.bytes((2_000 + channel) * width))
  plan = put_up(api, channels)
  if plan.total_change != 0.0 { panic("a channel isn't on the speaker that faces its way") }
  whole = api.get(plan.wav.url()).body
  if whole[header_size..] != interleaved(channels) { panic("the samples are wrong") }

  // The channels are really on the disk.
  _ = exec.stop(server, :kill, 0s)
  server = start()
  if download_in_ranges(api, plan.wav) != whole { panic("the ranges don't join up") }

  // On Windows, :term is a kill.
  stopped = exec.stop(server, :term, 10s)
  if stopped is not :exited(0) and Process.system() is not :windows {
    panic("the server didn't stop cleanly")
  }
}
