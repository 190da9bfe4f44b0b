// A composer's piece. All of its channels share one sample rate and format.
import error
import ./direction { Direction }
import ./kind { Kind }
import ./samples { Offset, SampleFormat, SampleRate }

pub const max_channels = 256

pub type Title = Text where 1 <= it.char_count() <= 200
pub type ChannelName = Text where 1 <= it.char_count() <= 100

// `id` is the file's name on disk, and is never used for another.
pub data SampleFile { id: Text, size: Size, sha256: Text }

pub data Channel { direction: Direction, offset: Offset, file: SampleFile, kind: Kind = :main }

pub data Piece {
  title: Title,
  sample_rate: SampleRate,
  sample_format: SampleFormat,
  channels: Map<Text, Channel> = Map(),
  // Until this is set, only the composer sees the piece, so nobody plays half of its channels.
  is_published: Bool = false,
}

pub fn Piece.sample_count(self, channel: Channel) -> Size {
  channel.file.size / @sample_format.width
}

pub fn Piece.check_has_channels(self) {
  if @channels.is_empty() {
    fail error.conflict("the piece has no channels", code: "no_channels")
  }
}

fn Piece.check_is_draft(self) {
  if @is_published {
    fail error.conflict("withdraw the piece to change it", code: "published")
  }
}

pub fn Piece.check_can_put(self, name: Str) {
  @check_is_draft()
  if @channels.size >= max_channels and not @channels.has(name) {
    fail error.conflict("a piece has at most 256 channels", code: "too_many_channels")
  }
}

// The rate, the format and every other channel are as they were.
spec fn Piece.differs_only_at(self, was: Piece, name: Str) -> Bool {
  identical(self, Piece { ..was, channels: @channels }) and every other: Text {
    other == name or identical(@channels.get(other), was.channels.get(other))
  }
}

// Adds a channel, or replaces the one that has this name.
pub fn Piece.put_channel(edit self, name: Str, take channel: Channel) {
  claim if succeeds { identical(@channels.get(name), some(channel)) }
  claim if succeeds {
    channel.file.size > 0 and channel.file.size % @sample_format.width == 0
  }

  claim @differs_only_at(old self, name)

  @check_can_put(name)
  size = channel.file.size
  is_whole = size > 0 and size % @sample_format.width == 0
  error.check(is_whole, "the body has to be one or more whole samples", code: "bad_samples")
  @channels[name] = channel
}

// The other channels keep their order.
pub fn Piece.remove_channel(edit self, name: Str) {
  claim if succeeds { not @channels.has(name) }
  claim @differs_only_at(old self, name)

  @check_is_draft()
  if not @channels.has(name) { fail error.not_found() }
  @channels.retain((other, _) => other != name)
}
