// Sends a reply that's made from a piece's samples, and decides what it means if some of them can't
// be read.
import error
import server/http { BodyWriter }
import ./piece { Piece }
import ./refusals
import ./sample_files { Unreadable }
import ./state { database }

// A download that's `answered` has its samples, or the name of a damaged channel. One that's
// `interrupted` might work if it were asked for again: a channel has just been replaced or deleted,
// or the disk has some passing trouble. Its route may look at the piece again, and otherwise has to
// fail with that error.
pub type Outcome = answered | interrupted(error.Error)

// `fill` adds the body, from the channels of `piece`.
pub fn send(
  piece: Piece,
  take head: http.Response,
  edit out: http.Stream,
  fill: fn(edit BodyWriter) fails Unreadable | error.Error,
) -> Outcome {
  out.send_with(head, to => fill(edit to)) catch e {
    match e {
      // A file is removed only after the change that takes it out of its piece. So it's only to
      // blame if a piece still has it.
      Unreadable { file_id } => {
        if not database.state().uses_file(file_id) {
          return :interrupted(error.unavailable("a channel's file is gone"))
        }

        report_damage(piece, file_id, edit out)
      }
      error.Error(failure) => {
        if failure.status == 503 { return :interrupted(failure) }
        fail failure
      }
    }
  }

  :answered
}

// Answers with 500, or breaks the download off if it has begun. This can't be a failure, since the
// library wouldn't let one name the channel at that status.
fn report_damage(piece: Piece, file_id: Str, edit out: http.Stream) {
  Log.line("the samples in the file {file_id} are damaged")
  [name] = piece.channels.filter_map((name, channel) => {
    if channel.file.id == file_id { some(name) } else { none }
  }) else panic("a download only reads its own piece's files")

  message = "the channel is damaged, so its composer has to upload it again"
  out.send(refusals.reply_naming_channel(500, "damaged_channel", message, name))
}
