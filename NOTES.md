# Notes

## Rules that must always hold
1. Every sample that I download is exactly the one that was uploaded, and everything else is silence,
   or the download fails. When a channel's samples are lost, I'm told which channel.
2. My channels keep their timing, to the sample.
3. Every channel gets a speaker of its own, or I'm told why there's no file. A pinned channel plays
   on the speaker that I chose, and any other on a speaker of its own kind.
4. No other choice that keeps the pins and kinds would change the directions less in total.
5. Ranges that I download separately join into the same bytes as a full download, even if someone
   edits the piece or the venue meanwhile. At any address, a download that wget or curl resumes, by
   the requests that it makes by itself, is all of one version or fails.
6. The address that I wrote down gives the file as it's arranged when I ask, or tells me why there
   is none.
7. Nobody else can change my piece, my venue or its pins. Nobody else can see my piece before I
   publish it, and pins never give it away.
8. An upload that was acknowledged is never lost, and it's stored only once, however many venues
   play it.
9. A refused upload leaves my piece as it was, and no file behind. One that's repeated under its key
   never undoes a newer one.
10. With a join code set, nobody becomes a member without it.
11. Data that an older version stored keeps its addresses and bytes.

## Other rules
These are the ones that neither SPEC.md nor README.md gives.

### Members
- With `JOIN_CODE` set, a request to join whose `code` isn't exactly that gets 403 `wrong_join_code`,
  whatever else is wrong with it. The code appears in no reply or log, and logging in never needs it.
  An empty setting stops the server from starting.
- An address may try to join 600 times at once, and 600 more each hour, counting wrong codes. Past
  that it gets 429, even with the right code.
- Any member may both upload pieces and register venues, and sees every venue. Someone else's draft
  gets 404, as if it didn't exist.
- Published pieces are listed by the bytes of their titles, and a member's own from the oldest.
- A member may have 300 requests open at once.
- Closing an account deletes its pieces, even published ones, and its venues. The largest account's
  pieces take seconds to go, and their files take minutes.

### Edits and uploads
- The last edit wins, unless it's a repeat under an `idempotency-key`. A `PUT` ignores `If-Match` and
  `If-None-Match`.
- A title has up to 200 characters, and the name of a channel, a speaker or a venue up to 100. A
  longer one gets 400.
- A kind is exactly `main` or `sub`, and anything else gets 400, even an empty one or a null. Left
  out, it's `main`, even when a channel is replaced. So is all that was stored before kinds.
- An upload has to be one or more whole samples, and has to give its azimuth and offset. Any
  parameter but those, the elevation and the kind gets 400, which names the first such one.
- An upload can't be resumed or sent in parts: one with a `Content-Range` gets 400. One that has a
  `Content-Encoding` such as gzip, or is a multipart form, gets 415.
- A body that begins as an audio file is refused as soon as that shows, before the check for whole
  samples, even if it's true samples that happen to begin so. Counting from 0, that means that
  - bytes 0–3 are `RIFF`, `RF64` or `BW64`, and bytes 8–11 are `WAVE`; or
  - bytes 0–3 are `FORM`, and bytes 8–11 are `AIFF` or `AIFC`; or
  - bytes 0–3 are `fLaC` or `caff`.
- An upload may take 8 hours. One that takes longer gets 503.
- An upload under a used key is answered once all of it has arrived, and only a bad name or parameter
  is refused sooner. So a repeat gets the first reply even if the disk or the piece is full, or the
  piece has been published or deleted. If the key expires as the repeat arrives, it gets 503.
- A repeat has to spell its address and parameters as the first request did, in the same order. A key
  outlasts a restart, and a refused or unfinished upload doesn't use it up.
- An upload that would pass the member's quota is refused with 409, once all of it has arrived.
  Members are trusted, so it doesn't count until then.
- On a full disk an upload gets 507, but a composer can still withdraw a piece and delete channels,
  as far as the store's small reserve allows.
- A deleted or replaced channel's file leaves the disk within moments. One whose upload was cut off by
  a crash may stay for 9 hours.

### Arranging
- A piece with no channels can't be published or arranged. A composer can arrange their own draft.
- A change of direction is the angle on the sphere. It's rounded to a millionth of a degree, and so
  are the two directions before it's measured. Distance isn't used.
- The least total stands, even where it puts two neighbors the wrong way round, as it can off the
  horizon.
- Where swapping the speakers of two unpinned channels of one kind would leave the total the same,
  the larger of their two changes is kept as small as it can be. Other ties go by the order of the
  outputs and the order in which the channels were added. So uploading the same channels in another
  order can change one.
- An arrangement, or its file at any address, is refused with `no_channels`, then `broken_pin`, then
  `unsuitable_venue`. That last one counts the unpinned channels and free speakers of each kind
  that's short. Where its speakers stand never makes a venue unsuitable.

### Pins
- A `PUT` of pins is refused with 404, then 403, then 400. A repeat under an `idempotency-key` also
  gets 404 once the piece is hidden.
- A list with a pin that's broken, or that repeats an earlier one's channel or speaker, gets 400
  `bad_pin`. That and `broken_pin` give the `channel` of the first such pin.
- Anyone who can see a piece can list its pins.
- A `DELETE` of pins gets 404 only if the venue doesn't exist. Its technician gets 204 whatever the
  piece, and anyone else 403. It waits for the disk even if there were none, so its time doesn't tell
  a withdrawn piece from a deleted one.
- Pins outlast restarts, withdrawing and replacing a channel, and a broken pin stays in the list.
- Pins go with their piece or their venue. Past 1,000 lists of them, the rest are removed in the
  background, and nobody can read them meanwhile.
- Pins have no quota, since members are trusted.

### Downloads
- The file starts at offset 0, so silence before the earliest channel is kept.
- A WAV file names no speaker positions, so that players keep the venue's output order.
- At an arrangement's `path`, a request for several ranges at once gets the whole file.
- At `file.raw`, `file.wav` or a single channel, any `Range` but `bytes=0-` gets `cannot_resume`, unless
  it comes with `If-Range` or `If-Match`. That's also the answer to a `HEAD`, to several ranges, and to
  a `Range` that makes no sense. It comes after an address's 401, 404 and other 409s, and before any
  damage is found. A single channel has no `ETag`, and is always sent whole.
- `file.raw` and `file.wav` have the same `ETag` as the arrangement's `path`. They heed a `Range` only
  if `If-Range` or `If-Match` is exactly that one tag. An outdated `If-Match` gets 412. With any other
  condition that doesn't, even a range past the end gets the whole file. Any other ending gets 404,
  with or without a token.
- In a download's full name, the title and the venue's name are each cut to 120 bytes. Then a slash, a
  backslash, a control character or one that hides text becomes `_`. Where curl's name differs from
  that, it has `-` and the first six lowercase hex digits of the full name's SHA-256, in UTF-8, before
  its ending.
- If a channel is replaced or deleted before a download of `file.raw` or `file.wav` has begun, the
  answer is the file from before the edit, or whatever a new request would get.
- A download that has begun goes on if its venue or pins are changed or its piece is withdrawn. It
  breaks off if a channel that it still needs is replaced or deleted.

### Damage
- A reply names only the first damaged channel that it needs, whether that has changed, or its file is
  missing, short or unreadable. A range reads up to 8 KiB more of each channel that it plays.
- A range works if each sample that it needs is over 2 MiB from any damage in its own channel. The
  exception is damage from before the channel had checksums, which could be anywhere in it. All of
  that channel fails, until it's uploaded again or its file is restored.
- If a channel's file is too short, what's left of the 4 KiB page that was cut can't be checked, so it
  isn't sent, and nor is any of a short file that has no checksums yet. Bytes that have been added to
  the end of a file are ignored.
- A channel that was just replaced or deleted is never called damaged, and nor is one that can't be
  read for want of descriptors, or because the disk is busy. An error that could be a bad sector or a
  shortage of memory counts as damage if it comes again 100 ms later, while the folder can be opened.
  That isn't remembered, so the next download tries afresh.
- On a full disk, checksums that were made for an older channel are kept only until the next restart.
- The search at a start only finds files that are missing, which includes a link that leads nowhere.
  Other damage shows at a download. A file that can't be looked up gets a line that says why.
