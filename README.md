# Concert Files for Any Room

Composers upload a piece as one file of raw samples for each loudspeaker, with its direction and
starting offset. Technicians register a venue's speakers in output order. The server gives each
channel its own speaker, with the least total change of direction, and serves the result as one
interleaved file, raw or WAV. Any byte range is assembled on request, and no combined copy is stored.
Subwoofers are kept for the channels that are meant for them, and a technician can pin any channel to
a speaker.

## Running it

    stet build
    tmp/main

It listens on `HOST` (127.0.0.1) and `PORT` (8080), and keeps its data in the folder `DATA` (data).
If `JOIN_CODE` is set, only people who know it can join. Without it, anyone who can reach the server
can.

In another shell, this puts two channels of two samples each on a venue's three outputs:

```sh
field() { python3 -c "import json, sys; print(json.load(sys.stdin)$1)"; }
site=http://127.0.0.1:8080
token=$(curl -s $site/join --json '{"name": "ann", "password": "a long password"}' | field '["token"]')
api() { curl -s -H "Authorization: Bearer $token" "$site$@"; }

piece=$(api /pieces --json '{"title": "Rain", "sample_rate": 48000, "sample_format": "s16le"}' | field '["id"]')
printf L1L2 | api "/pieces/$piece/channels/left?azimuth=30&offset=0" -T -
printf R1R2 | api "/pieces/$piece/channels/right?azimuth=-30&offset=1" -T -
api /pieces/$piece/publish -X POST

venue=$(api /venues --json '{"name": "Hall", "outputs":
  [{"name": "R", "azimuth": -45}, null, {"name": "L", "azimuth": 45}]}' | field '["id"]')
raw=$(api /pieces/$piece/venues/$venue | field '["raw"]["path"]')
api $raw | tr '\0' .             # ....L1R1..L2R2....
api $raw -r 6-11 | tr '\0' .     # R1..L2
```

## An address that can be written down
`/pieces/:id/venues/:venue/file.wav`, or `file.raw`, gives the file as it's arranged when you ask, so
it can go in a running order or a script. This one command saves `Rain - Hall.wav`:

```sh
curl -fOJ -H "Authorization: Bearer $token" $site/pieces/$piece/venues/$venue/file.wav
```

The name is the piece's title and the venue's name, each cut to 120 bytes. A slash, a backslash, a
control character or one that hides text becomes `_`. That's the full name, which browsers and
`wget --content-disposition` get.

curl also gets `_` for letters such as `ß`, and for most punctuation. Where its name differs from the
full one, it has `-` and six digits before its ending, so `Дождь - Hall.wav` is saved as
`_____ - Hall-3719db.wav`. They're the first six lowercase hex digits of the SHA-256 of the full name
in UTF-8. Equal full names still collide, as when two pieces have one title. curl needs `--clobber`
to replace an earlier download, and would then replace one piece with the other.

An edit changes the bytes at this address, and at a single channel's. So at those, any `Range` but
`bytes=0-` gets 409 `cannot_resume`, unless it comes with `If-Range` or `If-Match`. wget and curl send
neither, so they fail if they try to resume there: discard the partial download, and start again. A
download that's begun at the arrangement's `path` can be resumed, as by `curl -C -` or `wget -c`.

A client that sends the file's `ETag` in one of those headers gets its range, for as long as that's
the current file. After an edit, `If-Match` gets 412, and `If-Range` gets the whole new file. So don't
give wget an `If-Range`, since it would add the end of that file to whatever it had. A single channel
has no `ETag` and is sent whole, so give wget neither header there.

## Subwoofers and pins
A channel and a speaker each have a `kind`, which is `main` unless it's given as `sub`. A channel only
plays on a speaker of its own kind, unless the venue's technician pins it to another. This goes on
from above. It adds a subwoofer and a channel for it, and then pins `left` to the speaker `R`:

```sh
api /pieces/$piece/withdraw -X POST
printf B1B2 | api "/pieces/$piece/channels/lfe?azimuth=0&offset=0&kind=sub" -T -
api /venues/$venue -X PUT --json '{"name": "Hall", "outputs": [{"name": "R", "azimuth": -45},
  {"name": "Sub", "azimuth": 30, "kind": "sub"}, {"name": "L", "azimuth": 45}]}'
play() { api $(api /pieces/$piece/venues/$venue | field '["raw"]["path"]') | tr '\0' .; }
play                             # ..B1L1R1B2L2R2....

api /pieces/$piece/venues/$venue/pins -X PUT --json '{"pins": [{"channel": "left", "speaker": "R"}]}'
play                             # L1B1..L2B2R1....R2
```

The unpinned channels take the free speakers of their own kind, with the least total change. Pins are
for one piece in one venue, and go by exact names. A pin is broken while its channel is gone, or its
speaker's name isn't on exactly one output, and there's no file until that's mended or the pin is
removed.

Once this version has saved a channel, a venue or a pin, earlier ones may refuse the data. So take a
backup before upgrading, if you might go back.

## Backing up and restoring
The store alone has no samples. They're plain files in DATA/channels, with their checksums in
DATA/checksums. So a tool that only copies the store, such as the one that the server's log suggests,
isn't enough. And a copy that's made while the server runs can lose a channel that's replaced
meanwhile, whichever part is copied first.

To back up, **stop the server, and copy all of `DATA`** to a new folder. Then start it again. The `-L`
also copies any subfolder that's linked to another disk.

    cp -RLp data backup

To restore, stop the server, put a copy of the whole backup in place of `DATA`, and start it.

    mv data data.old && cp -Rp backup data

Soon after any start, the log has a line for each channel whose file is missing, with the piece's id
and the file's name in DATA/channels. Nothing is removed, so restore that file or upload the channel
again. Downloading the piece gives the channel's name.

## Routes
All but `/join`, `/login` and `/healthz` need the token that joining or logging in returns.

| Route | What it does |
|-|-|
| `POST /join`, `POST /login` | Takes `name` and `password`, and to join, `code` if the server has a `JOIN_CODE`. `POST /logout` ends the session, and `DELETE /me` the account |
| `POST /pieces` | Starts a draft: `title`, `sample_rate`, and `sample_format` (`s16le`, `s24le`, `s32le` or `f32le`) |
| `PUT /pieces/:id/channels/:name?azimuth=&elevation=&offset=&kind=` | Adds or replaces a draft's channel. The body is all of its samples, with no file header. `GET` returns them, and `DELETE` removes it |
| `POST /pieces/:id/publish`, `…/withdraw` | Shows the piece to every member and fixes it, or makes it a draft again |
| `GET /pieces/:id`, `DELETE /pieces/:id` | Shows the piece and its channels, or deletes them |
| `POST /venues`, `PUT /venues/:id` | Takes `name`, and `outputs` in order: each a speaker's `name`, `azimuth`, `elevation` and `kind`, or null to keep it silent |
| `GET /venues/:id`, `DELETE /venues/:id` | Shows or deletes a venue |
| `GET /pieces`, `/me/pieces`, `/venues` | Lists published pieces, your own, or venues. Takes `limit`, and the last page's `next` as `from` |
| `GET /pieces/:id/venues/:venue` | The arrangement: each output's channel, its change in degrees and whether it's `pinned`, and the `path` and `size` of its `raw` and `wav` files. A broken pin is 409 `broken_pin`, with the first one's `channel`. Too few free speakers of a kind is 409 `unsuitable_venue` |
| `PUT /pieces/:id/venues/:venue/pins` | For the venue's technician. Replaces the piece's `pins` there, each a `channel` and a `speaker`. One that's broken, or repeats either, is 400 `bad_pin`, with its `channel`. `GET` lists them for anyone who can see the piece, and `DELETE` removes them |
| `GET` a file's `path` | The file, or a `Range` of it. If an edit has changed its bytes, 410 `arrangement_changed`: ask for the arrangement again |
| `GET /pieces/:id/venues/:venue/file.raw`, `…/file.wav` | The file as it's arranged now, named for the piece and the venue, or the arrangement's refusal |

Azimuth is in degrees counterclockwise from the front, so 90 is left. Elevation is in degrees up, and
is 0 if it's left out. An offset counts samples. A WAV file of over 4 GiB is RF64.

An upload that may be sent twice, as after a lost reply, should have an `idempotency-key` header, like
any other edit. For a day after it has succeeded, and across restarts, a repeat gets the first reply
and changes nothing, so it can't undo a newer upload. That key with another address, parameters or
samples gets 409 `key_reused`. A refused or unfinished upload doesn't use up its key.

An upload gets 415 `not_raw` if it begins as an audio file does. Counting from 0, that means that
- bytes 0–3 are `RIFF`, `RF64` or `BW64`, and bytes 8–11 are `WAVE`; or
- bytes 0–3 are `FORM`, and bytes 8–11 are `AIFF` or `AIFC`; or
- bytes 0–3 are `fLaC` or `caff`.

Other headers aren't noticed, and true samples that happen to begin so are refused.

A piece has up to 256 channels of up to 4 GiB, with offsets of up to 10^11, and a venue has up to
1,024 outputs. A member may keep 1,000 pieces, 200 venues and 256 GiB of samples.

## Damaged channels
A download checks each 4 KiB page of a channel against a 64-bit checksum (XXH64) before it sends any
of it. If one has changed on the disk, or the channel's file is missing, short or unreadable, the
download gets 500 `damaged_channel`, with the name in `channel`, or breaks off if it has begun. The log
names the file. Upload the channel again, or restore the file, and the same addresses work as before.
This guards against accidents, and not against someone who can rewrite the checksums too.

If a download keeps breaking off, resuming one at the arrangement's `path` names the channel. This
resumes until it gets that reply, and prints it:

```sh
path=$(api /pieces/$piece/venues/$venue | field '["wav"]["path"]')
resume() { api $path -r "$(wc -c < part.wav)-" "$@"; }
: > part.wav
while resume -f >> part.wav; [ $? = 18 ]; do :; done   # 18 means that it broke off
resume                                                 # {"error":"damaged_channel",…,"channel":"left"}
```

A channel that has no checksums, because it's older than they are or they've been lost, is read
through once by the first download that needs it, and compared with the `sha256` of its upload. That
download waits, even if it's a small range. So after upgrading, download each piece once before its
concert.

**What checking costs.** The checksums take 0.4% more disk. A range reads up to 8 KiB more of each
channel that it plays. These times are from one machine of 4 cores, with the files in its cache, and
vary by a third between runs.

| | Before there were checks | Now |
|-|-|-|
| A range of 1,000 bytes | 1 to 6 ms | 1 to 6 ms |
| 20 s of 256 channels (24 bits, 48 kHz), on 256 outputs | 1.7 s | 1.9 s |
| The same on 1,024 outputs | 4.8 s | 2.8 s |
| Downloading a channel of 4 GiB | 1.6 s | 2.3 s |
| Uploading it | 6.5 s | 6.8 s |
| Reading it through, if it has no checksums | | 4 s, once |

## How sure it is
The proofs are about calls that return, and don't say that a valid upload or download succeeds. They
trust the library's sign-in, store, files and HTTP. Those about arranging, files and downloads start
from a given piece, venue, pins and range. That a request is given the right ones is only tested.

**Proved**
- **Arranging.** A piece is refused exactly when it has no channels, a pin is broken, or a kind has
  fewer free speakers than unpinned channels. In an arrangement, each channel is as it was stored,
  its change is the angle to its speaker, and it's marked as pinned exactly if it is. No two unpinned
  channels of one kind could swap speakers so as to keep the total and lower the larger change. The
  proofs take the angles as measured, and assume that measuring one doesn't panic.
- **Pins.** The check of a list finds its first bad or broken pin, and passes a list that has none.
- **The file.** Each sample of each channel is on that channel's output, unaltered, at its offset.
  All else after the header is silence, and the samples end when the last channel does. This and the
  proofs about downloads suppose that the disk still has the samples that were uploaded.
- **WAV headers** give the piece's rate, sample size and kind of number, the number of outputs, and
  the true sizes of the samples and the file.
- **Downloads.** A range of a file is sent as exactly those bytes, so ranges of the same file join. If
  it breaks off, the bytes so far are right. A single channel's download, if it completes, is that
  channel's file from start to end.
- **`file.raw` and `file.wav`.** The download's full name has at most 248 bytes, which leaves room
  for curl's digits. The rule for ranges there allows one only if the request has the file's `ETag`.
  That both addresses use that rule is only tested.
- **Reading the disk.** A read gives bytes that the channel's file really has, or fails, so a file
  that has been cut short is never padded. Working out which samples a range needs gives none that it
  doesn't play. That the range then reads little else is only tested.
- **Uploads.** The upload route adds a channel only after its file is synced, only if it's whole
  samples, and with the direction, offset and kind that were sent. Adding or removing one leaves the
  others alone.
- **Who may change what.** No route changes someone else's piece or venue in the store, or edits a
  piece while it's published. Only a venue's technician changes its pins, except that they may be
  removed once the venue or the piece is gone. That the sample files of a piece are left alone on the
  disk is only tested.
- **Who may see what.** Routes can only see inside someone else's piece by looking it up in
  src/access.stet. A lookup gives the piece and its pins as they're stored, always to its composer, and
  to others exactly when it's published. It gives others the same answer whether or not a draft
  exists. That nothing else in a reply or a list gives away a draft or a withdrawn piece is only
  tested.
- **Joining.** `POST /join` signs someone up only after the check of the join code, and no other
  route signs anyone up with a password. If there is a code, a request without exactly that code fails
  the check. That the right code is accepted is only tested.
- **Long changes.** No change to the store touches more than one piece, even when an account is
  closed.

**Checked on every call,** by a check that's proved to be enough
- Every channel has a speaker of its own: the one that it's pinned to, or else a free one of its kind.
  No other such choice has a lower total change. The proof carries that from the check to the
  arrangement and its file. That the search always passes the check is only tested. If it didn't, the
  request would get 500.
- A read of a channel returns only bytes from pages that were judged to match their checksums, even
  if those had to be made first. Making and comparing the checksums is only tested.

**Checked at every change to the store**
- A member's quotas of pieces, venues and samples.

**Only tested**
- Measuring the angles, and that left and right aren't reversed on the horizon in front.
- The way from a request to the proved code and back: finding an address's piece, venue, pins or
  channel, reading a `Range` and passing it on, writing the arrangement as JSON, and the status and
  headers. src/model.tests compares drawn edits on the whole server with a plain model.
- That each kind's ties are broken as they would be if it were alone, and that data from before kinds
  keeps its addresses and bytes (test/upgrade.py).
- That the pins which are sent are the ones saved, which refusal comes first and what it says, and
  that pins go with their piece or venue.
- The rest of a WAV header: its chunks' names and lengths, its count of frames and its fixed fields.
  No audio player has been tried.
- That the bytes at an arrangement's `path` never change, even if an edit races with a download, and
  that a download which has begun goes on or breaks off as NOTES.md says.
- That `file.raw` and `file.wav` give the current file or the arrangement's refusal, even as an edit
  races with them, that different files have different tags, and what the download is named.
- That a download which is resumed there, or at a single channel, is all of one version or fails.
  test/clients.py tries the real wget and curl.
- That each upload has a file of its own with the bytes that were sent, and that acknowledged
  uploads survive crashes and disk faults, are stored once, and go when deleted, even on a full disk.
- That an upload is made at most once under its key, and that a repeat leaves no file.
- That an upload is refused if its headers say that it's part of a file, compressed or a form, if it
  begins as an audio file, has an unknown parameter or is too late, and that it then leaves no file.
- That damage is found and named, in new channels and older ones, and spares the ranges away from it.
  So is a file that's missing, short or unreadable, but not one that an edit has just removed.
  test/checking.py tests that a range reads little, and an older channel is read through only once.
- That the steps for a backup work (test/backup.py), and that each missing file is logged at a start.
- Reading `JOIN_CODE`, the limit on guesses, and that the code is in no reply or log.
- That all of a closed account goes. slow/close_account.py, which is run by hand, closes the largest
  one while another member works.
