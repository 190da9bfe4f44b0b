# Concert Files for Any Room

This server lets a piece for many loudspeakers be played in any room. A composer uploads one file of
raw samples for each channel, with its direction and starting offset. A technician registers a
venue's speakers in output order. The server gives each channel a speaker of its own, with the least
total change of direction, and serves one interleaved file, raw or WAV. It assembles any part of that
file on request, and stores no combined copy.

## Getting started
If nobody runs a server for you, start one here.

    stet build
    tmp/main

The examples run in order in another shell, and need curl 7.82 or later and Python. First join, which
gives you a token. If the server has a join code, send that too, as `code`.

```sh
site=http://127.0.0.1:8080
field() { python3 -c "import json, sys; print(json.load(sys.stdin)$1)"; }
token=$(curl -s $site/join --json '{"name": "ann", "password": "a long password"}' | field '["token"]')
api() { curl -s -H "Authorization: Bearer $token" "$site$@"; }
```

A token lasts 30 days, and a member has 20 at most, so another login ends the least recently used
one. A script's token can therefore end, and the script then gets 401 and has to use `/login`.

## For a composer
Start a draft, upload its channels, and publish it. Each channel here has two 16-bit samples, which
are letters so that you can follow them.

```sh
piece=$(api /pieces --json '{"title": "Rain", "sample_rate": 48000, "sample_format": "s16le"}' | field '["id"]')
printf L1L2 | api "/pieces/$piece/channels/left?azimuth=30&offset=0" -T -
printf R1R2 | api "/pieces/$piece/channels/right?azimuth=-30&offset=1" -T -
printf B1B2 | api "/pieces/$piece/channels/lfe?azimuth=0&offset=0&kind=sub" -T -
api /pieces/$piece/publish -X POST
```

Only you can see a draft. Every member can see a published piece, and you withdraw it to change it.

- **The format** is `s16le`, `s24le`, `s32le` or `f32le`. Send bare samples, since a file that begins
  as WAV, AIFF, FLAC or CAF does gets 415 `not_raw`. Other headers aren't noticed.
- **The azimuth** is in degrees counterclockwise from the front, so 90 is left. An `elevation` is in
  degrees up, and is 0 if it's left out. The offset counts samples. The `kind` is `main`, or `sub` for
  a subwoofer.
- **A channel's name** can't have a slash or an ASCII control character, such as a tab. It can't be
  `.` or `..`, or look like a path that has one, as `a\..` and `..;a` do. Those get 400 `odd_path`.
- **To check an upload,** compare the reply's `sha256` with your file's. The server doesn't check a
  `Content-Digest` or `Content-MD5` header.
- **To retry safely,** give an upload or any other edit an `idempotency-key` header. For a day after
  it has succeeded, a repeat gets the first reply and changes nothing. A different request under that
  key gets 409 `key_reused`.

## For a technician
Register your speakers in output order, with null for an output that stays silent. Then download the
piece. This saves `Rain - Hall.wav`, and `file.raw` gives the same samples with no header.

```sh
venue=$(api /venues --json '{"name": "Hall", "outputs": [{"name": "R", "azimuth": -45}, null,
  {"name": "L", "azimuth": 45}, {"name": "Sub", "azimuth": 0, "kind": "sub"}]}' | field '["id"]')
api /pieces/$piece/venues/$venue/file.wav -fOJ

show() { api "$@" | tr '\0' .; echo; }
show /pieces/$piece/venues/$venue/file.raw    # prints ....L1B1R1..L2B2R2......
```

That address gives the file as it's arranged when you ask, so it can go in a running order. Without
the `/file.wav`, it gives the arrangement, which says what each output plays and how far that has
moved. A venue with too few free speakers of a kind gets 409 `unsuitable_venue`.

### Pinning a channel
A channel plays on a speaker of its own kind, unless you pin it to another. The channels that you
don't pin share the speakers that are left.

```sh
api /pieces/$piece/venues/$venue/pins -X PUT --json '{"pins": [{"channel": "left", "speaker": "R"}]}'
show /pieces/$piece/venues/$venue/file.raw    # prints L1....B1L2..R1B2....R2..
```

Pins are for one piece in one venue, and go by exact names. A pin is broken while its channel is gone,
or its speaker's name isn't on exactly one output. The file then gets 409 `broken_pin`, with the
`channel`, until that's mended or the pin is removed.

### Resuming a download
The arrangement gives each file a `path`, whose bytes never change. Begin there if you want ranges, or
may have to resume with `curl -C -` or `wget -c`. Once an edit has changed the file, its old path gets
410 `arrangement_changed`, so ask for the arrangement again.

```sh
raw=$(api /pieces/$piece/venues/$venue | field '["raw"]["path"]')
show $raw -r 8-15                             # prints L2..R1B2
```

An edit can change the bytes of `file.wav`, `file.raw` or a single channel. So if wget or curl tries
to resume one of those, it gets 409 `cannot_resume`, and you have to discard the partial download.
Other clients can get a range of those two files by sending the `ETag` in `If-Range` or `If-Match`.

**Don't give wget an `If-Range`, or either header for a single channel.** It may then be sent the
whole of a newer file, and would add the end of that to whatever it had.

### The name of a download
Browsers and `wget --content-disposition` get the piece's title and the venue's name. But wget may
cut a long name that isn't ASCII, and drop its ending.

curl gets `_` for letters such as `ß` and for most punctuation, and then six digits to tell such names
apart, so `Дождь - Hall.wav` is saved as `_____ - Hall-3719db.wav`. Two pieces with one title still
get one name. curl only replaces an earlier download if it's given `--clobber`.

### If a channel is damaged
Samples are checked as they're sent. If a channel has been changed or lost on the disk, the download
gets 500 `damaged_channel` with the name in `channel`, or breaks off if it has begun. Once the
composer has uploaded it again, or the operator has restored it, the same addresses work as before.

If a download keeps breaking off, this finds out why. It resumes until it has the whole file, or else
prints the reply that names the channel.

```sh
wav=$(api /pieces/$piece/venues/$venue | field '["wav"]["path"]')
resume() { api $wav -r "$(wc -c < part.wav)-" "$@"; }
: > part.wav
while resume -f >> part.wav; code=$?; [ $code = 18 ]; do :; done    # 18 means that it broke off
[ $code = 0 ] || resume
```

## Routes and limits
All but `/join`, `/login` and `/healthz` need a token. NOTES.md has the finer rules.

| Route | What it does |
|-|-|
| `POST /join`, `POST /login` | Takes `name` and `password`, and returns a `token` |
| `POST /logout`, `DELETE /me` | Ends the token, or closes the account |
| `POST /pieces` | Starts a draft, from a `title`, `sample_rate` and `sample_format` |
| `GET`, `DELETE /pieces/:id` | Shows the piece and its channels, or deletes them |
| `PUT /pieces/:id/channels/:name?azimuth=&elevation=&offset=&kind=` | Adds or replaces a draft's channel. `GET` returns its samples, and `DELETE` removes it |
| `POST /pieces/:id/publish`, `…/withdraw` | Publishes the piece, or makes it a draft again |
| `POST /venues`, `PUT /venues/:id` | Takes a `name` and `outputs`. A speaker has a `name`, `azimuth`, `elevation` and `kind` |
| `GET`, `DELETE /venues/:id` | Shows or deletes a venue |
| `GET /pieces`, `/me/pieces`, `/venues` | Lists published pieces, your own, or venues. Takes a `limit` of 1 to 200, and the last page's `next` as `from` |
| `GET /pieces/:id/venues/:venue` | Gives each output's `channel`, its `change` in degrees and whether it's `pinned`, and the `path` and `size` of the `raw` and `wav` files |
| `GET /pieces/:id/venues/:venue/file.raw`, `…/file.wav` | Gives the file as it's arranged now. A WAV file of over 4 GiB is RF64 |
| `PUT /pieces/:id/venues/:venue/pins` | Replaces the piece's pins, for the venue's technician. `GET` lists them, and `DELETE` removes them |

A piece has up to 256 channels of up to 4 GiB, with offsets of up to 10^11, and a venue has up to
1,024 outputs. A member may keep 1,000 pieces, 200 venues and 256 GiB of samples.

## For the operator
The server listens on `HOST` (127.0.0.1) and `PORT` (8080), and keeps its data in the folder `DATA`
(data). Anyone who can reach it can join, unless you set `JOIN_CODE`.

### Backing up and restoring
To back up, **stop the server, and copy all of `DATA`** to a new folder. The `-L` also copies any
subfolder that's linked to another disk.

    cp -RLp data backup

A copy that's made while the server runs can lose a channel. A tool that only copies the store, such
as the one that the log suggests, gets no samples, since they're plain files in DATA/channels.

To restore, stop the server, put a copy of the whole backup in place of `DATA`, and start it.

    mv data data.old && cp -Rp backup data

Take a backup before an upgrade too, since an earlier version may refuse data that a later one has
saved.

### Damaged files
Soon after any start, the log has a line for each channel whose file is missing, with the piece's id
and the file's name in DATA/channels. It also names the file when a download finds damage. Nothing is
removed, so restore that file, or have the channel uploaded again.

DATA/checksums has a 64-bit checksum (XXH64) for each 4 KiB of samples, which takes 0.4% more disk.
They guard against accidents, and not against someone who can rewrite them too. An unreadable file of
checksums fails a download without naming a channel. Once you remove that file, it's made again.

A channel that has no checksums is read through by the first download that needs it, and compared
with the `sha256` of its upload. That download waits, for about a second for each GiB. So if any
checksums are missing, download each piece once before its concert.

## What is proved, and what is only tested
The proofs are about calls that return, and don't say that a valid upload or download succeeds. They
trust the library's sign-in, store, files and HTTP. Those about arranging, files and downloads start
from a given piece, venue, pins and range, and suppose that the disk still has the samples that were
uploaded. That a request is given the right piece, venue, pins and range is only tested.

**Proved**
- **Arranging.** A piece is refused exactly when it has no channels, a pin is broken, or a kind has
  fewer free speakers than unpinned channels. In an arrangement, each channel is as it was stored,
  its change is the angle to its speaker, and it's marked as pinned exactly if it is. No two unpinned
  channels of one kind could swap speakers so as to keep the total and lower the larger change. The
  proofs take the angles as measured, and assume that measuring one doesn't panic.
- **Pins.** The check of a list finds its first bad or broken pin, and passes a list that has none.
- **The file.** Each sample of each channel is on that channel's output, unaltered, at its offset.
  All else after the header is silence, and the samples end when the last channel does. A WAV header
  gives the piece's rate, sample size and kind of number, the number of outputs, and the true sizes.
- **Downloads.** A range of a file is sent as exactly those bytes, so ranges of the same file join. If
  it breaks off, the bytes so far are right. A single channel's download, if it completes, is that
  channel's whole file. Even a file that has been cut short is never padded, and a range never asks
  for a sample that it doesn't play.
- **`file.raw` and `file.wav`.** The name that the library is given has at most 248 bytes, which
  leaves room for curl's digits. The rule for ranges there allows one only if the request has the
  file's `ETag`. That both addresses use that rule is only tested.
- **Uploads.** The upload route adds a channel only after its file is synced, only if it's whole
  samples, and with the direction, offset and kind that were sent. Adding or removing one leaves the
  others alone.
- **Who may change what.** No route changes someone else's piece or venue in the store, or edits a
  piece while it's published. Only a venue's technician changes its pins, except that they may be
  removed once the venue or the piece is gone. No change touches more than one piece. That a piece's
  files are left alone on the disk is only tested.
- **Who may see what.** Routes can only see inside someone else's piece by a lookup in
  src/access.stet. That gives the piece and its pins as they're stored, always to its composer, and
  to others exactly when it's published. It gives others the same answer whether or not a draft
  exists. That nothing else in a reply gives a draft away is only tested.
- **Joining.** Only `POST /join` signs someone up with a password, and only after the check of the
  join code. If there is a code, a request without exactly that code fails the check. That the right
  code is accepted is only tested.

**Checked on every call**
- Every channel has a speaker of its own: the one that it's pinned to, or else a free one of its kind.
  No other such choice has a lower total change. The check is proved to be enough, but that the
  search always passes it is only tested. If it didn't, the request would get 500.
- A read of a channel returns only bytes from pages that were judged to match their checksums. Making
  and comparing the checksums is only tested.
- A member's quotas are checked at every change to the store.

**Only tested**

Everything else is only tested, mostly by running the whole server on a simulated disk and network.
`stet test --scripts` also tries the built server, with the largest inputs, older data, a backup,
these examples, and the real wget and curl. These are the main things that rest on tests alone:
- Angles are measured correctly, and left and right aren't reversed on the horizon in front.
- Requests are read, and replies are written, as this page says. src/model.tests compares drawn edits
  on the whole server with a plain model.
- The rest of a WAV header is right. No audio player has been tried.
- The bytes at a `path` never change, and a resumed download is all of one version or fails, even if
  an edit races with it.
- An acknowledged upload has the bytes that were sent, survives crashes and disk faults, and is made
  at most once under its key. A refused one leaves no file.
- Damage is found and named, and spares the ranges away from it. A range reads little else.
- Data from older versions keeps its addresses and bytes.
- Guesses at the join code are limited, and the code is in no reply or log.
- All that's deleted leaves the disk. slow/close_account.py, which is run by hand, closes the largest
  account while another member works.
