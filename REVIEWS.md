# Reviews

## 2027-01-09, of 3f70d10
One bug was found. Everything here was seen on the built server, with wget 1.21.3 and curl 7.88.1.

**What I tried**
- 500 drawn pieces and venues, with kinds, pins, ties, the poles and all four formats, against a
  search of every choice and a plain interleaving, whole and by ranges.
- Odd parameters, names, titles, ranges, conditions, pin lists and join codes, uploads that were cut
  short or repeated, and lists a page at a time. A stranger asked for a draft on each route.
- Channels and checksums that were changed, cut, lengthened, swapped, linked, lost and restored.
- Edits and pins racing with downloads, ten kills and stops during uploads, and closing an account
  during one.
- 256 uploads at once, 250 downloads at once on 1,024 outputs, and 18 channels of 4 GiB that had lost
  their checksums.
- wget and curl, with edits and restarts in the middle of a download.

### Bug: plain `wget` saves a mix of two files from `file.wav`, and reports success
**Input.** `ann` publishes Film (s16le), where `left` at 30 is `L1` 10,000,000 times, and `right` at -30
is `R1` as often. `tom`'s Hall has `L` at 30 and `R` at -30. He uses the command that README.md names
for keeping letters such as `ß`, without `-c`. The rate only stands in for a slow link:

    wget --content-disposition --limit-rate=4m --header "Authorization: Bearer $token" \
      $site/pieces/$piece/venues/$venue/file.wav

Two seconds in, `ann` withdraws Film, replaces `left` with `L2` 10,000,000 times, and publishes it.

**The right answer** is the old file, the new file or a failure. NOTES.md's rule 5 says that a download
in parts has the same bytes as a full one even if someone edits meanwhile, and rule 12 that this address
gives the file as it's arranged, or says why not. README.md only warns of `wget -c` and `curl -C -`.

**What happened.** The download broke off, and wget tried again by itself and got 200. It exited with 0,
and `Film - Hall.wav` had the right size, with 2,621,440 frames of `L1R1` and then 7,378,560 of `L2R1`.
The piece never was that. At the arrangement's `path`, the same steps end in 410 and exit code 8.

It was also seen in two other ways, each with exit code 0:
- The composer does nothing. `tom` pins `left` to `R` during the download, and the connection is lost
  (I restarted the server). The saved file begins `L1R1` and ends `R1L1`, so left and right change places
  in the middle of the piece.
- `ann` fetches `/pieces/:id/channels/left` of her draft with wget, and replaces it meanwhile. The saved
  channel is 3,145,728 samples of `L1`, and then `L2`.

### For the owner to decide
These follow README.md or NOTES.md, or aren't ruled out there, but could hurt someone.
1. **`curl -C -` can keep an outdated file without a word.** README.md says not to use it at `file.wav`,
   and that curl would give up. But if the earlier download is whole and an edit has kept its size, as
   replacing `left` above does, curl exits with 0 and leaves the old samples.
2. **Two pieces can get one name from curl.** The titles `Дождь` and `Ветер` both save as
   `_____ - Hall.wav`, so with README.md's `--clobber` the second replaces the first. curl also gets `_`
   for punctuation: `Ann's Study #1` becomes `Ann_s Study _1`.
3. **`file.wav` doesn't name a channel whose damage is far into the file.** With one byte changed in the
   middle of a 10 MB channel, each of wget's 20 tries got 200 and broke off at the same place. At the
   `path`, its second try got the 500.
4. **A script's token doesn't last as its address does.** After 21 more logins by the same member, the
   first token got 401. The server's log says that a member has 20 sessions, of 30 days each. README.md
   gives neither limit.
5. **Other audio files are taken for samples.** Bodies that begin as Wave64, RIFX, Ogg, MP3 (`ID3`) and
   AU files do each got 201, so their headers or compressed bytes would reach a loudspeaker. Wave64 is a
   usual export for long recordings.

## 2027-01-09, of e5e747a
No new bug was found. The code is as it was for the review above, so its bug and its questions stand.

**What I tried,** on the built server unless it says otherwise
- Uploads with odd framing, coding and queries, one of over 4 GiB in chunks, repeats under an
  `idempotency-key`, and logging out during one.
- Another member's cursor in each list, and joining again under the name of a closed account.
- A download of 60 GB, downloads at 4 to 96 KB/s for 150 s, and an upload that trickled for 130 s.
- The widest piece with ties everywhere (under 0.1 s to arrange), 200 ranges of it at once, and whether
  a tied arrangement keeps its `path` once the store has been compacted and restarted.
- 300 wide downloads in 256 MB to 2 GB of memory, uploads beside such downloads, and 256 uploads with
  only 1,024 descriptors. The downloads that didn't fit got 503, and no upload left a stray file.
- Read errors from the disk, a lost checksums folder, samples linked to another folder, and restoring a
  copy that was made while the server ran.
- A full disk, in scenes only: logging in, restarting, downloading, deleting, and 40 uploads that fill it.
- README.md's commands, and the names that curl and wget save for odd and long titles.

I couldn't try an audio player or `stet deploy backup`, since this machine has neither.

### For the owner to decide
None of these is ruled out by SPEC.md or NOTES.md, but each could hurt someone.
1. **A backup of a running server can lose a channel, in either order.** README.md says to back up
   DATA/channels and DATA/checksums along with the store, and doesn't say to stop the server. I copied
   those folders, replaced a channel, and copied the store, and then did the same the other way round.
   Each copy started with no word of the loss, and gave 200 for the piece and its arrangement, but 503
   for `file.wav`. It had neither the old channel nor the new one to play.
2. **A missing, short or unreadable channel isn't named, even in the log.** `file.wav` gets 503 "it can't
   be done now" if the file is missing, and 500 "it failed" if it's short. If reading it gives `EIO`, as
   a bad sector does, it gets 503 "it may have been done". The log has neither the channel nor the file.
   So nobody is told which of up to 256 channels to upload again, though rule 12 promises a reason.
   `EIO` from a file of checksums gets that 503 too, though the samples are sound.
3. **A late repeat of an upload undoes a newer one, even under an `idempotency-key`.** `ann` uploads
   `left` as `L1` under the key `a`, then as `L2` under `b`, and then the first request comes again. It
   gets 200, and the channel is `L1`. The same three steps on a venue keep the newer edit. NOTES.md says
   that the last edit wins, but not that uploads ignore the key.
4. **wget cuts a long name that isn't ASCII, and drops `.wav`.** README.md says that it keeps such
   letters. The server's header is right, but wget 1.21.3 saves the second name in the ticket's case 5
   as 60 `ü` and `%2`. `Музыка для восьми громкоговорителей и дождя` in `Большой зал Московской
   консерватории` loses its last word and its ending too. In `Hall`, both titles are saved whole.
5. **An upload's own checksum isn't checked.** One with a wrong `Content-Digest` or `Content-MD5` gets
   200, and replaces the channel. Only comparing the reply's `sha256` would show it.
