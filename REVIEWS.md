# Reviews

## 2027-01-09, of 3f70d10
One bug was found. Everything here was seen on the built server, with wget 1.21.3 and curl 7.88.1.

**What I tried**
- 500 drawn pieces and venues, with kinds, pins, ties, the poles and all four formats, against a
  search of every choice and a plain interleaving, whole and by ranges.
- Odd parameters, names, titles, ranges, conditions, pin lists and join codes, uploads that were cut
  short or repeated, and lists a page at a time. A stranger asked for a draft on each route.
- Channels and checksums that were changed, cut, lengthened, swapped, linked, lost and restored.
- Edits and pins racing with downloads, ten kills and stops during uploads, and closing an account
  during one.
- 256 uploads at once, 250 downloads at once on 1,024 outputs, and 18 channels of 4 GiB that had lost
  their checksums.
- wget and curl, with edits and restarts in the middle of a download.

### Bug: plain `wget` saves a mix of two files from `file.wav`, and reports success
**Input.** `ann` publishes Film (s16le), where `left` at 30 is `L1` 10,000,000 times, and `right` at -30
is `R1` as often. `tom`'s Hall has `L` at 30 and `R` at -30. He uses the command that README.md names
for keeping letters such as `ß`, without `-c`. The rate only stands in for a slow link:

    wget --content-disposition --limit-rate=4m --header "Authorization: Bearer $token" \
      $site/pieces/$piece/venues/$venue/file.wav

Two seconds in, `ann` withdraws Film, replaces `left` with `L2` 10,000,000 times, and publishes it.

**The right answer** is the old file, the new file or a failure. NOTES.md's rule 5 says that a download
in parts has the same bytes as a full one even if someone edits meanwhile, and rule 12 that this address
gives the file as it's arranged, or says why not. README.md only warns of `wget -c` and `curl -C -`.

**What happened.** The download broke off, and wget tried again by itself and got 200. It exited with 0,
and `Film - Hall.wav` had the right size, with 2,621,440 frames of `L1R1` and then 7,378,560 of `L2R1`.
The piece never was that. At the arrangement's `path`, the same steps end in 410 and exit code 8.

It was also seen in two other ways, each with exit code 0:
- The composer does nothing. `tom` pins `left` to `R` during the download, and the connection is lost
  (I restarted the server). The saved file begins `L1R1` and ends `R1L1`, so left and right change places
  in the middle of the piece.
- `ann` fetches `/pieces/:id/channels/left` of her draft with wget, and replaces it meanwhile. The saved
  channel is 3,145,728 samples of `L1`, and then `L2`.

### For the owner to decide
These follow README.md or NOTES.md, or aren't ruled out there, but could hurt someone.
1. **`curl -C -` can keep an outdated file without a word.** README.md says not to use it at `file.wav`,
   and that curl would give up. But if the earlier download is whole and an edit has kept its size, as
   replacing `left` above does, curl exits with 0 and leaves the old samples.
2. **Two pieces can get one name from curl.** The titles `Дождь` and `Ветер` both save as
   `_____ - Hall.wav`, so with README.md's `--clobber` the second replaces the first. curl also gets `_`
   for punctuation: `Ann's Study #1` becomes `Ann_s Study _1`.
3. **`file.wav` doesn't name a channel whose damage is far into the file.** With one byte changed in the
   middle of a 10 MB channel, each of wget's 20 tries got 200 and broke off at the same place. At the
   `path`, its second try got the 500.
4. **A script's token doesn't last as its address does.** After 21 more logins by the same member, the
   first token got 401. The server's log says that a member has 20 sessions, of 30 days each. README.md
   gives neither limit.
5. **Other audio files are taken for samples.** Bodies that begin as Wave64, RIFX, Ogg, MP3 (`ID3`) and
   AU files do each got 201, so their headers or compressed bytes would reach a loudspeaker. Wave64 is a
   usual export for long recordings.
