# Notes

## Open questions about the spec
- **Who may join?** The spec names composers and technicians, but not how they're admitted. Anyone
  who can reach the server may sign up, and any member may both upload pieces and register venues.
  So a published piece can be downloaded by anyone who can reach the server.
- **Can a venue be unsuitable because of where its speakers are?** The spec gives no largest change
  of direction, so only a venue with too few speakers is unsuitable. An arrangement reports each
  channel's change, for the technician to judge.

## Rules that must always hold
1. My samples reach the loudspeaker exactly as I uploaded them, and everything else is silence.
2. My channels keep their timing, to the sample.
3. Every channel gets a speaker of its own, or I'm told that the venue is unsuitable.
4. No other choice of speakers would change the channels' directions less in total.
5. Ranges that I download separately join into the same bytes as a full download, even if someone
   edits the piece or the venue meanwhile.
6. Nobody else can change my piece or my venue, or see my piece before I publish it.
7. An upload that was acknowledged is never lost, and it's stored only once, however many venues
   play it.
