// Why the cheapest assignment is the routing with the least total change. `wired` lists the outputs
// that have speakers, so it turns a speaker's number into its output's.
part of routing

spec fn are_changes(costs: Costs, intended: [Place], outputs: [Place?], wired: [Size]) -> Bool {
  every channel in 0..intended.size {
    every speaker, output in wired {
      if suits(intended, outputs, channel, output) {
        cost_of(costs, channel, speaker) == change_on(intended, outputs, channel, output)
      }
    }
  }
}

spec fn speakers_of(choice: [Size], wired: [Size]) -> List<Size> {
  choice.map(output => Size.of(wired.find(output) else 0) else 0)
}

proof fn choice_is_assignment(
  costs: Costs,
  intended: [Place],
  outputs: [Place?],
  wired: [Size],
  choice: [Size],
) {
  require is_choice(choice, intended, outputs) and are_changes(costs, intended, outputs, wired)
  require wired.size <= 1 << 48 and every output in choice { wired.has(output) }
  claim is_assignment(speakers_of(choice, wired), intended.size, wired.size)
  claim total_cost(costs, speakers_of(choice, wired)) == total_chosen(intended, outputs, choice)

  speakers = speakers_of(choice, wired)
  prove every channel, speaker in speakers {
    speaker < wired.size and wired[speaker] == choice[channel]
  }
}

proof fn playing_adds(
  intended: [Place],
  outputs: [Place?],
  played: [Size?],
  output: Size,
  channel: Size,
) {
  require output < played.size and played[output] is none
  claim changes_played(intended, outputs, played.with_item_at(output, channel)).sum()
    == changes_played(intended, outputs, played).sum()
      + change_on(intended, outputs, channel, output)

  before = changes_played(intended, outputs, played)
  prove changes_played(intended, outputs, played.with_item_at(output, channel))
    == before.with_item_at(output, change_on(intended, outputs, channel, output))
}
