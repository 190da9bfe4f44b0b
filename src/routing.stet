// Decides which of a venue's outputs plays each channel.
import ./assignment { Costs }
import ./direction { Direction }

// Returns the channel that each output plays, or none if the venue is unsuitable. `intended` has
// each channel's direction, and `outputs` has that of each output's speaker, if it has one.
pub fn route(intended: [Direction], outputs: [Direction?]) -> List<Size?>? {
  // A venue is unsuitable exactly when it has fewer speakers than there are channels.
  claim (result is none) == (outputs.count(output => output is not none) < intended.size)
  claim if result is some(played) { plays_each_once(played, intended.size, outputs) }

  var wired = List<Size>(), speakers = List<Direction>()
  for output, direction in outputs {
    invariant wired.size == speakers.size == outputs[..output].count(each => each is not none)
    invariant every earlier in wired { earlier < output and outputs[earlier] is not none }
    invariant every b in 0..wired.size {
      every a in 0..b { wired[a] < wired[b] }
    }

    if direction is some(speaker) {
      wired.push(output)
      speakers.push(speaker)
    }
  }

  chosen = try assignment.assign(changes_of_direction(intended, speakers), speakers.size)
  var played = List<Size?>.filled(outputs.size, none)
  for channel, speaker in chosen {
    invariant every earlier in 0..channel { played[wired[chosen[earlier]]] == earlier }
    invariant every output, playing in played {
      if playing is some(earlier) { earlier < channel and wired[chosen[earlier]] == output }
    }

    played[wired[speaker]] = channel
  }

  prove every channel, speaker in chosen { played[wired[speaker]] == channel }
  played
}

// Every channel is played, by only one output, and that output has a speaker.
spec fn plays_each_once(played: [Size?], channel_count: Int, outputs: [Direction?]) -> Bool {
  played.size == outputs.size
    and (every channel in 0..channel_count {
      any playing in played { playing == channel }
    })
    and (every b in 0..played.size {
      every a in 0..b { played[a] is none or played[a] != played[b] }
    })
    and every output, playing in played {
      if playing is some(channel) { channel < channel_count and outputs[output] is not none }
    }
}

fn changes_of_direction(intended: [Direction], speakers: [Direction]) -> Costs {
  claim result.size == intended.size

  points = speakers.map(speaker => speaker.point())
  intended.map(direction => {
    from = direction.point()
    points.map(to => from.angle_to(to))
  })
}
