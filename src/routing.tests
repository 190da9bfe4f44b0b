import random

fn on_horizon(azimuth: F64) -> Place {
  Place { direction: Direction { azimuth, elevation: 0.0 }, group: :of_kind(:main) }
}

fn at(azimuth: Int) -> Place { on_horizon(F64(azimuth)) }

fn route_on_ring(intended: [Int], outputs: [Int?]) -> List<Size?>? {
  route(intended.map(at), outputs.map(output => output.map(at)))
}

test "channels follow their directions, whatever the output order" {
  expect route_on_ring([30, -30], [-45, none, 180, 45]) == [1, none, none, 0]
  expect route_on_ring([175], [120, -170]) == [none, 0]
}

test "two channels with one direction get a speaker each" {
  expect route_on_ring([0, 0], [10, 180, -20]) == [0, none, 1]
}

test "where totals tie, neighbors don't cross" {
  expect route_on_ring([0, 30], [30, 60]) == [0, 1]
  expect route_on_ring([30, 0], [30, 60]) == [1, 0]
  expect route_on_ring([20, 0, 10], [70, 50, 60]) == [0, 1, 2]
}

test "an output with no speaker doesn't make a venue suitable" {
  expect route_on_ring([30, -30], [0, none, none]) is none
}

// The least total for these channels, found by trying every free speaker of its group for each.
fn least_total(intended: [Place], edit free: List<Place?>) -> Int? {
  channel = intended.first() else return 0
  var totals = List<Int>()
  for output in 0..free.size {
    if free[output]?.group != channel.group { continue }
    speaker = free[output].take() else continue
    if least_total(intended[1..], edit free) is some(rest) {
      totals.push(rest + channel.direction.point().angle_to(speaker.direction.point()))
    }

    free[output] = speaker
  }

  totals.min()
}

type FewChannels = List<Place> where it.size <= 5
type FewOutputs = List<Place?> where it.size <= 7

test "no other routing changes the directions less" (intended: FewChannels, outputs: FewOutputs) {
  var free: List<Place?> = copy outputs
  least = least_total(intended, edit free)
  played = route(intended, outputs) else {
    expect least is none
    return
  }

  var total = 0
  for output, playing in played {
    if (playing, outputs[output]) is (some(channel), some(speaker)) {
      expect intended[channel].group == speaker.group
      total += intended[channel].direction.point().angle_to(speaker.direction.point())
    }
  }

  expect total == least
}

// A direction on the horizon, as on a clock's face. With so few, totals often tie.
type Hour = Int where 0 <= it < 12

fn hours_between(a: Int, b: Int) -> Int { min((a - b).abs(), 12 - (a - b).abs()) }

test "no swap keeps the total and lowers the larger change" (
  intended: [Hour; 5],
  speakers: [Hour; 6],
) {
  played = route_on_ring(intended.map(hour => 30 * hour), speakers.map(hour => some(30 * hour)))
    else panic("there are enough speakers")
  pairs = List.filled_by(6, output => played[output].map(i => (intended[i], speakers[output])))
  for (a, of_a) in pairs.filter_map(pair => pair) {
    for (b, of_b) in pairs.filter_map(pair => pair) {
      now = (hours_between(a, of_a), hours_between(b, of_b))
      swapped = (hours_between(a, of_b), hours_between(b, of_a))
      if swapped.0 + swapped.1 == now.0 + now.1 {
        expect max(swapped.0, swapped.1) >= max(now.0, now.1)
      }
    }
  }
}

// What one group's outputs would play if there were no other groups.
fn route_alone(group: Group, intended: [Place], outputs: [Place?]) -> List<Size?>? {
  channels = List.filled_by(intended.size, i => i).filter(i => intended[i].group == group)
  speakers = outputs.map(output => if output?.group == group { output } else { none })
  played = try route(channels.map(i => intended[i]), speakers)
  played.map(playing => playing.map(i => channels[i]))
}

type Count = Int where 0 <= it <= 40

// Having no spare speakers drives the search's prices highest.
test "each group is routed as it would be alone, ties included" (seed: u64, count: Count) {
  var rng = random.new(seed)
  groups = Kind.all.map(kind => Group.of_kind(kind)) + [Group.pin(0), :pin(1)]
  intended = List.filled_by(count, _ => Place {
    ..at(30 * rng.below(3)),
    group: groups[rng.below(groups.size)],
  })

  var outputs = (intended + intended.first_items(each(0, 5))).map(channel => {
    some(Place { ..at(30 * rng.below(12)), group: channel.group })
  })

  rng.shuffle(edit outputs)
  played = route(intended, outputs) else panic("there are enough speakers")
  for group in groups {
    alone = route_alone(group, intended, outputs) else panic("there are enough speakers")
    for output, speaker in outputs {
      if speaker?.group == group { expect played[output] == alone[output] }
    }
  }
}

// From far right to far left, in sevenths of a degree, as on a ring of 7, 14 or 21 speakers.
type Sevenths = Int where -630 <= it <= 630

fn in_front(sevenths: Int) -> Place { on_horizon(F64(sevenths) / 7.0) }

// This is the harm that the rule for ties is there to prevent.
test "in front of the audience, left and right are never reversed" (
  intended: [Sevenths; 4],
  speakers: [Sevenths; 5],
) {
  played = route(intended.map(in_front), speakers.map(speaker => some(in_front(speaker))))
    else panic("there are enough speakers")
  for a, on_a in played {
    for b, on_b in played {
      if (on_a, on_b) is (some(right), some(left)) and intended[right] < intended[left] {
        expect speakers[a] <= speakers[b]
      }
    }
  }
}

// Rounding each angle by itself once made the crossed routing cheaper, by a millionth of a degree.
test "rounding doesn't reverse neighbors" {
  speakers = [-3, 0, -3, 0, -3].map(sevenths => some(in_front(sevenths)))
  played = route([22, 0, 22, 25].map(in_front), speakers) else panic("there are enough speakers")
  expect played.find(1) is some(0 | 2 | 4) and played.find(3) is some(1 | 3)

  // These are neighbors on a ring of 14 speakers.
  expect route([0, 180].map(in_front), [180, 360].map(n => some(in_front(n)))) == [0, 1]
  expect route([0, 180].map(in_front), [360, 540].map(n => some(in_front(n)))) == [0, 1]
}
