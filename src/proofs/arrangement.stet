// Why routing within groups is the same as keeping the pins and the kinds.
part of arrangement

// Each channel and each speaker has its own direction. It's in the group of the pin that names it,
// or if none does, of its kind.
spec fn are_places(
  intended: [Place],
  outputs: [Place?],
  piece: Piece,
  venue: Venue,
  pins: [Pin],
) -> Bool {
  intended.size == piece.channels.size
    and outputs.size == venue.outputs.size
    and (every channel, entry in piece.channels.entry_list() {
      identical(intended[channel].direction, entry.value.direction)
        and match intended[channel].group {
          :pin(at) => at < pins.size and pins[at].channel == entry.key
          :of_kind(kind) => kind == entry.value.kind and not is_pinned(entry.key, pins)
        }
    })
    and every output, wiring in venue.outputs {
      match (wiring, outputs[output]) {
        (some(speaker), some(place)) => identical(place.direction, direction_of(speaker))
          and match place.group {
            :pin(at) => at < pins.size and pins[at].speaker == speaker.name
            :of_kind(kind) => kind == speaker.kind and is_free(speaker, pins)
          }
        (none, none) => true
        else => false
      }
    }
}

proof fn kind_has_room(
  kind: Kind,
  intended: [Place],
  outputs: [Place?],
  piece: Piece,
  venue: Venue,
  pins: [Pin],
) {
  require are_places(intended, outputs, piece, venue, pins)
  claim has_room(:of_kind(kind), intended, outputs) == has_enough(kind, piece, venue, pins)

  group = Group.of_kind(kind)
  prove intended.map(channel => channel.group == group) == piece.channels.entry_list()
    .map(entry => entry.value.kind == kind and not is_pinned(entry.key, pins))
}

// A sound pin's group has just its channel, and has its speaker.
proof fn pin_has_room(
  channel: Size,
  intended: [Place],
  outputs: [Place?],
  piece: Piece,
  venue: Venue,
  pins: [Pin],
) {
  require are_places(intended, outputs, piece, venue, pins) and pin.are_sound(pins, piece, venue)
  require channel < intended.size
  claim if intended[channel].group is :pin(_) {
    has_room(intended[channel].group, intended, outputs)
  }

  group = intended[channel].group
  if group is :pin(at) {
    prove any output in venue.outputs { output?.name == pins[at].speaker }
  }
}

proof fn choice_keeps_groups(
  choice: [Size],
  intended: [Place],
  outputs: [Place?],
  piece: Piece,
  venue: Venue,
  pins: [Pin],
) {
  require are_places(intended, outputs, piece, venue, pins) and pin.are_sound(pins, piece, venue)
  require is_choice(choice, piece, venue, pins)
  claim routing.is_choice(choice, intended, outputs)
  claim routing.total_chosen(intended, outputs, choice) == total_change(choice, piece, venue)
}
