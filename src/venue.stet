// A room's loudspeakers, in the order of its outputs.
import json { Json }
import ./direction { Azimuth, Direction, Elevation }
import ./kind { Kind }

pub const max_outputs = 1_024

pub type Label = Text where 1 <= it.char_count() <= 100

pub data Speaker is Json {
  name: Label,
  azimuth: Azimuth,
  elevation: Elevation = 0.0,
  kind: Kind = :main,
}

pub fn Speaker.direction(self) -> Direction {
  Direction { azimuth: @azimuth, elevation: @elevation }
}

// An output that has no speaker is always silent.
pub type Outputs = List<Speaker?> where 1 <= it.size <= max_outputs

pub data Venue is Json { name: Label, outputs: Outputs }
