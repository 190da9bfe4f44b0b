// An arrangement as a client is shown it.
import json { Json }
import ./arrangement { Arrangement }
import ./concert_file { ConcertFile }
import ./direction

data OutputResponse { output: Int, speaker: Text?, channel: Text?, change: F64?, pinned: Bool }
OutputResponse is Json { writes_null = true }

data FileResponse is Json { path: Text, size: Int }

pub data ArrangementResponse is Json {
  outputs: List<OutputResponse>,
  total_change: F64,
  raw: FileResponse,
  wav: FileResponse,
}

// `path_of` gives a file its address.
pub fn describe(arranged: Arrangement, path_of: fn(ConcertFile) -> Text) -> ArrangementResponse {
  outputs = List.filled_by(arranged.parts.size, output => {
    part = arranged.parts[output]
    OutputResponse {
      output: output + 1,
      speaker: arranged.venue.outputs[output]?.name,
      channel: part?.name,
      change: part.map(playing => direction.degrees(playing.change)),
      pinned: part?.is_pinned == true,
    }
  })

  total_change = direction.degrees(arranged.parts.sum(part => Int(part?.change else 0)))
  ArrangementResponse {
    outputs,
    total_change,
    raw: describe_file(ConcertFile(arranged, :raw), path_of),
    wav: describe_file(ConcertFile(arranged, :wav), path_of),
  }
}

fn describe_file(file: ConcertFile, path_of: fn(ConcertFile) -> Text) -> FileResponse {
  FileResponse { path: path_of(file), size: file.size() }
}
