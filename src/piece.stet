// A composer's piece. All of its channels share one sample rate and format.
import ./samples { SampleFormat, SampleRate }

pub type Title = Text where 1 <= it.char_count() <= 200

pub data Piece { title: Title, sample_rate: SampleRate, sample_format: SampleFormat }
