// Where the files are. Each channel's samples are in a file of its own, which never changes once
// it's written, and their checksums are in another of the same name.
import io
import settings

pub data Folders { samples: Path, checksums: Path }

pub fn create() -> Folders {
  data = settings.path("DATA") else "data"
  folders = Folders { samples: "{data}/channels", checksums: "{data}/checksums" }
  io.make_folders(folders.samples)
  io.make_folders(folders.checksums)
  folders
}

pub fn samples_path(id: Str) -> Path { "{settings.Given<Folders>.get().samples}/{id}" }

pub fn checksums_path(id: Str) -> Path { "{settings.Given<Folders>.get().checksums}/{id}" }
