// The storage engine's file. It holds one string of bytes, whose meaning is the caller's business.
import io
import ./plan
import ./recovery { Recovered }

// The file as it was at one moment. Opening verifies every page, so all of them are in memory.
pub type Snapshot { image: List<u8>, pub readonly recovered: Recovered }

pub fn Snapshot.contents(self) -> List<u8> { concat(@recovered.data_pages(@image)) }

// The file appears whole or not at all, and never replaces another.
pub fn create(path: Path, contents: [u8]) { io.save_new(path, plan.first_image(contents)) }

pub fn read(path: Path) -> Snapshot {
  file = io.open(path)
  file.lock(shared: true)
  snapshot_of(file)
}

fn snapshot_of(file: io.File) -> Snapshot {
  if file.stat().kind is not :file { fail file.error(:not_file) }
  image = file.read_all()
  recovered = recovery.recover(image)
  Snapshot { image, recovered }
}
