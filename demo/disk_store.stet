// A store that keeps its record in one file. README.md shows it too.

import io
import lockout { Store }

pub data DiskStore { path: Path }

type Changed { held: List<u8>? }

pub DiskStore is Store {
  fn load(self) -> Store.load {
    record = io.read(@path) catch e {
      return if e.reason is :missing { :loaded(none) } else { :failed }
    }

    :loaded(record)
  }

  // Updates take turns, even across processes, and each replaces the whole file and syncs it.
  fn save(self, record: [u8], expected: [u8]?) -> Store.save {
    io.update(@path, held => {
      if held != expected { fail Changed { held } }
      copy record
    }) catch e {
      return if e is Changed(changed) { :changed(changed.held) } else { :failed }
    }

    :saved
  }
}
