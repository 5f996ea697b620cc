import lockout { Controllers, StoredTracker }
import sim
import system { FakeDisk }

with lockout
with Fs, Disk, FileInfo, FileControl = FakeDisk.new()

fn start() -> StoredTracker { StoredTracker(["power", "water"]) }

test "a tracker on disk carries on after a restart, and the older one can't save" {
  with Store = DiskStore { path: "register" } {
    var older = start()
    older.apply_lock("main", "ana")
    Controllers.apply(:go_offline("power"))
    expect start().tracker.lock_tags("main") == ["ana"]
    expect older.release_lock("main", "ana") fails :taken_over
  }
}

test "an empty file is a damaged record, and not a missing one" {
  Fs.files["register"] = []
  with Store = DiskStore { path: "register" } { expect start() fails :damaged_record }
}

// It's outside the simulated program, so a crash doesn't lose it.
type Tags { tags: Set<Text> = Set() }

fn Tags.add(edit self, tag: Str) { @tags.add(tag) }
fn Tags.all(self) -> Set<Text> { @tags }

shared port Accepted = Tags { add, all }

test "no lock that was accepted is lost to a failing disk, a crash or a power cut"
    with Accepted = Tags {} {
  with Store = DiskStore { path: "register" } {
    simulate(() => sim.with_crashes(() => {
      var stored = start() catch _ { return }
      for tag in ["ana", "ben", "cy"] {
        stored.apply_lock("main", tag) catch _ { continue }
        Accepted.add(tag)
      }
    }))

    Disk.restart(Sim.below(9))
    expect Set.of(start().tracker.lock_tags("main")).has_all(Accepted.all())
  }
}
