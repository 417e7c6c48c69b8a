// Keeps a chase in a file. Every write replaces the file whole, so a crash can't leave half of one.
import error
import io
import ./chase { Chase }
import ./checkpoint

// Never overwrites, so repeating a `start` command can't wipe out the progress that it made.
pub fn create(path: Path, chase: Chase) {
  claim never uses files except [io.save_new]
  claim before io.save_new(to, file, _) { to == path and checkpoint.decode(file) == chase }
  claim if succeeds { io.save_new returned _ }

  proof checkpoint.a_chase_reads_back(chase)
  io.save_new(path, checkpoint.encode(chase)) catch io.Error { reason: :exists, .. } {
    fail error.other("{path} already exists, so resume it or choose another name")
  }
}

pub fn load(path: Path) -> Chase {
  claim if succeeds {
    any io.read(from, _) returned file { from == path and checkpoint.decode(file) == result }
  }

  checkpoint.decode(io.read(path)) else fail error.other("{path} is damaged, or isn't a checkpoint")
}

// Another run may have written the file since this one read it, so look before replacing it.
// Runs take turns, and this fails if its turn hasn't come within `wait`.
pub fn save(path: Path, chase: Chase, wait: Duration = forever) {
  claim never uses files except [io.update]
  claim if succeeds { io.update(path: path) returned _ }

  io.update(path, wait: wait, contents => {
    claim if succeeds { replacement(contents, chase) == result }

    replacement(contents, chase) else fail error.other("{path} now holds a different chase")
  })
}

// Returns what the file should hold once the chase is saved, or none if it has another chase.
fn replacement(contents: [u8]?, chase: Chase) -> List<u8>? {
  // What's written can be resumed, and loses neither this run's steps nor the file's.
  claim if result is some(file) {
    checkpoint.decode(file) is some(kept)
      and kept.start == chase.start
      and kept.steps >= chase.steps
  }

  claim if result is some(file)
      and contents is some(earlier)
      and checkpoint.decode(earlier) is some(saved) {
    checkpoint.decode(file) is some(kept)
      and kept.start == saved.start
      and kept.steps >= saved.steps
  }

  // Nor is it made up: it's this very chase, or else what the file had, if that's further on.
  claim if result is some(file) {
    checkpoint.decode(file) is some(kept)
      and (kept == chase
        or (kept.steps > chase.steps and contents is some(earlier) and file == earlier))
  }

  claim if result is none {
    contents is some(earlier)
      and checkpoint.decode(earlier) is some(saved)
      and saved.start != chase.start
  }

  if contents is some(file) and checkpoint.decode(file) is some(saved) {
    if saved.start != chase.start { return none }
    if saved.steps > chase.steps { return copy file }
  }

  proof checkpoint.a_chase_reads_back(chase)
  checkpoint.encode(chase)
}
