// Keeps a chase in a file. Every write replaces the file whole, so a crash can't leave half of one.
import error
import io
import ./chase { Chase }
import ./checkpoint

// Never overwrites, so repeating a `start` command can't wipe out the progress that it made.
pub fn create(path: Path, chase: Chase) {
  io.save_new(path, checkpoint.encode(chase)) catch io.Error { reason: :exists, .. } {
    fail error.other("{path} already exists, so resume it or choose another name")
  }
}

pub fn load(path: Path) -> Chase {
  checkpoint.decode(io.read(path)) else fail error.other("{path} is damaged, or isn't a checkpoint")
}

// Another run may have written the file since this one read it, so look before replacing it.
pub fn save(path: Path, chase: Chase) {
  io.update(path, contents => {
    if contents is some(file) and checkpoint.decode(file) is some(saved) {
      if saved.start != chase.start { fail error.other("{path} now holds a different chase") }
      if saved.steps > chase.steps { return copy file }
    }

    checkpoint.encode(chase)
  })
}
