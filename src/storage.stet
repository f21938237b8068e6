// The budget's file, which another copy of the program may be using too.
import io
import json
import ./budget { Budget }

// What the file may hold if nobody else has written it. There's more than one version after a save
// has failed, since a save that fails may still have happened.
pub type Storage { own_versions: List<Frozen<List<u8>>> = [] }

data ChangedElsewhere { contents: List<u8> }

pub fn Storage.new() -> Storage { Storage {} }

// Returns the budget in the file, unless the file holds nothing new or has yet to be created.
pub fn Storage.load_news(edit self, path: Path) -> Budget? {
  contents = io.read(path) catch e {
    if e.reason is :missing and @own_versions.is_empty() { return none }
    fail e
  }

  if @is_own(contents) { none } else { @adopt(contents) }
}

// Saves the budget, unless someone else has saved theirs meanwhile. Then it returns theirs.
pub fn Storage.save(edit self, path: Path, budget: Budget) -> Budget? {
  encoded = Frozen.of("{json.pretty(json.encode(budget))}\n".into_bytes())
  @own_versions.push_unique(encoded)
  io.update(path, had => {
    if had is some(contents) and not @is_own(contents) { fail ChangedElsewhere { contents } }
    encoded.value
  }) catch ChangedElsewhere { contents } {
    return @adopt(contents)
  }

  @own_versions = [encoded]
  none
}

fn Storage.is_own(self, contents: [u8]) -> Bool {
  @own_versions.any(version => version.value == contents)
}

// A file that isn't a budget never becomes our own, so it's never overwritten.
fn Storage.adopt(edit self, contents: [u8]) -> Budget {
  budget = json.decode_saved<Budget>(contents)
  @own_versions = [Frozen.of(copy contents)]
  budget
}
