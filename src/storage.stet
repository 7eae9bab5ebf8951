// Keeps the book in its folder, as book.json, and never saves over another copy's work.
//
// 1. A copy of the program that may save takes the folder's `lock`, and holds it until it exits.
//    That usually keeps a second copy out. But the lock stays with the folder if that's moved or
//    replaced, and it doesn't stop an edit by hand.
// 2. So each copy also remembers which version of the file it may replace. That's the one that it
//    last read with `load`, or wrote with `save`.
// 3. `save` takes its turn with any other copy's, and looks at the file that's there. It replaces
//    that whole if it's a known version, writes one if there's none, and otherwise fails.
// 4. A write can fail with its file already in place. Until a save succeeds, the versions that
//    such writes may have left are known too.
//
// autosave.stet decides when a change on the screen is saved, and when to try again.
import io
import sha256
import ./book { Book }
import ./book_file

// How long a save waits for another copy's to finish. The screen doesn't respond meanwhile.
const time_for_turn = 1s

pub data Problem { message: Text }

// Keeps other copies out of the folder, until the lock is dropped.
pub fn lock(folder: Path) -> io.Lock {
  {
    io.make_folders(folder)
    io.lock("{folder}/", 0s)
  } catch e {
    if e.reason is :busy {
      fail Problem { message: "the book is open in another window" }
    }

    fail Problem { message: "can't open the book: {e}" }
  }
}

pub fn load(folder: Path) -> Book {
  bytes = io.read("{folder}/book.json") catch e {
    if e.reason is :missing { return Book.new() }
    fail Problem { message: "can't read the book: {e}" }
  }

  KnownVersions.keep_only(fingerprint_of(bytes))
  book_file.decode(bytes) catch e { fail Problem { message: "book.json is damaged: {e.reason}" } }
}

pub fn save(folder: Path, ledger: Book) {
  claim if succeeds {
    any replace_file(_, bytes) returned _ { bytes == book_file.encode(ledger).bytes }
  }

  replace_file(folder, book_file.encode(ledger))
}

fn replace_file(folder: Path, bytes: [u8]) {
  claim if succeeds { io.update_private returned _ }

  var has_begun = false
  io.update_private("{folder}/book.json", wait: time_for_turn, found => {
    claim if succeeds { result == bytes }

    // It's only put in place of a version that this copy has seen.
    claim if succeeds and found is some(saved) {
      last KnownVersions.has(asked) returned true and asked == fingerprint_of(saved)
    }

    if found is some(saved) and not KnownVersions.has(fingerprint_of(saved)) {
      fail Problem { message: "can't save the book: it was changed in another window, or by hand" }
    }

    has_begun = true
    bytes
  }) catch io.Error(e) {
    // The new file may be in place, and the next try mustn't take it for another copy's work.
    if has_begun { KnownVersions.add(fingerprint_of(bytes)) }
    fail Problem { message: "can't save the book: {e}" }
  }

  KnownVersions.keep_only(fingerprint_of(bytes))
}

// Tells one version of the file from another.
pub type Fingerprint = [u8; 32]

fn fingerprint_of(contents: [u8]) -> Fingerprint { sha256.sha256(contents) }

pub shared type Fingerprints { known: List<Fingerprint> = [] }

// This is kept outside the app, since a panic on the screen undoes the app's changes, but no save.
pub shared port KnownVersions = Fingerprints { has, add, keep_only }

pub fn Fingerprints.new() -> Fingerprints { Fingerprints {} }

pub fn Fingerprints.has(self, version: Fingerprint) -> Bool { @known.has(version) }

pub fn Fingerprints.add(edit self, version: Fingerprint) { @known.push_unique(version) }

// Another copy can bring an earlier version back, as by clearing a choice, so those are forgotten.
pub fn Fingerprints.keep_only(edit self, version: Fingerprint) { @known = [version] }
