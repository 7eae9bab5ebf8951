// The versions of the book's file that this copy of the program may save over. Locking the folder
// isn't enough, since another copy can get in once the folder has been moved or replaced.
import sha256

pub type Version = [u8; 32]

pub fn version_of(contents: [u8]) -> Version { sha256.sha256(contents) }

pub shared type Versions { known: List<Version> = [] }

// This is kept outside the app, since a panic on the screen undoes the app's changes, but no save.
pub shared port Seen = Versions { has, add, keep_only }

pub fn Versions.new() -> Versions { Versions {} }

pub fn Versions.has(self, version: Version) -> Bool { @known.has(version) }

pub fn Versions.add(edit self, version: Version) { @known.push_unique(version) }

// Another copy can bring an earlier version back, as by clearing a choice, so those are forgotten.
pub fn Versions.keep_only(edit self, version: Version) { @known = [version] }
