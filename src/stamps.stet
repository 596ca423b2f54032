// Tells whether a folder has changed since it was first seen. Linux gives a folder a new change
// time whenever a name is added to it or taken from it, and when it's moved itself. Unlike the
// modification time, that can't be set back.
import system
import unix

// A folder goes by its device and inode, so one that's moved is still known.
pub type Stamps { changed: Map<(Int, Int), system.FileTime> = Map() }

pub fn Stamps.new() -> Stamps { Stamps {} }

// A walk can meet a folder twice if it's being moved, and the first time is the one that counts.
pub fn Stamps.note(edit self, folder: unix.Metadata) {
  _ = @changed.get_or_insert((folder.device, folder.inode), folder.changed)
}

pub fn Stamps.is_unchanged(self, folder: unix.Metadata) -> Bool {
  @changed.get((folder.device, folder.inode)) == folder.changed
}
