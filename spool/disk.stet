// Reads and writes the files in a queue's folder, whatever they hold.
import grants { Writable }
import io
import ./errors { QueueError, reading }

pub fn read_file(place: Writable, name: Str) -> List<u8> fails QueueError {
  place.readable.read(name) catch cause {
    if cause.reason is :missing | :is_folder { fail QueueError.damaged(name) }
    fail QueueError.unreadable(cause)
  }
}

pub fn list_names(place: Writable) -> List<Text> fails QueueError {
  reading(() => place.readable.list_names("."))
}

// The file's contents are durable when this returns, but not yet its name. `Writable.save` would
// sync the folder for each form, and a stop could leave its dots under a hidden name.
pub fn write_new(edit place: Writable, name: Str, contents: [u8]) fails io.Error {
  // A stray with this name is never written to, as it may be longer, or a link to a file in use.
  file = place.open(name, :create_new, none) catch io.Error { reason: :exists, .. } {
    place.remove(name, durable: false)
    place.open(name, :create_new, none)
  }

  file.write_at(0, contents)
  file.sync()
  file.close()
}
