// What can go wrong with a queue's folder.
import io

pub type QueueError =
  | in_use
  | not_a_queue
  | damaged(Text)  // The name of the file that's missing or wrong.
  | unreadable(io.Error)
  | not_saved(io.Error)
  | moved   // The folder or its lock file is no longer the one that was opened.
  | closed  // An earlier call on this queue failed with a QueueError.

QueueError is Shown {
  fn text(self) -> Text {
    match self {
      :in_use => "the queue is already open"
      :not_a_queue => "there's something else in the queue's place"
      :damaged(name) => "the queue is damaged: {name} is missing or has been changed"
      :unreadable(cause) => "the queue couldn't be read: {cause}"
      :not_saved(cause) => "the queue couldn't be saved, and has to be opened again: {cause}"
      :moved => "the queue's folder or its lock file was moved, replaced or deleted, "
        + "so the queue has to be opened again"
      :closed => "the queue has to be opened again"
    }
  }
}

pub fn reading<T: Owned>(work: fn() -> T fails io.Error) -> T fails QueueError {
  work() catch cause { fail QueueError.unreadable(cause) }
}

pub fn saving<T: Owned>(work: fn() -> T fails io.Error) -> T fails QueueError {
  work() catch cause { fail QueueError.not_saved(cause) }
}
