// What a queue remembers of its forms, apart from their dots.
import ../bitmap { Height, Width }

// One of the queue's numbered files, and the checksum of what was written to it.
pub data SavedFile { number: Size, checksum: u64 }

// The dots' file is deleted once the form is complete.
pub data Entry { name: Text, voided: Size, width: Width, height: Height, dots: SavedFile }

pub type Status = waiting | spoiled | complete

// Forms are printed in order, and a voided one keeps its place. So the complete ones always come
// first, only the next can be spoiled, and the rest are waiting.
pub data Progress { completed: Size = 0, is_next_spoiled: Bool = false }

pub fn Progress.status_of(self, at: Int) -> Status {
  if at < @completed { return :complete }
  if at == @completed and @is_next_spoiled { :spoiled } else { :waiting }
}

// This can be the progress of a queue with this many forms.
pub fn Progress.is_within(self, forms: Int) -> Bool {
  if @is_next_spoiled { @completed < forms } else { @completed <= forms }
}
