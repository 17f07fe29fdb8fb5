// What a queue remembers of its forms, apart from their dots.
import bytes { Bytes }
import ../bitmap { Height, Width }

// One of the queue's numbered files, and the checksum of what was written to it.
pub data SavedFile { number: Size, checksum: u64 }

// The dots' file is deleted once the form is complete.
pub data Entry { name: Text, voided: Size, width: Width, height: Height, dots: SavedFile }

pub type Status = waiting | spoiled | complete

// Forms are printed in order, so the complete ones always come first. Nothing is printed while a
// form is spoiled, so there's at most one, and `spoiled` is its position. The rest are waiting.
pub data Progress { completed: Size = 0, spoiled: Size? = none }

pub Progress is Bytes {
  version = 2
  fn upgrade(take old: ProgressV1) -> Progress {
    spoiled = if old.is_next_spoiled { old.completed } else { none }
    Progress { completed: old.completed, spoiled }
  }
}

// In the first release, only the first form that wasn't complete could be spoiled.
data ProgressV1 { completed: Size = 0, is_next_spoiled: Bool = false }
pub ProgressV1 is Bytes

pub fn Progress.status_of(self, at: Int) -> Status {
  if at < @completed { return :complete }
  if @spoiled == at { :spoiled } else { :waiting }
}

// This can be the progress of a queue with this many forms.
pub fn Progress.is_within(self, forms: Int) -> Bool {
  if @spoiled is some(at) { @completed <= at < forms } else { @completed <= forms }
}

// The other forms keep their statuses when the one at this position is taken out.
pub fn Progress.without(self, at: Size) -> Progress {
  Progress {
    completed: if at < @completed { @completed - 1 } else { @completed },
    spoiled: if @spoiled is some(spoiled) and at < spoiled { spoiled - 1 } else { @spoiled },
  }
}

// Every form keeps its status when the one at this position goes just behind the complete ones.
pub fn Progress.with_next(self, at: Size) -> Progress {
  spoiled = @spoiled else return self
  now = if spoiled == at { @completed } else if spoiled < at { spoiled + 1 } else { spoiled }
  Progress { ..self, spoiled: now }
}
