// Claims that can't stand on the functions that they're about.
import ./dotmatrix { Bitmap, Driver, Form }
import ./plan/link { too_many_passes }
import ./queue
import ./simulator  // So that the claim at the top of dotmatrix.stet covers these two.

// A panic would leave the clerk with no report. On Driver.print, this claim would also forbid a
// provider to panic, as the simulator is meant to.
pub fn printing_never_panics(edit driver: Driver, forms: [Form]) {
  claim never panics except [too_many_passes]

  driver.print(forms)
}

// A picture may come from a file, so whatever is wrong with it has to be refused, and not crash.
pub fn reading_never_panics(rows: [Str], width: Int, bytes: [u8]) {
  claim never panics

  _ = Bitmap.from_picture(rows) catch _ {}
  _ = Bitmap.from_packed(width, bytes) catch _ {}
}

// The bytes that a queue saves for a form's dots read back as the same dots.
pub proof fn saved_dots_read_back(dots: Bitmap) { claim Bitmap.decode(dots.encode()) == dots }
