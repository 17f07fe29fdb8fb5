// Claims that can't stand on the functions that they're about.
import ./dotmatrix { Driver, Form }
import ./plan/link { Link }

// A panic would leave the clerk with no report. On Driver.print, this claim would also forbid a
// provider to panic, as the simulator is meant to.
pub fn printing_never_panics(edit driver: Driver, forms: [Form]) {
  // The link's count of passes would take 2^63 of them to overflow.
  claim never panics except [Link.send]

  driver.print(forms)
}
