// Takes 1,000 full pages, and then the largest form, through a queue on a real disk. The times are
// only shown, since they depend on the disk. queue_tests/printing.tests checks the work.
import dotmatrix { Bitmap, Driver, Form, Profile }
import grants
import io
import random
import ../bitmap { max_columns, max_rows }
import ../printer { Command, Printer }
import ../queue { Queue }

type Counter { strikes: Int = 0 }

Counter is Printer {
  fn run(edit self, command: Command) -> Printer.run {
    if command is :pass(pass) {
      @strikes += pass.firings.sum(firing => firing.pins.count_ones())
    }

    :done
  }
}

type WrongResult { title: Text }

WrongResult is Shown {
  fn text(self) -> Text {
    "{@title}: a dot was lost, a form is out of order or isn't complete, or dots were kept"
  }
}

fn print_noise(folder: Path, title: Str, profile: Profile, count: Size) {
  var rng = random.new(1), forms = List<Form>(), dots = 0
  for number in 0..count {
    bytes = List.filled_by(profile.columns / 8 * profile.rows, _ => u8(rng.below(256)))
    dots += bytes.sum(byte => byte.count_ones())
    forms.push(Form { name: "Page {number}", dots: Bitmap.from_packed(profile.columns, bytes) })
  }

  var queue = Queue.open(grants.writable(folder), profile)
  started = Clock.monotonic()
  queue.add(forms)
  queue.close()
  added = Clock.monotonic()
  queue = Queue.open(grants.writable(folder), profile)
  opened = Clock.monotonic()
  urgent = forms[count - 1].name
  queue.put_next(urgent)
  reordered = Clock.monotonic()
  var driver = Driver.new(profile), counter = Counter {}
  with Printer = edit counter { queue.print(edit driver) }
  printed = Clock.monotonic()

  is_right = counter.strikes == dots
    and queue.list().count(form => form.status is :complete) == count
    and queue.list()[0].name == urgent
    and not io.list_names(folder).any(name => name.ends_with(".dots"))
  if not is_right { fail WrongResult { title } }
  Console.print(
    "{title}: added in {(added - started).ms()} ms, opened in {(opened - added).ms()} ms, "
      + "the last put next in {(reordered - opened).micros()} us, "
      + "and printed in {(printed - reordered).micros() / count} us for each form"
  )
}

fn main() {
  io.with_temp_folder(folder => {
    print_noise("{folder}/one", "1 page", Profile {}, 1)
    print_noise("{folder}/many", "1,000 pages", Profile {}, 1000)
    largest = Profile { columns: max_columns, rows: max_rows }
    print_noise("{folder}/largest", "the largest form", largest, 1)
  })
}
