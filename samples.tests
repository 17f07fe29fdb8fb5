// Generated forms, lines and printers for the tests.
import random
import ./bitmap { Bitmap }
import ./printer { Command, Direction, Firing, Offset, Printer, Profile }

pub const sketch_columns = 200
pub const sketch_rows = 40

type SketchColumn = Int where 0 <= it < sketch_columns
type SketchRow = Int where 0 <= it < sketch_rows

// Solid and speckled patches make heat, and stripes space a pin's dots evenly.
pub type Texture = solid | speckled(u8) | sparse(u8) | striped(Spacing)
type Spacing = Int where 2 <= it <= 12

pub data Patch {
  corner: (SketchColumn, SketchRow),
  opposite: (SketchColumn, SketchRow),
  texture: Texture,
}

type Patches = List<Patch> where it.size <= 6

pub data Sketch { patches: Patches }

pub fn Sketch.dots(self) -> Set<(Int, Int)> {
  var dots = Set<(Int, Int)>()
  for patch in @patches {
    ((x0, y0), (x1, y1)) = (patch.corner, patch.opposite)
    var rng = random.new(if patch.texture is :speckled(seed) | :sparse(seed) { seed } else { 0 })
    for row in min(y0, y1)..=max(y0, y1) {
      for column in min(x0, x1)..=max(x0, x1) {
        is_inked = match patch.texture {
          :solid => true
          :speckled(_) => rng.below(2) == 0
          :sparse(_) => rng.below(40) == 0
          :striped(spacing) => (column + row) % spacing == 0
        }

        if is_inked { dots.add((column, row)) }
      }
    }
  }

  dots
}

pub fn Sketch.bitmap(self) -> Bitmap {
  var bitmap = Bitmap.blank(sketch_columns, sketch_rows)
  for (column, row) in @dots() { bitmap.set(column, row) }
  bitmap
}

// One column of a line, and how far it is from the one before.
pub data Stroke { columns_on: Advance, pins: SomePins }

type Advance = Int where 1 <= it <= 5
type SomePins = u16 where 1 <= it < 512

pub fn firings_of(strokes: [Stroke], direction: Direction) -> List<Firing> {
  var firings = List<Firing>(), column = 0
  for stroke in strokes {
    column += stroke.columns_on
    firings.push(Firing { position: i16(4 * column), pins: stroke.pins })
  }

  if direction is :leftward { firings.reverse() }
  firings
}

// Makes a firing of each column and its pins.
pub fn at_columns(columns: [(Int, u8)]) -> List<Firing> {
  columns.map(((column, pins)) => Firing { position: i16(4 * column), pins })
}

pub fn pins_recover(firings: [Firing], pace: Int, recovery: Int) -> Bool {
  for at, later in firings {
    for earlier in firings[..at] {
      time = (Int(later.position) - Int(earlier.position)).abs() * pace
      if (earlier.pins & later.pins) != 0 and time < recovery { return false }
    }
  }

  true
}

// The figures of a printer that's weak enough for a sketch to overheat it.
pub data Figures {
  offset: Offset,
  fastest_pace: u8,
  move_pace: u8,
  feed_pace: u8,
  start_time: u16,
  recovery: u16,
  strike_heat: u16,
  resume_heat: u16,
  headroom: u16,
}

pub fn Figures.profile(self) -> Profile {
  Profile {
    columns: sketch_columns,
    rows: sketch_rows,
    offset: @offset,
    fastest_pace: Int(@fastest_pace) + 1,
    move_pace: Int(@move_pace) + 1,
    feed_pace: Int(@feed_pace) + 1,
    start_time: @start_time,
    recovery: @recovery,
    strike_heat: @strike_heat,
    resume_heat: @resume_heat,
    heat_limit: Int(@resume_heat) + 9 * Int(@strike_heat) + @headroom,
  }
}

pub fn struck_dots(sheet: Bitmap) -> Set<(Int, Int)> {
  var dots = Set<(Int, Int)>()
  for row in 0..sheet.height {
    for column in 0..sheet.width {
      if sheet.has_dot(column, row) { dots.add((column, row)) }
    }
  }

  dots
}

// A printer that never fails, and writes down what it's sent.
pub data Recorder { sent: List<Text> = [] }

pub Recorder is Printer {
  fn run(edit self, command: Command) -> Printer.run {
    @sent.push(match command {
      :pass(pass) => {
        firings = pass.firings.map(firing => "{firing.position}:{firing.pins}").join(" ")
        "{pass.direction} at {pass.pace}: {firings}"
      }
      else => "{command}"
    })

    :done
  }
}
