// Small pictures that are painted once, and then copied onto the bench. A graphics reset can wipe
// them like any other canvas, so they're only kept here, where that's noticed.
import browser
import ../geometry/vector { Vector }
import ../rules/plate { Plate }
import ./ends { End }
import ./pen { Pen }

pub const sharpness = 2.0

pub type Subject = face(Plate) | end(End)
pub data Sheet { pen: Pen, pattern: CanvasPattern }

var painted = Map<Subject, Sheet>()

pub fn get(subject: Subject, size: Vector, paint: fn(Pen)) -> Sheet {
  if @painted.get(subject) is some(sheet) { return sheet }
  pen = Pen.out_of_sight(size, sharpness)
  paint(pen)
  pattern =
    pen.context.create_pattern(pen.context.canvas, "repeat") else panic("the canvas isn't empty")
  @painted[subject] = Sheet { pen, pattern }
  Sheet { pen, pattern }
}

// Draws a picture that may copy from the sheets. Returns false if any of it may be missing.
pub fn draw_whole(pen: Pen, draw: fn()) -> Bool {
  if not pen.is_intact() { return false }

  // The head and the tail are cut from the faces, so one that's wiped may have spoiled others.
  if not are_intact() { @painted.clear() }
  draw()
  pen.is_intact() and are_intact()
}

fn are_intact() -> Bool { @painted.all((_, sheet) => sheet.pen.is_intact()) }
