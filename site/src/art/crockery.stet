// Draws pieces of plates. Each plate's face is painted once, and all its pieces are cut from that.
import browser
import ../geometry/pose { Pose }
import ../geometry/vector { Vector }
import ../rules/plate { Plate }
import ../rules/shard { Shard }
import ./patterns
import ./pen { Pen }
import ./sheets

const face_size = Vector(128.0, 128.0)

fn face(plate: Plate) -> CanvasPattern {
  sheet = sheets.get(:face(plate), face_size, pen => {
    pen.at(face_size / 2.0, () => patterns.paint(pen, plate))
  })

  sheet.pattern
}

// Fills an outline with whatever part of a plate would be there, if the plate lay in this pose.
pub fn glaze(pen: Pen, outline: [Vector], plate: Plate, pose: Pose) {
  pen.trace(outline)
  pen.at(pose.apply(-face_size / 2.0), angle: pose.angle, scale: 1.0 / sheets.sharpness, () => {
    pen.context.fill_style = face(plate)
    pen.context.fill()
  })
}

// Draws a shard with its middle at `place`. The higher it's held, the further its shadow falls.
pub fn loose(pen: Pen, shard: Shard, place: Vector, height: F64 = 0.0, turn: F64 = 0.0) {
  pose = Pose.putting(shard.center, place, shard.angle + turn)
  outline = pose.place(shard.piece.outline).corners
  pen.fill(outline.map(it => it + Vector(0.4, 1.0) * (4.5 + height)), "rgb(40 22 8 / 0.28)")
  pen.fill(outline.map(it => it + Vector(0.5, 2.2)), "#e9dcc0")
  glaze(pen, outline, shard.piece.plate, pose)
  pen.outline(outline, "rgb(255 250 235 / 0.7)", 0.9)
  if shard.chalk is some(line) and shard.piece.outline.chord(line) is some(chord) {
    overrun = chord.direction() * 6.0
    mark = [pose.apply(chord.from - overrun), pose.apply(chord.to + overrun)]
    pen.line(mark, "#231a24", 5.5)
    pen.dashed(() => pen.line(mark, "white", 2.6))
  }
}
