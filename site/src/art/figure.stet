// A setter, who stands behind the bench. The origin is where they lean on its top.
import ../crew { Hat, Worker }
import ../geometry/vector { Vector }
import ./pen { Pen }

const dark = "#362b25"
const arm_length = 78.0

pub type Mood = content | busy | worried | resting

// `reach` is where the working hand is trying to get to.
pub data Stance { mood: Mood, reach: Vector, bob: F64 }

pub const resting_hand = Vector(-32.0, 0.0)

fn Stance.lean(self) -> Vector {
  stretch = @reach - resting_hand
  Vector(stretch.x * 0.35, max(stretch.y, 0.0) * 0.15 + @bob)
}

pub fn body(pen: Pen, worker: Worker, stance: Stance) {
  pen.at(stance.lean(), () => {
    pen.shape("M-29 30 L-28 -28 Q-27 -46 -8 -48 H8 Q27 -46 28 -28 L29 30Z", worker.shirt)
    pen.shape("M-15 -27 H15 L21 30 H-21Z", "#8a6747")
    pen.curve("M-13 -27 L-15 -46 M13 -27 L15 -46", "#8a6747", 3.5)
    pen.oval(0.0, -47.0, 7.5, 7.0, worker.skin)
    pen.at(Vector(0.0, -66.0), angle: stance.lean().x / 200.0, () => head(pen, worker, stance.mood))
  })
}

// The arms come over the top of the bench, so they're drawn after it.
pub fn arms(pen: Pen, worker: Worker, stance: Stance) {
  trowel_hand = Vector(30.0 + stance.lean().x, -2.0)
  pen.at(trowel_hand, () => {
    pen.curve("M-4 0 L14 -3", "#6d4223", 4.5)
    pen.shape("M14 -3 L20 -11 L42 -5 L22 4Z", "#aab2b8")
  })

  arm(pen, worker, stance.lean() + Vector(23.0, -36.0), trowel_hand, 16.0)
  arm(pen, worker, stance.lean() + Vector(-23.0, -36.0), stance.reach, -16.0)
}

fn arm(pen: Pen, worker: Worker, shoulder: Vector, goal: Vector, bend: F64) {
  hand = shoulder + (goal - shoulder).unit() * min(shoulder.distance_to(goal), arm_length)
  elbow = shoulder.toward(hand, 0.55) + Vector(bend, 0.0)
  pen.line([elbow, hand], worker.skin, 9.0)
  pen.line([shoulder, elbow], worker.shirt, 13.0)
  pen.disc(hand.x, hand.y, 6.5, worker.skin)
}

fn head(pen: Pen, worker: Worker, mood: Mood) {
  pen.oval(0.0, -2.0, 21.0, 18.0, worker.hair)
  if worker is :nuria { pen.curve("M-17 0 Q-25 14 -19 30", worker.hair, 8.0) }
  pen.oval(0.0, 1.0, 17.0, 18.0, worker.skin)
  for x in [-10.5, 10.5] { pen.disc(x, 7.0, 3.6, "rgb(225 80 60 / 0.22)") }
  pen.curve(eyes(mood), dark, if mood is :resting { 1.5 } else { 3.4 })
  pen.curve(mouth(mood), dark, 1.6)
  if worker is :pau | :jordi {
    pen.shape("M0 5 Q-8 3 -11 10 Q-4 11 0 8 Q4 11 11 10 Q8 3 0 5Z", worker.hair)
  }

  hat(pen, worker.hat)
}

table eyes(mood: Mood) -> Str {
  :resting => "M-9 0 q2.5 3 5 0 M4 0 q2.5 3 5 0"
  :busy    => "M-7 2 v0.5 M6 2 v0.5"
  else     => "M-6.5 -1 v1.5 M6.5 -1 v1.5"
}

table mouth(mood: Mood) -> Str {
  :busy    => "M-2.5 13 h5"
  :worried => "M-4 14.5 q4 -4 8 0"
  else     => "M-4.5 11.5 q4.5 4.5 9 0"
}

fn hat(pen: Pen, kind: Hat) {
  match kind {
    :straw => {
      pen.oval(0.0, -12.0, 32.0, 6.5, "#dcae55")
      pen.shape("M-16 -13 Q-15 -30 0 -30 Q15 -30 16 -13Z", "#ecc673")
      pen.curve("M-14.5 -15 H14.5", "#c9402c", 4.0)
    }
    :beret => {
      pen.oval(-3.0, -16.0, 23.0, 8.5, "#2e2c3a", angle: -0.15)
      pen.curve("M-4 -24 l1 -4", "#2e2c3a", 2.5)
    }
    :scarf => {
      pen.shape("M-21 -2 Q-22 -25 0 -25 Q22 -25 21 -2 Q0 -16 -21 -2Z", "#f0a223")
      pen.shape("M10 -22 Q12 -38 22 -32 Q20 -25 14 -21 Q30 -27 29 -17Z", "#d9821a")
    }
    :cap => {
      pen.shape("M-20 -8 Q-20 -25 2 -24 Q20 -23 20 -8Z", "#7b6a58")
      pen.oval(6.0, -9.0, 21.0, 3.6, "#5d4f41")
    }
  }
}
