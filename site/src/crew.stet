// The four setters, from left to right.
pub type Hat = straw | beret | scarf | cap

pub table Worker | title: Str | skin: Literal | hair: Literal | shirt: Literal | hat: Hat {
  nuria          | "Núria"    | "#e9b48c"     | "#5a3020"     | "#f4efe4"      | :straw
  pau            | "Pau"      | "#f0c5a2"     | "#d9d4cc"     | "#b8553f"      | :beret
  amina          | "Amina"    | "#a56b45"     | "#231a1a"     | "#3f7d76"      | :scarf
  jordi          | "Jordi"    | "#d29a6e"     | "#33241c"     | "#5a72a8"      | :cap
}

pub fn name(setter: Int) -> Str { Worker.all[setter].title }
