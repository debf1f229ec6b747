// A bowl of fruit on a table, in an arched niche.
import random { Rng }
import ../window/glass { Glass }
import ../window/plane { Vec }
import ./scenery { add_leaf }
import ./shapes { Pose, disc, path }
import ./sketch { Sketch, about, in_turn }

table Fruit | label: Str | glass: Glass | top: F64 {
  apple     | "Apple"    | :ruby        | -38.0
  pear      | "Pear"     | :lime        | -84.0
  orange    | "Orange"   | :amber       | -50.0
  quince    | "Quince"   | :gold        | -62.0
  peach     | "Peach"    | :rose        | -42.0
}

table outline(fruit: Fruit) -> Str {
  :apple  => "M 0 -38 C 34 -66 68 -30 54 14 C 40 66 -40 66 -54 14 C -68 -30 -34 -66 0 -38"
  :pear   => "M 0 -84 C 30 -84 22 -44 42 -20 C 92 72 -92 72 -42 -20 C -22 -44 -30 -84 0 -84"
  :orange => "M 0 -50 C 70 -48 70 52 0 54 C -70 52 -70 -48 0 -50"
  :quince => "M 0 -62 C 26 -64 30 -44 44 -26 C 92 76 -92 76 -44 -26 C -30 -44 -26 -64 0 -62"
  :peach  => "M 0 -42 C 62 -68 82 40 0 54 C -82 40 -62 -68 0 -42"
}

table Room | wall: Glass | niche: Glass | halo: Glass | bowl: Glass | trim: Glass | cloth: Glass {
  chapel   | :ruby       | :midnight    | :sky        | :turquoise  | :opal       | :amber
  kitchen  | :teal       | :peach       | :opal       | :cobalt     | :sky        | :ruby
  terrace  | :cobalt     | :sky         | :ice        | :teal       | :opal       | :gold
}

table Arch | outline: Str {
  round    | "M 28 500 L 28 240 C 28 -42 452 -42 452 240 L 452 500"
  pointed  | "M 28 500 L 28 280 C 28 150 130 62 240 12 C 350 62 452 150 452 280 L 452 500"
}

pub fn sketch_fruit(number: Int, edit rng: Rng) -> Sketch {
  room = in_turn(number, Room.all)
  fruits = rng.sample(Fruit.all, 4)
  var sketch = Sketch { title: "{fruits[0].label}, {fruits[3].name} and grapes", ground: room.wall }
  sketch.fill(room.niche, path(in_turn(number, Arch.all).outline))
  sketch.fill(room.halo, disc(Vec(240.0, 244.0), about(edit rng, 128.0, 5.0)))
  add_table(edit sketch, edit rng, room)
  bowl = Pose { at: Vec(about(edit rng, 240.0, 10.0), about(edit rng, 346.0, 6.0)) }
  add_pile(edit sketch, edit rng, fruits, bowl)
  add_bowl(edit sketch, room, bowl)
  add_grapes(edit sketch, Pose {
    at: bowl.place(Vec(about(edit rng, 124.0, 4.0), 4.0)),
    degrees: about(edit rng, -8.0, 8.0),
  })

  sketch
}

// The table's front edge runs right across the window, which is a trap for anyone who traces it.
fn add_table(edit sketch: Sketch, edit rng: Rng, room: Room) {
  for (glass, middle) in [(room.cloth, 462.0), (Glass.umber, 552.0)] {
    top = about(edit rng, middle, 6.0).round()
    sketch.fill(glass, path("M 0 {top} L 480 {top} L 480 600 L 0 600"))
  }
}

// The first fruit goes on top, behind the others, and has the leaf.
fn add_pile(edit sketch: Sketch, edit rng: Rng, fruits: [Fruit], bowl: Pose) {
  places = [
    (Vec(0.0, -112.0), 0.0), (Vec(-92.0, -38.0), -20.0), (Vec(90.0, -46.0), 20.0),
    (Vec(-2.0, -26.0), 0.0),
  ]
  for i, fruit in fruits {
    (place, lean) = places[i]
    pose = Pose {
      at: bowl.place(place),
      scale: about(edit rng, 1.08, 0.05),
      degrees: about(edit rng, lean, 10.0),
    }

    if i == 0 {
      stalk = pose.place(Vec(3.0, fruit.top - 16.0))
      add_leaf(edit sketch, Pose { at: stalk, scale: 0.95, degrees: about(edit rng, -42.0, 8.0) })
    }

    sketch.fill(fruit.glass, pose.path(outline(fruit)))
    sketch.stroke(pose.path("M 0 {fruit.top + 10.0} Q -3 {fruit.top - 4.0} 3 {fruit.top - 16.0}"))
    sketch.stroke(
      pose.path("M -10 {fruit.top + 12.0} Q 0 {fruit.top + 19.0} 10 {fruit.top + 12.0}")
    )
  }
}

fn add_bowl(edit sketch: Sketch, room: Room, pose: Pose) {
  sketch.fill(
    room.trim,
    pose.path("M -24 80 C -18 130 -40 142 -78 156 Q 0 186 78 156 C 40 142 18 130 24 80"),
  )
  basin = pose.path("M -168 -4 Q 0 22 168 -4 C 140 134 -140 134 -168 -4")
  sketch.fill(room.bowl, basin)
  sketch.fill(room.trim, pose.path("M -190 14 Q 0 50 190 14 L 190 -30 L -190 -30"), within: basin)
  for flute in ["M -96 42 Q -84 62 -62 76", "M -44 46 Q -38 68 -28 84", "M 8 46 L 6 86"] {
    sketch.stroke(pose.path(flute))
  }
}

// Three colors are enough for no grape to match its neighbor.
fn add_grapes(edit sketch: Sketch, pose: Pose) {
  colors = [Glass.plum, Glass.violet, Glass.mulberry]
  for row in reverse 0..3 {
    for column in 0..3 - row {
      center = Vec(34.0 * (F64(column) + F64(row) / 2.0 - 1.0), 30.0 * F64(row))
      sketch.fill(colors[(column + 2 * row) % 3], disc(pose.place(center), 22.0))
    }
  }
}
