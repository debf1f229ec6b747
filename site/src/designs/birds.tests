import ../window/picture { Patch }
import ./catalog { Pattern }

fn picture_of(number: Int) -> List<Patch> { Pattern { subject: :birds, number }.design().picture }

fn are_neighbors(a: Patch, b: Patch) -> Bool {
  a.shape.edge.any(side => b.shape.edge.has(side.reversed()))
}

test "the jay at noon has two tail feathers, side by side between the two parts of its branch" {
  picture = picture_of(each(7, 19, 31, 43, 55, 67, 79, 91))
  [near, far] = picture.filter(patch => patch.glass == :umber) else panic("it isn't in two parts")

  // A feather is about 190 by 30 mm. Leaves are smaller.
  feathers = picture.filter(it => it.glass != :sky and 4000.0 < it.shape.area() < 6000.0)
  expect feathers.any(first => feathers.any(second => {
    are_neighbors(near, first) and are_neighbors(first, second) and are_neighbors(second, far)
  }))
}

// This changes with any patch's color, or any corner of it.
fn fingerprint(picture: [Patch]) -> Int {
  picture.sum(patch => (1 + Int(patch.glass)) * patch.shape.edge.sum(side => side.id() % 9973))
}

test "the other noon birds and the other jays keep the pictures that lead has been saved for" {
  expect [1, 3, 11].map(it => fingerprint(picture_of(it))) == [36294785, 52316262, 40035743]
}
