table Shape | text: Str {
  plain     | "2655"
  long      | "3000"
  drilled   | "2655_2180-32"
}

test "a collection reads back as it was written, whichever whistle was last" (
  saves: List<(Shape, Bool)>,
  last: Shape,
) {
  var collection = read("", none), saved = List<Item>()
  for (shape, is_new) in saves {
    saved = collection.save(shape.text, if is_new { [] } else { saved })
  }

  expect read(collection.write(), last.text) == collection
}

test "what earlier versions of the page saved is all there, apart from the patterns" {
  expect read("", "3000").write() == "3000:0 #1"
  expect read("3100 2655 3000 damaged", "3000").write() == "3000:0 3100:1 damaged:2 #3"
  expect read("3100", "3000").shapes() == ["3000", "3100"]

  // A tab that was opened before the page had ids goes on saving without them.
  expect read("3200 3000:0 3100:1 #2", "3200").write() == "3200:2 3000:0 3100:1 #3"
}

test "a damaged count loses no whistle" {
  expect read("3000:5 3100:9 #{each("", "x", "-1", "9223372036854775807")}", none).write()
    == "3000:0 3100:1 #2"
}

test "two tabs that change one whistle make two, even if they pass through the same shape" {
  var collection = read("3000", none)
  opened = collection.with_shape("3000")
  _ = collection.save("3100", opened)
  second = collection.save("3100", opened)
  expect collection.shapes() == ["3100"]
  _ = collection.save("3200", second)
  expect collection.shapes() == ["3200", "3100"]
}
