// The whistles that someone has saved. Two of them can have the same shape, so each has an id.
import ./blueprint { Pattern }

// One version of a saved whistle. `shape` is its blueprint.
pub data Item { id: Int, shape: Text }

// The items are in order, newest first. An id is never given to a second whistle, since a tab may
// still be showing the first.
pub type Collection { pub readonly items: List<Item>, next_id: Int }
  claim every item in @items { item.id < @next_id }

// A pattern can always be had, so it's never kept.
fn is_pattern(shape: Str) -> Bool { Pattern.all.any(pattern => pattern.text == shape) }

// Saves a whistle that was last saved as `earlier`, and returns what it's now saved as. That's
// several items if it came from a row that several whistles share, and then a change is made to
// the first of them.
pub fn Collection.save(edit self, shape: Str, earlier: [Item]) -> List<Item> {
  claim is_pattern(shape) or any item in @items { item.shape == shape }

  // No other whistle is touched, whatever its shape.
  claim every item in old @items { earlier.has(item) or @items.has(item) }

  // A change takes the place of the version that it was made to, and of nothing else.
  claim if earlier.first() is some(first) and first.shape != shape {
    every item in old @items { @items.has(item) == (item != first) }
  }

  if earlier.is_empty() or earlier[0].shape != shape { return [@keep(shape, earlier.first())] }
  var saved = List<Item>()
  for item in reverse earlier { saved.insert(0, @keep(shape, item)) }

  saved
}

fn Collection.keep(edit self, shape: Str, replaces: Item?) -> Item {
  claim result.shape == shape and (is_pattern(shape) or @items.first() == result)
  claim every item in old @items { item == replaces or @items.has(item) }
  claim every item in @items {
    item == result or (item != replaces and (old @items).has(item))
  }

  // The next change can't be mistaken for a change to any other whistle.
  claim every item in old @items { item == replaces or item.id != result.id }

  @items.retain(item => item != replaces)

  // If another tab has changed this whistle too, the two go their own ways from here.
  id = match replaces {
    some(last) if last.id < @next_id and not @items.any(item => item.id == last.id) => last.id
    else => @new_id()
  }

  if not is_pattern(shape) { @items.insert(0, Item { id, shape }) }
  Item { id, shape }
}

fn Collection.new_id(edit self) -> Int {
  @next_id += 1
  @next_id - 1
}

pub fn Collection.throw_away(edit self, unwanted: [Item]) {
  claim every item in unwanted { not @items.has(item) }
  claim every item in old @items { unwanted.has(item) or @items.has(item) }
  claim every item in @items { (old @items).has(item) }

  @items.retain(item => not unwanted.has(item))
}

pub fn Collection.with_shape(self, shape: Str) -> List<Item> {
  @items.filter(item => item.shape == shape)
}

// Each shape once, newest first.
pub fn Collection.shapes(self) -> List<Text> {
  claim every item in @items { result.has(item.shape) }
  claim every shape in result {
    any item in @items { item.shape == shape }
  }

  claim every later in 0..result.size {
    every earlier in 0..later { result[earlier] != result[later] }
  }

  var seen = Set<Text>(), shapes = List<Text>()
  for item in @items {
    if seen.has(item.shape) { continue }
    seen.add(item.shape)
    shapes.push(item.shape)
  }

  shapes
}

// "2655_2180-32:7 3000:3 #8" is each shape with its id, and then the next id.
pub fn Collection.write(self) -> Text {
  "{@items.map(item => "{item.shape}:{item.id} ").join("")}#{@next_id}"
}

// Earlier versions of the page wrote no ids, and the earliest saved only the `last` whistle. Every
// tab that reads such a text gives its whistles the same ids.
pub fn read(text: Str, last: Str?) -> Collection {
  (listed, counter) = text.cut('#')
  var words = listed.words().list()
  if counter is none and last is some(shape) { words = [shape] + words.filter(it => it != shape) }

  next_id = number_in(counter) else 0
  var collection = Collection { items: [], next_id }
  for word in words {
    (shape, written_id) = word.cut(':')
    if is_pattern(shape) { continue }
    id = match number_in(written_id) {
      some(number) if number < next_id => number
      else => collection.new_id()
    }

    collection.items.push(Item { id, shape })
  }

  collection
}

fn number_in(text: Str?) -> Int? { Int(try u32.of(try (try text).to_int())) }
