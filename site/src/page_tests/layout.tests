// The page fits screens of each size, and nothing on it overlaps.
import test_tabs { BoundingBox, BrowserTab, css, open_tab }
import ./helpers {
  Pointer, bench, breath_pad, drawn_in, hard_part, normal_part, open_for, open_pattern, play,
}

with test_tabs

test "the page fits each screen, and picking a hole doesn't move the bench" {
  set_time_limit(120s)
  tab = open_tab("/?whistle=2655_1860-32_2180-32")
  tab.resize(each(340, 700, 1000, 1130, 1248), 800)
  before = tab.bounding_box(bench)
  tab.press_in("Hole 1", "enter")
  expect tab.is_visible("Plug") and tab.bounding_box(bench) == before
  expect not tab.overflows_horizontally(css(".stage"))
  tab.click("Show the list")
  expect not tab.overflows_horizontally(css("html"))
}

test "on a phone, a plain tube's twelve blanks fit in the row of its one card" {
  tab = open_tab("/")
  tab.resize(390, 800)
  for part in [normal_part, hard_part] {
    expect tab.count(css("{part} .blank")) == 12
    expect tab.bounding_box(css("{part} .cards")).height < 150.0
  }
}

// This allows for the browser's rounding to a pixel.
fn is_inside(inner: BoundingBox, outer: BoundingBox) -> Bool {
  inner.x > outer.x - 1.0
    and inner.y > outer.y - 1.0
    and inner.x + inner.width < outer.x + outer.width + 1.0
    and inner.y + inner.height < outer.y + outer.height + 1.0
}

fn expect_ready_to_play(tab: BrowserTab, width: Int) {
  screen = BoundingBox { x: 0.0, y: 0.0, width: F64(width), height: 800.0 }
  expect tab.bounding_boxes(css("#notes, .caps, #breath")).count(box => is_inside(box, screen)) == 3
  strip = tab.bounding_box(css("#notes"))
  to_come = tab.bounding_boxes(css("#notes li:not(.played)"))
  expect to_come[..min(3, to_come.size)].all(box => is_inside(box, strip))
}

test "through the longest tune, the next three notes stay in view with the keys and the pad" {
  set_time_limit(5m)
  width = each(390, 1280)
  tab = open_pattern(:chromatic)
  tab.set_reduced_motion(true)
  tab.resize(width, 800)
  tab.click("Learn it: The Mountain King")
  pad = tab.bounding_box(breath_pad)
  for _ in 0..26 {
    expect_ready_to_play(tab, width)
    marked = "#notes [aria-current=true]"
    play(tab, drawn_in(tab, marked), 200ms, with_shift: tab.has_text(css(marked), "+"))
  }

  expect tab.is_visible("Start again") and tab.bounding_box(breath_pad) == pad
  tab.click("Start again")
  expect_ready_to_play(tab, width)
  expect not tab.overflows_horizontally(css("html"))
}

test "a note that's played from further down the page brings the sheet back" {
  tab = open_pattern(:tin)
  tab.resize(390, 800)
  tab.click("Learn it: Hot Cross Buns")
  tab.click("Show the list")
  expect tab.bounding_box(css("#sheet")).y < 0.0
  play(tab, "xxxxoo", 300ms)
  expect_ready_to_play(tab, 390)
}

// The holes are as close as they can be, by the mouthpiece and then by the foot.
const crowded: List<Text> = [
  "4000_615-15_665-15_715-15_765-15_815-15_865-15_915-15",
  "4000_3665-15_3715-15_3765-15_3815-15_3865-15_3915-15_3965-15",
]

fn expect_apart_on_stage(tab: BrowserTab, boxes: [BoundingBox]) {
  stage = tab.bounding_box(css(".workbench"))
  for i, box in boxes {
    wider = BoundingBox { ..box, x: box.x - 2.0, width: box.width + 4.0 }
    expect is_inside(box, stage) and not boxes[..i].any(other => other.overlaps(wider))
  }
}

test "Lower and Higher sit beside Tube, and no tools touch, with a mouse or a finger" {
  set_time_limit(120s)
  tab = open_for(each(Pointer.mouse, Pointer.finger), "/?whistle=2655_1860-32")
  tab.press_in("Hole 1", "enter")
  for width in [340, 390, 700, 1000, 1130, 1247, 1248, 1280] {
    tab.resize(width, 800)
    expect_apart_on_stage(tab, tab.bounding_boxes(css(".tools input, .tools button")))
    expect tab.bounding_boxes(css(".caption b")).all(figure => {
      not tab.bounding_boxes(css(".tools button")).any(button => button.overlaps(figure))
    })

    tube = tab.bounding_box("Tube")
    expect tube.width >= 90.0
    for button in ["Lower", "Higher", "Drill a hole"] {
      box = tab.bounding_box(button)
      expect box.x > tube.x and box.overlaps(BoundingBox { ..tube, x: box.x })
    }
  }
}

test "the bench's labels can be read on any screen, however crowded the holes are" {
  set_time_limit(120s)
  tab = open_tab("/?whistle={crowded[each(0, 1)]}")
  for width in [390, 700, 1280] {
    tab.resize(width, 800)
    expect tab.texts(css(".hole text")).size == 7 * 3
    labels = tab.bounding_boxes(css("#bench text"))
    expect labels.all(box => box.height >= 12.0)
    expect_apart_on_stage(tab, labels)
  }
}

test "the finger caps never touch, and each pad covers just its own hole" {
  set_time_limit(120s)
  tab = open_tab("/?whistle={crowded[each(0, 1)]}")
  for key in ["s", "d", "k"] { tab.key_down(key) }

  for width in [390, 700, 1280] {
    tab.resize(width, 800)
    expect tab.bounding_boxes(css(".tip text")).count(box => box.height >= 12.0) == 7
    expect_apart_on_stage(tab, tab.bounding_boxes(css(".tip rect, #cutaway .title")))
    pads = tab.bounding_boxes(css(".pad"))
    covered = tab.bounding_boxes(css(".opening")).map(hole => {
      pads.any(pad => pad.overlaps(BoundingBox { ..hole, y: pad.y }))
    })

    expect covered == [true, true, false, false, true, false, false]
  }
}
