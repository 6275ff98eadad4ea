// The wave that's drawn inside the whistle.
import test_tabs { BrowserTab, css, open_tab }
import ../helpers { open_with_two_holes }

with test_tabs

// The drawn wave's height at 121 points from the window to the foot, where the greatest is 37.
fn drawn_wave(tab: BrowserTab) -> List<F64> {
  points = tab.attribute(css("polyline.wave:last-child"), "points") else ""
  points.words().list().map(point => -((point.cut(',').1 else "").to_float() else F64.nan()))
}

test "a plain tube's wave is drawn as one arch, and as two when it's overblown" {
  set_time_limit(120s)
  tab = open_tab("/")
  for half_waves in [1.0, 2.0] {
    wave = drawn_wave(tab)
    expect wave.size == 121
    for i, drawn in wave {
      along = (24.0 + 265.5 * F64(i) / 120.0) / (24.0 + 265.5 + 4.27)
      expect (drawn - 37.0 * (half_waves * 3.14159 * along).sin()).abs() < 0.2
    }

    // A browser won't start sound for Shift alone, so stet notes a call that takes over 5 seconds.
    if half_waves == 1.0 {
      for key in ["shift", "space"] { tab.key_down(key) }
    }
  }
}

test "the drawn wave dies away past an open hole, and fills the tube when the fingers go down" {
  tab = open_with_two_holes()
  tab.press("s")
  expect drawn_wave(tab)[100] < 5.0 and tab.count(css(".finger.down")) == 0
  for key in ["s", "d"] { tab.key_down(key) }

  expect drawn_wave(tab)[100] > 17.0 and tab.texts(css(".finger.down")) == ["S", "D"]
}
