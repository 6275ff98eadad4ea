// The measurements that the two drawings of the whistle share, so that they line up.
import ../rules/whistle { Length }

pub const width = 1000.0
pub const beak_x = 14.0
pub const window_x = 100.0
pub const foot_x = 980.0

// Every tube is drawn as wide as the picture, so a longer one looks thinner.
pub data Scale { length: Length }

pub fn Scale.size_of(self, tenths: Int) -> F64 { F64(tenths) * (foot_x - window_x) / F64(@length) }

pub fn Scale.x_of(self, position: Int) -> F64 { window_x + @size_of(position) }

// The position under a point of the picture, to the nearest half millimeter.
pub fn Scale.position_at(self, x: F64) -> Int {
  ((x - window_x) / @size_of(5)).round().to_int_clamped(-9999, 9999) * 5
}

pub fn in_millimeters(tenths: Int) -> Text { "{(F64(tenths) / 10.0).to_fixed(1)} mm" }

// Moves crowded labels apart, keeping them in order, inside the picture and right of `from`.
pub fn spread(wanted: [F64], gap: F64, from: F64 = 0.0) -> List<F64> {
  var rightward: List<F64> = wanted, leftward: List<F64> = wanted
  for i in 1..wanted.size { rightward[i] = max(rightward[i], rightward[i - 1] + gap) }

  for i in reverse 1..wanted.size { leftward[i - 1] = min(leftward[i - 1], leftward[i] - gap) }

  List.filled_by(wanted.size, i => {
    x = max((leftward[i] + rightward[i]) / 2.0, from + gap * (F64(i) + 0.5))
    min(x, width - gap * (F64(wanted.size - i) - 0.5))
  })
}
