// Rounds micrometers to whole millimeters, so that the parts add up to the rounded whole.

// Returns the nearest whole millimeters. A half goes up.
pub fn nearest(micrometers: Int) -> Int {
  claim -500 <= micrometers - result * 1000 < 500

  (micrometers + 500).floor_div(1000)
}

// Rounds each part up or down. Where there's a choice it stays with `before`, which is what was
// shown for the year before, so that a layer at rest doesn't flicker between two figures.
pub fn share_out(parts: [Int], before: [Int]) -> List<Int> {
  require before.size == parts.size
  claim result.size == parts.size

  // The figures add up to the nearest millimeter of the whole, and none is a millimeter off.
  claim -500 <= parts.sum() - result.sum() * 1000 < 500
  claim every at in 0..parts.size { -1000 < parts[at] - result[at] * 1000 < 1000 }

  // `unshown` has what each figure leaves out of its part.
  var shown = List<Int>(), unshown = List<Int>()
  for at, part in parts {
    invariant shown.size == at and unshown.size == at

    // What's left out of the parts is what's left out of their sum.
    invariant unshown.sum() == parts[..at].sum() - shown.sum() * 1000
    invariant every done in 0..at { unshown[done] == parts[done] - shown[done] * 1000 }

    figure = before[at].clamp(part.floor_div(1000), part.ceil_div(1000))
    shown.push(figure)
    unshown.push(part - figure * 1000)
  }

  var missing = nearest(unshown.sum())
  while missing != 0 {
    invariant every at in 0..parts.size { unshown[at] == parts[at] - shown[at] * 1000 }

    // Moving a millimeter keeps what's left out of the parts equal to what's left out of their sum.
    invariant unshown.sum() == parts.sum() - shown.sum() * 1000

    // The figure that moves is always one that was rounded the other way.
    invariant every left in unshown { -1000 < left < 1000 }
    invariant -500 <= unshown.sum() - missing * 1000 < 500

    step = missing.sign()
    at = furthest(unshown, step)
    shown[at] += step
    unshown[at] -= step * 1000
    missing -= step
  }

  shown
}

// Returns the position of the largest number if `sign` is 1, and of the smallest if it's -1.
fn furthest(numbers: [Int], sign: Int) -> Size {
  proved require sign == 1 and numbers.sum() > 0 or sign == -1 and numbers.sum() < 0
  claim result < numbers.size and numbers[result] * sign > 0

  found = if sign > 0 { numbers.find_max_by(n => n) } else { numbers.find_min_by(n => n) }
  found else panic("the sum isn't 0, so there's a number")
}
