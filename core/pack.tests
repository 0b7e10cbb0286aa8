import math { pi }

test "a pack's inertia is that of a plain ring" (deck: Deck, hub: Hub, radius: Radius) {
  ring = (F64(radius) / 1000.0).powi(4) - (F64(hub) / 1000.0).powi(4)
  exact = max(ring, 0.0) * pi / 2.0 * 0.0014 * F64(deck.tape_width) / 1000.0
  expect (F64(Pack.new(hub).inertia(deck, radius)) - exact).abs() <= exact * 0.001 + 5.0
}

// Pays out so many turns of a perfect reel. `wound` and `radius` are in nm.
fn pay_out(edit pack: Pack, edit wound: F64, edit radius: F64, turns: Int, thickness: F64) {
  for _ in 0..turns {
    mean = radius - thickness / 2.0
    radius -= thickness
    wound -= 2.0 * pi * mean
    lap = Lap {
      radius: whole(mean / 1000.0),
      length: whole(-2.0 * pi * mean),
      counts: -16_384,
      wound: whole(wound),
    }

    pack.add_lap(Deck {}, lap)
  }
}

fn whole(x: F64) -> Int { x.round().to_int() else panic("out of range") }

test "the end is estimated short until the thickness is known, and then as floats would have it" {
  thickness = each(9000.0, 35_000.0, 52_000.0)
  var pack = Pack.new(28_000), wound = 0.0, radius = 80e6
  end = -pi * (80e6 * 80e6 - 28.1e6 * 28.1e6) / thickness
  expect pack.ends is none

  pay_out(edit pack, edit wound, edit radius, 2, thickness)
  expect pack.thickness is none and pack.ends is some(early) and F64(early.end) > end * 0.9

  pay_out(edit pack, edit wound, edit radius, 60, thickness)
  expect pack.ends is some(later) and (F64(later.end) / end - 1.0).abs() < 0.003
}

test "thicker tape is believed at once, and thinner tape by degrees" {
  var pack = Pack.new(28_000), wound = 0.0, radius = 80e6
  pay_out(edit pack, edit wound, edit radius, 21, 25_000.0)
  pay_out(edit pack, edit wound, edit radius, 21, 50_000.0)
  expect pack.thickness is some(thick) and (thick - 50_000).abs() < 200

  pay_out(edit pack, edit wound, edit radius, 21, 25_000.0)
  expect pack.thickness is some(thinner) and 40_000 < thinner < 46_000
}

test "a reel that's filled from two turns is never thought to hold more than it does" {
  thickness = each(12_000.0, 52_000.0)
  var pack = Pack.new(28_000), wound = 0.0, radius = 28e6 + 2.0 * thickness
  end = -pi * (radius * radius - 28e6 * 28e6) / thickness
  for _ in 0..1000 {
    mean = radius + thickness / 2.0
    radius += thickness
    length = 2.0 * pi * mean
    wound += length
    radius_read = whole(mean / 1000.0)
    pack.add_lap(
      Deck {},
      Lap { radius: radius_read, length: whole(length), counts: 16_384, wound: whole(wound) },
    )

    // Far from the end, the rounding of the radius can add a little.
    expect pack.ends is some(ends) and F64(ends.end) > end - 0.003 * wound
  }
}
