// Designs to start from. They're made of ordinary strokes, so they can be added to and unpicked.
import ./motifs { at, blade, daisy, floret, frond, knot, knots, line, rose, spokes }
import ./stroke { Stroke }
import ./vector { Vector }

pub fn sprig() -> List<Stroke> {
  [
    line(:pine, [at(-30, 600), at(10, 330), at(30, 60), at(-10, -200)]),
    line(:pine, [at(30, 590), at(-50, 330), at(-210, 100), at(-350, -70)]),
    line(:fern, [at(-80, 575), at(60, 330), at(250, 90), at(350, -120), at(395, -350)]),
    blade(:fern, :leaf, at(24, 90), at(-190, -170), 10),
    blade(:pine, :leaf, at(24, 30), at(160, -130), 9),
    blade(:pine, :leaf, at(-150, 180), at(-270, -10), 10),
    blade(:fern, :leaf, at(190, 165), at(270, -90), 10),
    blade(:lime, :leaf, at(20, 230), at(95, -170), 7),
  ]
    + eucalyptus()
    + berries()
    + rose(at(-15, -320), 205, :poppy, :coral)
    + daisy(at(-390, -130), 140, :ivory)
    + lavender()
    + forget_me_nots()
    + [blade(:marigold, :band, at(-42, 462), at(64, 8), 4)]
}

fn eucalyptus() -> List<Stroke> {
  stalk = [at(-130, 400), at(-270, 345), at(-440, 340)]
  [line(:teal, [at(5, 470), at(-60, 430)] + stalk)] + frond(:sage, :leaf, stalk, 75, 125, 6)
}

fn berries() -> List<Stroke> {
  fork = at(230, 370)
  tips = [at(420, 250), at(440, 375), at(340, 470)]
  [line(:bark, [at(-10, 470), at(100, 395), fork])]
    + tips.map(tip => line(:bark, [fork, fork.toward(tip, 0.5) + at(8, 8), tip]))
    + tips.flat_map(tip => knots(:wine, tip, [at(0, 0)] + spokes(6, 25)))
}

fn lavender() -> List<Stroke> {
  frond(:plum, :petal, [at(322, -60), at(372, -210), at(398, -370)], 62, 88, 4)
    + frond(:lilac, :petal, [at(335, -92), at(378, -235), at(402, -400)], 62, 62, 3)
}

fn forget_me_nots() -> List<Stroke> {
  [at(-330, -400), at(530, -70), at(-540, 100), at(230, -510)].flat_map(
    center => floret(center, :sky)
  )
    + [
      at(-250, -500), at(560, 150), at(-440, -340), at(130, -590), at(-570, 220), at(520, -220),
      at(-120, -590),
    ].map(place => knot(:marigold, place))
}

pub fn wreath() -> List<Stroke> {
  var strokes = List<Stroke>()
  for (from, to) in [(112.0, 256.0), (68.0, -76.0)] {
    strokes += [line(:bark, arc(470.0, from, to))]
      + frond(:pine, :leaf, arc(470.0, from, to), 135, 165, 7)
    strokes += frond(:sage, :leaf, arc(470.0, from + (to - from) / 18.0, to), 135, 105, 5)
  }

  strokes
    + [150.0, 30.0, 205.0, -25.0].flat_map(degrees => floret(Vector.heading(degrees) * 470.0, :sky))
    + rose(at(0, 440), 175, :wine, :blush)
    + daisy(at(-235, 420), 95, :ivory)
    + daisy(at(235, 420), 95, :ivory)
    + knots(:poppy, at(0, 0), spokes(14, 335.0).filter(place => place.y < 200.0))
}

fn arc(radius: F64, from_degrees: F64, to_degrees: F64) -> List<Vector> {
  List.filled_by(
    13,
    i => Vector.heading(from_degrees + (to_degrees - from_degrees) * F64(i) / 12.0) * radius,
  )
}
