// Small files of readings, for the tests that compare one answer with another.

// Distances are in tenths. The f-numbers go past both ends of the marks, at these settings.
pub type Small = Int where 1 <= it <= 8
pub type Quarters = Int where 1 <= it <= 300
pub data Point { gap: Small, aperture: Quarters }
pub type Points = List<Point> where 2 <= it.size <= 4

pub fn tenths(count: Int) -> Text { "{F64(count) / 10.0}" }

// It's metered at ISO 4 and a quarter of full power.
pub fn file_text(points: [Point]) -> Text {
  apertures = points.map(point => point.aperture).sorted().reversed()
  var text = "iso 4\npower 1/4\n", distance = -1
  for at, point in points {
    distance += point.gap
    text.add("{tenths(distance)} {F64(apertures[at]) / 4.0}\n")
  }

  text
}
