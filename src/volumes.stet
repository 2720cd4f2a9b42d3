// Counts the concrete, from the drawn sizes.
import ./geometry { Rect }
import ./house { course_height }
import ./layout { Layout }

// Each is rounded up to whole liters, which are thousandths of a cubic meter.
pub data Volumes { lintels: Int, ring_beams: Int, columns: Int }

pub fn Volumes.of(laid: Layout) -> Volumes {
  claim is_rounded_up(result.lintels, cubic_cm(laid, false))
  claim is_rounded_up(result.ring_beams, cubic_cm(laid, true))
  claim is_rounded_up(
    result.columns,
    laid.house.columns.size * laid.house.thickness * laid.house.thickness * laid.house.courses * 20,
  )

  house = laid.house
  var lintels = 0, ring_beams = 0
  for course, poured in laid.concrete {
    if house.is_ring_beam(course) {
      ring_beams += surface(poured)
    } else {
      lintels += surface(poured)
    }
  }

  columns = house.columns.size * house.thickness * house.thickness * house.courses
  Volumes { lintels: liters(lintels), ring_beams: liters(ring_beams), columns: liters(columns) }
}

// The concrete in the ring beams' courses, or in all of the others.
spec fn cubic_cm(laid: Layout, is_ring_beam: Bool) -> Int {
  20
    * range_list(0, laid.concrete.size)
      .sum(course => if laid.house.is_ring_beam(course) == is_ring_beam {
        laid.concrete[course].sum(area => area.x.length() * area.y.length())
      } else {
        0
      })
}

spec fn is_rounded_up(in_liters: Int, in_cubic_cm: Int) -> Bool {
  in_cubic_cm <= 1000 * in_liters < in_cubic_cm + 1000
}

// This adds the rounded figures, so that the table on the sheets adds up.
pub fn Volumes.total(self) -> Int { @lintels + @ring_beams + @columns }

// Returns square centimeters.
fn surface(areas: [Rect]) -> Int { areas.sum(area => area.x.length() * area.y.length()) }

// Returns what it takes to cover this many square centimeters, a course deep.
fn liters(covered: Int) -> Int { (covered * course_height).ceil_div(1000) }

pub fn cubic_meters(volume: Int) -> Text { "{volume / 1000}.{(volume % 1000).zero_pad(3)}" }

expect cubic_meters(56) == "0.056" and cubic_meters(12_000) == "12.000"
