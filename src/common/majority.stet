// Finds what holds for most of a surface's area, by asking at spots that are spread evenly over it.

import /src/model/mesh { Point }
import ./budget { Exhausted }
import ./geometry { Facet }

pub type Vote = yes | no | abstain

pub fn Vote.of(is_yes: Bool) -> Vote {
  if is_yes { :yes } else { :no }
}

pub data Spot { point: Point, normal: Point }

pub type Poll {
  facets: List<Facet>,
  // The area of the facets up to and including each one.
  totals: List<F64>,
}

// `area_of` says how much each facet counts for.
pub fn Poll.new(take facets: List<Facet>, area_of: fn(Facet) -> F64) -> Poll {
  var totals = List<F64>(), total = 0.0
  for facet in facets {
    total += area_of(facet)
    totals.push(total)
  }

  Poll { facets, totals }
}

// This many spots tell 55% from a half.
const max_spots = 1024

// A poll ends early if one side leads by this many standard deviations of an even vote. That takes
// 16 spots if they all agree.
const sure_lead = 4

// Whether more of the area votes yes than no.
pub fn Poll.is_carried(self, vote: fn(Spot) -> Vote fails Exhausted) -> Bool fails Exhausted {
  if @facets.is_empty() { return false }

  var lead = 0
  for count in 1..=max_spots {
    match vote(@spot(count)) {
      :yes => lead += 1
      :no => lead -= 1
      :abstain => {}
    }

    if lead * lead >= sure_lead * sure_lead * count { break }
  }

  lead > 0
}

// The multiples of an irrational number are spread evenly, however few of them are taken.
fn Poll.spot(self, number: Int) -> Spot {
  area = fraction(number, 0.6180339887) * @totals[@totals.size - 1]
  facet = @facets[@totals.partition_point(total => total < area)]
  [a, b, c] = facet.corners
  point = a.mix(b.mix(c, fraction(number, 0.4142135624)), fraction(number, 0.7320508076).sqrt())
  Spot { point, normal: facet.normal }
}

fn fraction(number: Int, step: F64) -> F64 { F64(number) * step - (F64(number) * step).floor() }
