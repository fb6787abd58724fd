// What's to be done about each hole of one rim. A patch is planned, then vetted among all the
// others, and only then laid.

import /src/model/mesh { Triangle }
import /src/model/rims { Rim }
import /src/model/surface { Surface }
import /src/report { HoleReason }
import ./obstacles { Obstacle, Obstacles }
import ./outlines { Outline }

pub type Verdict = patch(List<Triangle>) | leave(HoleReason)

pub data Plan {
  rim: Rim,
  outline: Outline,
  shell: u32,
  // Whether its shell faces inward, as its patch then does.
  is_inside_out: Bool,
  verdict: Verdict,
  // The other shells that end flush with its patch, and that it would shut in.
  shut_in: List<u32> = [],
}

// The model's faces and the planned patches. One that's refused later is still among them.
pub fn obstacles_among(plans: [Plan], surface: Surface) -> Obstacles {
  from surface

  var planned = List<Obstacle>()
  for number, plan in plans {
    :patch(triangles) = plan.verdict else continue
    for corners in triangles {
      planned.push(Obstacle { corners, shell: plan.shell, plan: u32(number) })
    }
  }

  Obstacles(surface, planned)
}
