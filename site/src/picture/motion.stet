// The timing of a twirl. The rules have already made the move, and this only plays it back.
import math { tau }
import ../rules/meal { after_pulls, pulls_per_twirl }
import ../rules/plate { Plate }
import ../rules/square { Square }
import ./fork { Pose }
import ./layout { Layout }
import ./point { Point, center_of }

// These are in seconds from the start of the twirl.
pub const planted_at = 0.25
pub const wound_at = 1.35
const rested_at = 1.7
pub const speared_at = 1.5
const raised_at = 2.2

pub const resting = Pose { tines: Point { x: 3.5, y: 5.55 }, lean: 0.8 }
pub const raised = Pose { tines: Point { y: -0.9 }, lean: 0.85, size: 2.1 }

pub data Motion { start: Plate, fork: Square, mouthful: Square?, seconds: F64 = 0.0 }

pub fn Motion.is_winding(self) -> Bool { @seconds < wound_at }

pub fn Motion.is_over(self) -> Bool {
  @seconds >= (if @mouthful is none { rested_at } else { raised_at })
}

pub fn Motion.layout(self, served: Plate) -> Layout {
  pulls = @eased(planted_at, wound_at) * F64(pulls_per_twirl)
  done = pulls.floor().to_int_clamped(0, pulls_per_twirl)
  before = after_pulls(@start, @fork, done)
  Layout { served, after: before.pulled(@fork), before, progress: pulls - F64(done) }
}

pub fn Motion.pose(self) -> Pose {
  planted = standing_in(@fork)
  if @seconds < planted_at { return resting.toward(planted, @eased(0.0, planted_at)) }
  if @is_winding() {
    spin = tau * @eased(planted_at, wound_at)
    return Pose { ..planted, spin, lean: planted.lean + 0.12 * spin.sin() }
  }

  mouthful = @mouthful else return planted.toward(resting, @eased(wound_at, rested_at))
  spearing = planted.toward(standing_in(mouthful), @eased(wound_at, speared_at))
  spearing.toward(raised, @lift())
}

// How far the mouthful has been raised from the plate, from 0 to 1.
pub fn Motion.lift(self) -> F64 {
  if @mouthful is none { 0.0 } else { @eased(speared_at, raised_at) }
}

fn standing_in(square: Square) -> Pose { Pose { tines: center_of(square), lean: 0.75, size: 0.85 } }

// Goes smoothly from 0 to 1 between two times.
fn Motion.eased(self, from: F64, to: F64) -> F64 {
  share = ((@seconds - from) / (to - from)).clamp(0.0, 1.0)
  share * share * (3.0 - 2.0 * share)
}
