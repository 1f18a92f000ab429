import random
import ./model { draw_coupling }
import ./rig { Pose, slope }
import ./samples { origin, rig_towing }
import ./units { Point, degree, mm }

type Trailer = Int where 120 <= it <= 240
type Trailers = List<Trailer> where 1 <= it.size <= max_trailers

// Drives five meters along the x axis with an instant servo, and returns the errors that are left.
fn errors_after(rig: Rig, gains: Gains, step: Int, take pose: Pose) -> Errors {
  var errors = Errors {}
  for _ in 0..2500 {
    axle = rig.axles(pose)[if step > 0 { 0 } else { rig.trailer_count() }]
    errors = Errors { sideways: axle.at.y, heading: axle.heading, hitches: pose.hitches }
    rig.roll(edit pose, slope(gains.correction(errors).clamp(-35 * degree, 35 * degree)), step)
  }

  errors
}

fn is_straight(errors: Errors) -> Bool { errors.hitches.all(hitch => hitch.abs() < degree / 4) }

test "a rig that's beside its line comes onto it, in either gear" (trailers: Trailers) {
  rig = rig_towing(trailers)
  beside = Pose { at: Point { x: 0, y: 20 * mm }, heading: 0 }
  for (gains, step) in [(for_driving_forward(rig), 2 * mm), (for_reversing(rig), -2 * mm)] {
    errors = errors_after(rig, gains, step, beside)
    expect errors.sideways.abs() < mm and errors.heading.abs() < degree / 4 and is_straight(errors)
  }
}

test "with any couplings, a rig backs onto its line and straightens a bend" (
  trailers: Trailers,
  seed: u32,
) {
  var rng = random.new(seed), rig = rig_towing(trailers)
  lengths = rig.lengths.map(length => F64(length / mm))
  for i in 0..trailers.size {
    rig.couplings[i] = units.nearest(draw_coupling(edit rng, lengths, i + 1) * 1000.0)
  }

  // Behind four trailers that are coupled ahead of their axles, half a degree can call for 140
  // degrees of steering. So the longest rigs start with a tenth of the error.
  share = if trailers.size <= 3 { 1 } else { 10 }
  beside = Pose { at: Point { x: 0, y: 20 * mm / share }, heading: 0 }
  errors = errors_after(rig, for_reversing(rig), -2 * mm, beside)
  expect errors.sideways.abs() < mm and errors.heading.abs() < degree / 4 and is_straight(errors)
  expect straightens_a_bend(rig, degree / 2 / share)
}

// With five trailers, a whole degree at the last hitch can need more steering than the lock allows.
fn straightens_a_bend(rig: Rig, bend: Int = degree / 2) -> Bool {
  var bent = origin
  bent.hitches[rig.trailer_count() - 1] = bend
  is_straight(errors_after(rig, for_holding_a_bend(rig), -2 * mm, bent))
}

test "a bend is straightened in reverse" (trailers: Trailers) {
  expect straightens_a_bend(rig_towing(trailers))
}

test "a bend is straightened behind three long trailers" {
  expect straightens_a_bend(rig_towing([180, 238, 238, 120, 120]))
}

// The hardest rigs are at the ends of the range, where they're seldom drawn.
test "a bend is straightened for every mix of five short, middling and long trailers" {
  lengths: [Trailer; 3] = [120, 180, 240]
  for mix in 0..3.pow(5) {
    expect straightens_a_bend(rig_towing(List.filled_by(5, i => lengths[mix / 3.pow(i) % 3])))
  }
}

test "one trailer's gain is the one that's worked out by hand" {
  // The hitch folds at (hitch / 200 - steering / 100), so steering = hitch makes that -hitch / 200.
  errors = Errors { hitches: [1000, 0, 0, 0, 0] }
  expect (for_holding_a_bend(rig_towing([200])).correction(errors) - 1000).abs() <= 1
}

test "a coupling behind the axle gives the steering more leverage, as worked out by hand" {
  // The hitch now folds at (hitch / 200 - steering * 250 / 200 / 100).
  rig = Rig { ..rig_towing([200]), couplings: [50 * mm, 0, 0, 0, 0] }
  errors = Errors { hitches: [1000, 0, 0, 0, 0] }
  expect (for_holding_a_bend(rig).correction(errors) - 800).abs() <= 1
}
