// A scan's drift is the turn, and then the shift, that takes it from where it really is to where
// it's been placed.
part of geometry

pub spec data Drift { x: Int, y: Int, z: Int, turns: Int }

pub spec fn drift(real: Pose, placed: Pose) -> Drift {
  turns = (placed.turns + 4 - real.turns) % 4
  Drift {
    x: placed.x - real.x * cosine(turns) + real.y * sine(turns),
    y: placed.y - real.x * sine(turns) - real.y * cosine(turns),
    z: placed.z - real.z,
    turns,
  }
}

pub spec fn Drift.is_near(self, other: Drift, tolerance: Int) -> Bool {
  (x, y, z) = (@x - other.x, @y - other.y, @z - other.z)
  @turns == other.turns and x * x + y * y + z * z <= tolerance * tolerance
}

pub proof fn true_offsets_pass_on_drift(
  real_from: Pose,
  real_to: Pose,
  offset: Offset,
  from: Pose,
  to: Pose,
) {
  require fits_exactly(real_from, offset, real_to) and fits_exactly(from, offset, to)
  claim drift(real_from, from) == drift(real_to, to)
}

pub proof fn poses_differ_as_drifts_do(real: Pose, a: Pose, b: Pose, tolerance: Int) {
  claim are_close_with_same_turns(a, b, tolerance)
    == drift(real, a).is_near(drift(real, b), tolerance)
}
