// The proofs that rounding a share to milliwatts, and then to whole watts, does no harm.

part of sharing

proof fn rounds_to_share(
  delivered: Output,
  set: Generator,
  generators: [Generator],
  load_watts: Int,
) {
  require generators.sum(inertia) > 0 and is_rounded(delivered.watts, delivered.milliwatts)
  require is_near_share(delivered.milliwatts, set, generators, load_watts)

  claim is_share(delivered, set, generators, load_watts)
}

// Rounding never makes a tick bad for a generator whose exact share is at a power limit or within
// it, and never lets off one that's a watt beyond.
pub proof fn power_limits_are_exact(
  delivered: Output,
  set: Generator,
  generators: [Generator],
  load_watts: Int,
  limit: PowerLimit,
) {
  spec rating = set.engine.spec.rated_watts
  spec limit_microwatts = rating * limit.percent * (watt_in_microwatts / 100)

  require is_share(delivered, set, generators, load_watts)

  claim if is_beyond(delivered, 1, rating, limit) {
    above_share(limit_microwatts, set, generators, load_watts) < 0
  } else {
    above_share(limit_microwatts + watt_in_microwatts, set, generators, load_watts) > 0
  }

  claim if is_beyond(delivered, -1, rating, limit) {
    above_share(-limit_microwatts, set, generators, load_watts) > 0
  } else {
    above_share(-limit_microwatts - watt_in_microwatts, set, generators, load_watts) < 0
  }
}
