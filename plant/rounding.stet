// The proofs that rounding a share to milliwatts, and then to whole watts, does no harm.

part of sharing

proof fn rounds_to_share(
  delivered: Output,
  set: Generator,
  generators: [Generator],
  load_watts: Int,
) {
  require generators.sum(inertia) > 0 and is_rounded(delivered.watts, delivered.milliwatts)
  require is_near_share(delivered.milliwatts, set, generators, load_watts)

  claim is_share(delivered, set, generators, load_watts)
}

// Rounding never makes a tick bad for a generator whose exact share is at a power limit or within
// it, and never lets off one that's a watt beyond. The limits are in microwatts here.
pub proof fn power_limits_are_exact(
  delivered: Output,
  set: Generator,
  generators: [Generator],
  load_watts: Int,
  limit: PowerLimit,
) {
  spec rating = set.engine.spec.rated_watts
  spec most = rating * limit.percent * 10_000

  require is_share(delivered, set, generators, load_watts)

  claim if is_beyond(delivered, 1, rating, limit) {
    above_share(most, set, generators, load_watts) < 0
  } else {
    above_share(most + 1_000_000, set, generators, load_watts) > 0
  }

  claim if is_beyond(delivered, -1, rating, limit) {
    above_share(-most, set, generators, load_watts) > 0
  } else {
    above_share(-most - 1_000_000, set, generators, load_watts) < 0
  }
}
