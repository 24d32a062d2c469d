// The reasoning that the prover needs for a step, kept out of the way of its code.

part of atoll

// The relays are given just what the meters would show.
proof fn meters_show_outputs(station: Station, outputs: [Output]) {
  spec panel = station.meters()

  require outputs == sharing.outputs(station.generators, station.load())

  claim shows(panel, station) and panel.load_watts == station.load()
  claim outputs.size == station.generators.size
  claim every i in 0..outputs.size { output_of(panel.generators[i]) == outputs[i] }
}

// If any neighborhood is on, one of them is next.
proof fn someone_is_next(station: Station) {
  spec places = station.neighborhoods

  claim if is_anyone_on(station) {
    shedding.next_to_shed(places) is some(next) and is_next(places, next)
  }
}

// `protect` goes by the station that has moved, and a step's claims by the one that it found.
// Moving changes nothing that decides a shed or a trip, so they agree.
proof fn moving_owes_the_same(
  before: Station,
  moved: Station,
  panel: Meters,
  rise: Int,
  after: Station,
) {
  require has_only_moved(before, moved)

  claim shed_verdict(before, panel, rise) == shed_verdict(moved, panel, rise)
  claim every i: Int {
    must_shed(before, panel, rise, i) == must_shed(moved, panel, rise, i)
  }

  claim every trip: Trip {
    is_owed(before, panel, rise, after, trip) == is_owed(moved, panel, rise, after, trip)
  }
}

// A stall has no timer, so it's due in any tick in which the generator is too slow.
proof fn stalls_are_due(before: Station, panel: Meters, after: Station) {
  require is_read_between(before, panel, after) and has_judged_generators(before, panel, after)

  claim trips_stalled_generators(before, after)
}

// Each new entry was owed, so its relay was due, on a reading that's beyond the limit.
proof fn entries_are_justified(before: Station, panel: Meters, rise: Int, after: Station) {
  spec known = before.account.size

  require has_judged_generators(before, panel, after) and has_recorded(before, panel, rise, after)

  claim every trip in after.account[known..] { is_beyond_limit(trip, before) }
  claim every trip in after.account[known..] { is_warned_of(trip, after) }
}
