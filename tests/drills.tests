// Helpers that do what an operator would, through the exports alone.

import /atoll { Station }
import /plant/engine { EngineSpec }
import /plant/meters { GeneratorMeters, Meters }
import /plant/neighborhood { NeighborhoodSpec }
import /plant/protection { FrequencyLimit }
import /plant/settings { Settings }
import /plant/trips { Cause, Event, GeneratorTrip, Shed, ShedCause, Trip }
import /plant/units { hertz, ticks_per_second }

pub const typical = Settings.typical(50 * hertz)

// With both shedding timers out of the way, it's the generators that give way.
pub fn without_shedding(settings: Settings) -> Settings {
  Settings {
    ..settings,
    shedding: FrequencyLimit { frequency: 0, ticks: 1 },
    overload_shedding_ticks: 0,
  }
}

// Returns a station with a typical generator of each size.
pub fn station_with(
  kilowatts: [Int],
  places: [NeighborhoodSpec],
  settings: Settings = typical,
) -> Station {
  Station.new(settings, kilowatts.map(size => EngineSpec.typical(size * 1000)), places)
}

// Returns a station with a typical generator of each size, and a steady load of each size.
pub fn station_of(kilowatts: [Int], loads: [Int] = [], settings: Settings = typical) -> Station {
  station_with(kilowatts, loads.map(steady_load), settings)
}

pub fn steady_load(kilowatts: Int) -> NeighborhoodSpec {
  NeighborhoodSpec {
    base_watts: kilowatts * 1000,
    fridge_watts: 0,
    shed_rank: 0,
    is_essential: false,
  }
}

// Returns a station at tick 6,000, with warm generators on the grid and the loads switched off.
pub fn warm_station(kilowatts: [Int], loads: [Int], settings: Settings) -> Station {
  var station = station_of(kilowatts, loads, settings)
  warm_up(edit station)
  station
}

// Returns a station at tick 7,000, with warm generators feeding everyone. The loads are ranked as
// they're listed, and the last is essential.
pub fn lit_island(kilowatts: [Int], loads: [Int], settings: Settings = typical) -> Station {
  places = List.filled_by(loads.size, i => NeighborhoodSpec {
    ..steady_load(loads[i]),
    shed_rank: i,
    is_essential: i == loads.size - 1,
  })

  var station = station_with(kilowatts, places, settings)
  light(edit station)
  station
}

// Returns a 200 kW generator that feeds 168 kW, at tick 7,000.
pub fn evening(settings: Settings = typical) -> Station {
  lit_island([200], [30, 120, 18], settings)
}

// Returns the evening's station just as its load rises to 212 kW, which is beyond the overload
// limit.
pub fn evening_overload(settings: Settings = typical) -> Station {
  var station = evening(settings)
  station.set_demand(1, 164_000)
  station
}

// Takes a new station to tick 6,000, with every generator warm and on the grid, and everyone off.
pub fn warm_up(edit station: Station) {
  count = station.meters().generators.size
  for generator in 0..count { station.start(generator) }
  run_ticks(edit station, 6000)
  for generator in 0..count { station.close_breaker(generator) }
}

// Takes a new station to tick 7,000, with every governor raised by 1 Hz and everyone on.
pub fn light(edit station: Station) {
  warm_up(edit station)
  Meters { generators, neighborhoods, .. } = station.meters()
  for generator, meter in generators { station.set_speed(generator, meter.set_speed + hertz) }
  for place in 0..neighborhoods.size { station.connect(place) }
  run_ticks(edit station, 1000)
}

pub fn run_ticks(edit station: Station, ticks: Int) {
  for _ in 0..ticks { station.step() }
}

pub fn run_to(edit station: Station, tick: Int) {
  run_ticks(edit station, tick - station.meters().tick)
}

pub fn run_seconds(edit station: Station, seconds: Int) {
  run_ticks(edit station, seconds * ticks_per_second)
}

pub fn generator_meters(station: Station, generator: Int) -> GeneratorMeters {
  station.meters().generators[generator]
}

// Starts a generator and puts it on the grid, a little fast so that its phase comes around. Its
// governor is then set back to where it was.
pub fn bring_online(edit station: Station, generator: Int) {
  set_speed = generator_meters(station, generator).set_speed
  station.start(generator)
  if station.meters().is_live {
    station.set_speed(generator, station.meters().frequency + hertz / 10)
  }

  run_seconds(edit station, 10)
  for _ in 0..20 * ticks_per_second {
    station.close_breaker(generator) catch _ {
      station.step()
      continue
    }

    station.set_speed(generator, set_speed)
    return
  }

  panic("the generator never came into step")
}

pub fn events(station: Station) -> List<Event> { station.trips().map(trip => trip.event) }

pub fn account(station: Station) -> List<(Int, Event)> {
  station.trips().map(trip => (trip.tick, trip.event))
}

pub fn hertz_of(trip: Trip) -> Text { (F64(trip.frequency) / F64(hertz)).to_fixed(2) }

pub fn tripped(generator: Int, cause: Cause) -> Event {
  :generator_tripped(GeneratorTrip { generator, cause })
}

pub fn shed(neighborhood: Int, cause: ShedCause) -> Event {
  :neighborhood_shed(Shed { neighborhood, cause })
}
