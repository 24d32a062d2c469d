// Checks that the library's calls, results and refusals reach C as they should.
#include <stdio.h>
#include <stdlib.h>
#include "atoll.h"

#define EXPECT(condition) \
  do { \
    if (!(condition)) { \
      fprintf(stderr, "%s:%d: failed: %s\n", __FILE__, __LINE__, #condition); \
      exit(1); \
    } \
  } while (0)

static bool is_done(atoll_NothingOrRefusal answer) { return answer.kind == atoll_NothingOrRefusal_ok; }

static bool is_refused(atoll_NothingOrRefusal answer, atoll_Refusal reason) {
  return !is_done(answer) && answer.failed == reason;
}

static void run_seconds(atoll_Station *station, int seconds) {
  for (int tick = 0; tick < seconds * atoll_ticks_per_second; tick++) atoll_Station_step(station);
}

static atoll_Station new_station(void) {
  atoll_Settings settings = atoll_Settings_typical(50 * atoll_hertz);
  atoll_EngineSpec generators[] = {atoll_EngineSpec_typical(200000), atoll_EngineSpec_typical(100000)};
  atoll_NeighborhoodSpec neighborhoods[] = {
    {.base_watts = 20000, .fridge_watts = 2000, .shed_rank = 0, .is_essential = true},
    {.base_watts = 40000, .fridge_watts = 10000, .shed_rank = 1, .is_essential = false},
  };
  atoll_StationOrBadSetup made = atoll_Station_new(
    &settings, (atoll_EngineSpecSlice){generators, 2}, (atoll_NeighborhoodSpecSlice){neighborhoods, 2});
  EXPECT(made.kind == atoll_StationOrBadSetup_ok);
  return made.ok;
}

static void test_an_engine_starts(void) {
  atoll_Station station = new_station();
  EXPECT(is_done(atoll_Station_start(&station, 1)));
  run_seconds(&station, 10);

  atoll_Meters meters = atoll_Station_meters(&station);
  EXPECT(meters.tick == 1000 && meters.generators.size == 2);
  EXPECT(meters.generators.data[0].state == atoll_State_stopped);
  EXPECT(meters.generators.data[1].state == atoll_State_running && meters.generators.data[1].rpm == 1500);
  atoll_drop_Meters(&meters);
  atoll_drop_Station(&station);
}

static void test_wild_numbers_are_refused(void) {
  atoll_Station station = new_station();
  EXPECT(is_refused(atoll_Station_start(&station, INT64_MIN), atoll_Refusal_no_such_generator));
  EXPECT(is_refused(atoll_Station_set_speed(&station, 0, INT64_MAX), atoll_Refusal_out_of_range));
  EXPECT(is_refused(atoll_Station_connect(&station, 2), atoll_Refusal_no_such_neighborhood));
  EXPECT(is_refused(atoll_Station_set_demand(&station, 0, -1), atoll_Refusal_out_of_range));
  EXPECT(is_refused(atoll_Station_set_overload_shedding_delay(&station, INT64_MIN), atoll_Refusal_out_of_range));
  EXPECT(is_refused(atoll_Station_set_overload_shedding_delay(&station, INT64_MAX), atoll_Refusal_out_of_range));
  atoll_drop_Station(&station);
}

static void test_the_account_reaches_c(void) {
  atoll_Station station = new_station();
  EXPECT(is_done(atoll_Station_start(&station, 1)));
  run_seconds(&station, 10);
  EXPECT(is_done(atoll_Station_close_breaker(&station, 1)));
  EXPECT(is_done(atoll_Station_connect(&station, 0)));
  EXPECT(is_done(atoll_Station_trip(&station, 1)));
  EXPECT(is_refused(atoll_Station_start(&station, 1), atoll_Refusal_needs_reset));

  atoll_TripSlice trips = atoll_Station_trips(&station);
  EXPECT(trips.size == 2 && trips.data[0].tick == 1000 && trips.data[0].watts == 28000);
  EXPECT(trips.data[0].event.kind == atoll_Event_generator_tripped);
  EXPECT(trips.data[0].event.generator_tripped.generator == 1);
  EXPECT(trips.data[0].event.generator_tripped.cause == atoll_Cause_emergency_stop);
  EXPECT(trips.data[1].event.kind == atoll_Event_blackout);
  atoll_drop_Station(&station);
}

// These are at exactly 105% of their ratings, which isn't a whole watt for either.
static void test_watts_and_milliwatts_reach_c(void) {
  atoll_Settings settings = atoll_Settings_typical(50 * atoll_hertz);
  atoll_EngineSpec generators[] = {atoll_EngineSpec_typical(200007), atoll_EngineSpec_typical(99993)};
  atoll_NeighborhoodSpec town = {.base_watts = 210000};
  atoll_StationOrBadSetup made = atoll_Station_new(
    &settings, (atoll_EngineSpecSlice){generators, 2}, (atoll_NeighborhoodSpecSlice){&town, 1});
  EXPECT(made.kind == atoll_StationOrBadSetup_ok);

  atoll_Station *station = &made.ok;
  for (int i = 0; i < 2; i++) EXPECT(is_done(atoll_Station_start(station, i)));
  run_seconds(station, 60);
  for (int i = 0; i < 2; i++) {
    EXPECT(is_done(atoll_Station_close_breaker(station, i)));
    EXPECT(is_done(atoll_Station_set_speed(station, i, 51 * atoll_hertz)));
  }
  EXPECT(is_done(atoll_Station_connect(station, 0)));
  run_seconds(station, 10);
  EXPECT(is_done(atoll_Station_set_demand(station, 0, 315000)));
  run_seconds(station, 30);

  atoll_Meters meters = atoll_Station_meters(station);
  EXPECT(meters.tick == 10000 && atoll_Station_trips(station).size == 0);
  EXPECT(meters.generators.data[0].watts == 210007 && meters.generators.data[0].milliwatts == 210007350);
  EXPECT(meters.generators.data[1].watts == 104993 && meters.generators.data[1].milliwatts == 104992650);
  atoll_drop_Meters(&meters);
  atoll_drop_Station(station);
}

static void test_a_setup_out_of_range_can_be_survived(void) {
  atoll_Settings settings = atoll_Settings_typical(50 * atoll_hertz);
  atoll_EngineSpec engine = atoll_EngineSpec_typical(100000);
  engine.droop_permille = 0;
  atoll_EngineSpecSlice generators = {&engine, 1};
  atoll_NeighborhoodSpecSlice neighborhoods = {NULL, 0};

  atoll_Heap heap = {0};
  EXPECT(atoll_TRY(&heap, atoll_Station_new(&settings, generators, neighborhoods)) == atoll_PANICKED);
  atoll_free_heap(&heap);
}

// Expects that one field of these settings can be from 0 to `top`, and nothing else.
static void expect_range(atoll_Settings *settings, int64_t *field, int64_t top) {
  const int64_t typical = *field, values[] = {-1, 0, top, top + 1};
  atoll_EngineSpecSlice generators = {NULL, 0};
  atoll_NeighborhoodSpecSlice neighborhoods = {NULL, 0};

  for (size_t i = 0; i < sizeof values / sizeof *values; i++) {
    *field = values[i];
    atoll_Heap heap = {0};
    bool has_panicked = atoll_TRY(&heap, atoll_Station_new(settings, generators, neighborhoods)) == atoll_PANICKED;
    EXPECT(has_panicked == (values[i] < 0 || values[i] > top));
    atoll_free_heap(&heap);
  }
  *field = typical;
}

static void test_the_settings_have_their_ranges(void) {
  atoll_Settings settings = atoll_Settings_typical(50 * atoll_hertz);
  EXPECT(settings.recovery_rate == 750000 && settings.overload_shedding_ticks == 400);
  EXPECT(settings.low_reserve_percent == 10);
  expect_range(&settings, &settings.recovery_rate, 100 * atoll_hertz);
  expect_range(&settings, &settings.overload_shedding_ticks, 24 * 3600 * atoll_ticks_per_second);
  expect_range(&settings, &settings.low_reserve_percent, 100);
}

// A thousand of the largest generators meet a thousand of the largest surges.
static void test_the_largest_station(void) {
  enum { COUNT = atoll_max_count, WATTS = atoll_max_watts, DAY = 24 * 3600 * atoll_ticks_per_second };
  static atoll_EngineSpec generators[COUNT];
  static atoll_NeighborhoodSpec neighborhoods[COUNT];
  for (int i = 0; i < COUNT; i++) {
    generators[i] = atoll_EngineSpec_typical(WATTS);
    generators[i].inertia_ms = 10000;
    generators[i].warmup_ticks = DAY;
    neighborhoods[i] = (atoll_NeighborhoodSpec){.base_watts = WATTS, .fridge_watts = WATTS, .shed_rank = -i};
  }

  atoll_Settings settings = atoll_Settings_typical(60 * atoll_hertz);
  settings.surge = (atoll_SurgeSpec){.peak_percent = 1000, .outage_ticks = DAY, .fade_ticks = DAY};
  atoll_StationOrBadSetup made = atoll_Station_new(
    &settings, (atoll_EngineSpecSlice){generators, COUNT}, (atoll_NeighborhoodSpecSlice){neighborhoods, COUNT});
  EXPECT(made.kind == atoll_StationOrBadSetup_ok);

  atoll_Station *station = &made.ok;
  for (int i = 0; i < COUNT; i++) EXPECT(is_done(atoll_Station_start(station, i)));
  run_seconds(station, 10);
  for (int i = 0; i < COUNT; i++) {
    EXPECT(is_done(atoll_Station_close_breaker(station, i)) && is_done(atoll_Station_connect(station, i)));
  }

  atoll_Meters meters = atoll_Station_meters(station);
  EXPECT(meters.load_watts == 11LL * WATTS * COUNT && meters.generators.data[0].watts == 11LL * WATTS);
  EXPECT(meters.reserve_watts == meters.generators.data[0].available_watts * COUNT - meters.load_watts);
  atoll_drop_Meters(&meters);

  // The grid loses 31 Hz a second, so four neighborhoods go before every engine stalls.
  run_seconds(station, 10);
  atoll_TripSlice trips = atoll_Station_trips(station);
  EXPECT(trips.size == 4 + COUNT + 1);
  EXPECT(trips.data[0].event.kind == atoll_Event_neighborhood_shed);
  EXPECT(trips.data[0].event.neighborhood_shed.neighborhood == COUNT - 1);
  EXPECT(trips.data[0].event.neighborhood_shed.cause == atoll_ShedCause_underfrequency);
  EXPECT(trips.data[4].event.generator_tripped.cause == atoll_Cause_stall);
  EXPECT(trips.data[trips.size - 1].event.kind == atoll_Event_blackout);

  atoll_Station_acknowledge(station);
  meters = atoll_Station_meters(station);
  EXPECT(meters.reserve_watts == 0 && meters.overload_shedding_ticks_left.value == 400);
  EXPECT(meters.low_reserve.kind == atoll_Alarm_acknowledged && meters.low_reserve.acknowledged == 1001);
  for (int i = 0; i < COUNT; i++) EXPECT(meters.generators.data[i].underfrequency.alarm.kind == atoll_Alarm_acknowledged);
  atoll_drop_Meters(&meters);

  EXPECT(is_done(atoll_Station_set_overload_shedding_delay(station, DAY)));
  meters = atoll_Station_meters(station);
  EXPECT(meters.overload_shedding_ticks == DAY && meters.overload_shedding_ticks_left.value == DAY);
  atoll_drop_Meters(&meters);
  atoll_drop_Station(station);
}

int main(void) {
  test_an_engine_starts();
  test_wild_numbers_are_refused();
  test_the_account_reaches_c();
  test_watts_and_milliwatts_reach_c();
  test_a_setup_out_of_range_can_be_survived();
  test_the_settings_have_their_ranges();
  test_the_largest_station();
}
