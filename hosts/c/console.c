// A small training console. It reads one command a line, and prints the panel, each alarm and each trip.
#include <errno.h>
#include <stdio.h>
#include <stdlib.h>
#include <string.h>
#include "atoll.h"

#define COUNT(array) (sizeof(array) / sizeof *(array))

enum { WATTS_PER_KW = 1000 };

static const char help[] =
  "start|stop|close|open|trip|reset GENERATOR\n"
  "speed GENERATOR HZ       set its governor's no-load speed\n"
  "sync GENERATOR           close its breaker, waiting up to 30 seconds if only its phase is wrong\n"
  "connect|disconnect PLACE\n"
  "demand PLACE KW          set what it draws apart from its refrigerators\n"
  "ack                      acknowledge every ringing alarm\n"
  "delay SECONDS            set the overload-shedding delay, or switch it off with 0\n"
  "wait SECONDS\n"
  "panel\n";

static const char *const generator_names[] = {"big", "small"};
static const char *const place_names[] = {"clinic", "village", "harbor", "resort"};

static const char *const states[] = {
  [atoll_State_stopped] = "stopped", [atoll_State_starting] = "starting", [atoll_State_running] = "running",
  [atoll_State_online] = "online", [atoll_State_tripped] = "TRIPPED",
};
static const char *const feeders[] = {
  [atoll_Feeder_open] = "off", [atoll_Feeder_closed] = "on", [atoll_Feeder_shed] = "SHED",
};
static const char *const causes[] = {
  [atoll_Cause_overload] = "overload", [atoll_Cause_reverse_power] = "reverse power",
  [atoll_Cause_underfrequency] = "low frequency", [atoll_Cause_overspeed] = "overspeed",
  [atoll_Cause_stall] = "stall", [atoll_Cause_emergency_stop] = "emergency stop",
};
static const char *const shed_causes[] = {
  [atoll_ShedCause_underfrequency] = "low frequency", [atoll_ShedCause_overload] = "overload",
};
static const char *const refusals[] = {
  [atoll_Refusal_no_such_generator] = "there's no such generator",
  [atoll_Refusal_no_such_neighborhood] = "there's no such place",
  [atoll_Refusal_out_of_range] = "the number is out of range",
  [atoll_Refusal_breaker_closed] = "open its breaker first",
  [atoll_Refusal_needs_reset] = "it has tripped, so reset it first",
  [atoll_Refusal_not_running] = "it isn't running at speed",
  [atoll_Refusal_too_fast] = "it's too fast for the grid",
  [atoll_Refusal_too_slow] = "it's too slow for the grid",
  [atoll_Refusal_out_of_phase] = "it's out of phase with the grid",
  [atoll_Refusal_already_counted] = "the overload has already lasted that long",
};

typedef struct {
  atoll_Station *station;

  // What the station was built with. The meters don't show most of its delays.
  const atoll_Settings *settings;

  // How much of the station's history has been printed.
  size_t trips_shown;
  int64_t tick_shown;
} Console;

static atoll_StationOrBadSetup build_station(const atoll_Settings *settings) {
  atoll_EngineSpec generators[] = {atoll_EngineSpec_typical(200000), atoll_EngineSpec_typical(120000)};
  atoll_NeighborhoodSpec places[] = {
    {.base_watts = 15000, .fridge_watts = 3000, .shed_rank = 0, .is_essential = true},
    {.base_watts = 45000, .fridge_watts = 15000, .shed_rank = 3, .is_essential = false},
    {.base_watts = 20000, .fridge_watts = 25000, .shed_rank = 2, .is_essential = false},
    {.base_watts = 50000, .fridge_watts = 10000, .shed_rank = 1, .is_essential = false},
  };
  return atoll_Station_new(settings, (atoll_EngineSpecSlice){generators, COUNT(generators)},
                           (atoll_NeighborhoodSpecSlice){places, COUNT(places)});
}

// ---- Printing ----

static double seconds(int64_t ticks) { return (double)ticks / atoll_ticks_per_second; }
static double hz(int64_t microhertz) { return (double)microhertz / atoll_hertz; }
static double kw(int64_t watts) { return (double)watts / WATTS_PER_KW; }

enum { RELAYS_PER_GENERATOR = 4, MAX_RELAYS = RELAYS_PER_GENERATOR * COUNT(generator_names) };

// A generator's timed relay, with the delay that it counts down from.
typedef struct { const char *source, *cause; const atoll_RelayMeters *meters; int64_t delay; } Relay;
typedef struct { Relay data[MAX_RELAYS]; size_t size; } Relays;

// Returns every generator's timed relays, which point into `meters`.
static Relays relays_of(const atoll_Meters *meters, const atoll_Settings *settings) {
  const atoll_ProtectionSpec *limits = &settings->protection;
  Relays relays;
  Relay *next = relays.data;
  for (size_t i = 0; i < meters->generators.size; i++) {
    const atoll_GeneratorMeters *set = &meters->generators.data[i];
    const char *name = generator_names[i];
    *next++ = (Relay){name, causes[atoll_Cause_overload], &set->overload, limits->overload.ticks};
    *next++ = (Relay){name, causes[atoll_Cause_reverse_power], &set->reverse_power, limits->reverse_power.ticks};
    *next++ = (Relay){name, causes[atoll_Cause_underfrequency], &set->underfrequency, limits->underfrequency.ticks};
    *next++ = (Relay){name, causes[atoll_Cause_overspeed], &set->overspeed, limits->overspeed.ticks};
  }
  relays.size = (size_t)(next - relays.data);
  return relays;
}

typedef struct { const char *source, *cause; int64_t since; bool is_ringing; } Alarm;
typedef struct { Alarm data[1 + MAX_RELAYS]; size_t size; } Alarms;

// Adds an alarm unless it's quiet, after those that began to ring no later than it did.
static void add_alarm(Alarms *alarms, const char *source, const char *cause, atoll_Alarm alarm) {
  if (alarm.kind == atoll_Alarm_quiet) return;

  bool is_ringing = alarm.kind == atoll_Alarm_ringing;
  int64_t since = is_ringing ? alarm.ringing : alarm.acknowledged;
  size_t at = alarms->size++;
  for (; at > 0 && alarms->data[at - 1].since > since; at--) alarms->data[at] = alarms->data[at - 1];
  alarms->data[at] = (Alarm){source, cause, since, is_ringing};
}

// Returns the alarms that aren't quiet, oldest first.
static Alarms alarms_of(const atoll_Meters *meters, const Relays *relays) {
  Alarms alarms = {.size = 0};
  add_alarm(&alarms, "station", "low reserve", meters->low_reserve);
  for (size_t i = 0; i < relays->size; i++) {
    const Relay *relay = &relays->data[i];
    add_alarm(&alarms, relay->source, relay->cause, relay->meters->alarm);
  }
  return alarms;
}

static void print_alarms(const atoll_Meters *meters, const Relays *relays) {
  Alarms alarms = alarms_of(meters, relays);
  for (size_t i = 0; i < alarms.size; i++) {
    const Alarm *alarm = &alarms.data[i];
    printf("  alarm    %s: %s, from %.2f s, %s\n", alarm->source, alarm->cause, seconds(alarm->since),
           alarm->is_ringing ? "RINGING" : "acknowledged");
  }
}

static void print_if_counting(const char *source, const char *cause, int64_t ticks_left, int64_t delay) {
  if (ticks_left < delay) printf("  timer    %s: %s, %.2f s left\n", source, cause, seconds(ticks_left));
}

static void print_timers(const atoll_Meters *meters, const Relays *relays, const atoll_Settings *settings) {
  print_if_counting("shedding", shed_causes[atoll_ShedCause_underfrequency], meters->shedding_ticks_left,
                    settings->shedding.ticks);
  if (meters->overload_shedding_ticks_left.is_some) {
    print_if_counting("shedding", shed_causes[atoll_ShedCause_overload], meters->overload_shedding_ticks_left.value,
                      meters->overload_shedding_ticks);
  }

  for (size_t i = 0; i < relays->size; i++) {
    const Relay *relay = &relays->data[i];
    print_if_counting(relay->source, relay->cause, relay->meters->ticks_left, relay->delay);
  }
}

// Shows the overload-shedding delay, unless it's the one that the station was built with.
static void print_delay(const atoll_Meters *meters, const atoll_Settings *settings) {
  int64_t delay = meters->overload_shedding_ticks;
  if (delay == settings->overload_shedding_ticks) return;

  printf("  delay    shedding: %s, ", shed_causes[atoll_ShedCause_overload]);
  if (delay == 0) puts("off");
  else printf("%.2f s\n", seconds(delay));
}

static void print_panel(const Console *console) {
  atoll_Meters meters = atoll_Station_meters(console->station);
  printf("%7.2f s  ", seconds(meters.tick));
  if (meters.is_live) printf("%.2f Hz, %.1f kW\n", hz(meters.frequency), kw(meters.load_watts));
  else puts("the grid is dead");

  for (size_t i = 0; i < meters.generators.size; i++) {
    const atoll_GeneratorMeters *set = &meters.generators.data[i];
    printf("  %-8s %-8s %6.1f kW  %4d rpm  %3d%% warm  %5.1f L/h  %6.2f L used", generator_names[i],
           states[set->state], kw(set->watts), (int)set->rpm, (int)set->warmth_percent,
           set->fuel_ml_per_hour / 1000.0, set->fuel_used_ml / 1000.0);
    if (set->state == atoll_State_running && set->synchroscope.is_some) {
      atoll_Synchroscope scope = set->synchroscope.value;
      printf("  slip %+.2f Hz at %+.0f deg", hz(scope.slip), (double)scope.angle / atoll_degree);
    }
    putchar('\n');
  }

  for (size_t i = 0; i < meters.neighborhoods.size; i++) {
    const atoll_NeighborhoodMeters *place = &meters.neighborhoods.data[i];
    printf("  %-8s %-8s %6.1f kW", place_names[i], feeders[place->feeder], kw(place->watts));
    if (place->watts != place->demand_watts) printf("  (would draw %.1f)", kw(place->demand_watts));
    putchar('\n');
  }

  printf("  %-17s %6.1f kW\n", "reserve", kw(meters.reserve_watts));
  Relays relays = relays_of(&meters, console->settings);
  print_alarms(&meters, &relays);
  print_timers(&meters, &relays, console->settings);
  print_delay(&meters, console->settings);
  atoll_drop_Meters(&meters);
}

static void print_trip(const atoll_Trip *trip) {
  const atoll_Event *event = &trip->event;
  printf("%7.2f s  ", seconds(trip->tick));
  if (event->kind == atoll_Event_generator_tripped) {
    printf("TRIP %s: %s", generator_names[event->generator_tripped.generator], causes[event->generator_tripped.cause]);
  } else if (event->kind == atoll_Event_neighborhood_shed) {
    printf("SHED %s: %s", place_names[event->neighborhood_shed.neighborhood], shed_causes[event->neighborhood_shed.cause]);
  } else {
    printf("BLACKOUT");
  }
  printf(", at %.2f Hz and %.1f kW\n", hz(trip->frequency), kw(trip->watts));
}

// Prints the alarms and trips since the last command, in order of time, and a tick's alarms first.
// No alarm can be missed, since one that begins to ring stays so until the next `ack`.
static void print_news(Console *console) {
  atoll_Meters meters = atoll_Station_meters(console->station);
  atoll_TripSlice trips = atoll_Station_trips(console->station);
  Relays relays = relays_of(&meters, console->settings);
  Alarms alarms = alarms_of(&meters, &relays);
  size_t next = console->trips_shown;
  for (size_t i = 0; i < alarms.size; i++) {
    const Alarm *alarm = &alarms.data[i];
    if (alarm->since <= console->tick_shown) continue;

    while (next < trips.size && trips.data[next].tick < alarm->since) print_trip(&trips.data[next++]);
    printf("%7.2f s  ALARM %s: %s\n", seconds(alarm->since), alarm->source, alarm->cause);
  }

  while (next < trips.size) print_trip(&trips.data[next++]);
  console->trips_shown = next;
  console->tick_shown = meters.tick;
  atoll_drop_Meters(&meters);
}

// ---- Reading a command ----

typedef enum { PANEL, ACK, START, STOP, CLOSE, SYNC, OPEN, TRIP, RESET, CONNECT, DISCONNECT, SPEED, DEMAND, DELAY, WAIT } Verb;
typedef enum { NO_TARGET, GENERATOR, PLACE } TargetKind;

// A verb is followed by its target's name, if it has one, and then by a number, if it has a unit.
// `unit` is how many of the library's units make one of the operator's.
typedef struct { const char *word; TargetKind target; int64_t unit; } Syntax;

static const Syntax syntaxes[] = {
  [PANEL] = {"panel", NO_TARGET, 0},
  [ACK] = {"ack", NO_TARGET, 0},
  [START] = {"start", GENERATOR, 0},
  [STOP] = {"stop", GENERATOR, 0},
  [CLOSE] = {"close", GENERATOR, 0},
  [SYNC] = {"sync", GENERATOR, 0},
  [OPEN] = {"open", GENERATOR, 0},
  [TRIP] = {"trip", GENERATOR, 0},
  [RESET] = {"reset", GENERATOR, 0},
  [CONNECT] = {"connect", PLACE, 0},
  [DISCONNECT] = {"disconnect", PLACE, 0},
  [SPEED] = {"speed", GENERATOR, atoll_hertz},
  [DEMAND] = {"demand", PLACE, WATTS_PER_KW},
  [DELAY] = {"delay", NO_TARGET, atoll_ticks_per_second},
  [WAIT] = {"wait", NO_TARGET, atoll_ticks_per_second},
};

// A line's first few words. No command has four, so the fourth only shows that there are too many.
typedef struct { char data[4][32]; int size; } Words;

// A number in the library's unit. `has_vanished` is true if it was above 0, and has been rounded to 0.
typedef struct { int64_t value; bool has_vanished; } Amount;

// `target` is the position of a generator or a place.
typedef struct { Verb verb; int64_t target; Amount amount; } Command;

// A blank line or a comment has no words.
static Words split(const char *line) {
  Words words;
  words.size = sscanf(line, "%31s %31s %31s %31s", words.data[0], words.data[1], words.data[2], words.data[3]);
  if (words.size < 1 || words.data[0][0] == '#') words.size = 0;
  return words;
}

// Returns -1 for an unknown name, which the library refuses.
static int64_t find(const char *const *names, size_t count, const char *name) {
  for (size_t i = 0; i < count; i++) {
    if (strcmp(names[i], name) == 0) return (int64_t)i;
  }
  return -1;
}

// Reads a number, and converts it to the library's unit. Returns false unless it's from 0 to a million.
static bool read_amount(const char *word, int64_t unit, Amount *amount) {
  char *end;
  errno = 0;
  double number = strtod(word, &end);
  if (end == word || *end != '\0' || !(number >= 0 && number <= 1e6)) return false;

  // A number that's too small for a double reads as 0, and only errno tells them apart.
  bool is_zero = number == 0 && errno != ERANGE;
  amount->value = (int64_t)(number * (double)unit + 0.5);
  amount->has_vanished = amount->value == 0 && !is_zero;
  return true;
}

// Returns false if the words aren't a command.
static bool parse(const Words *words, Command *command) {
  size_t verb = 0;
  while (verb < COUNT(syntaxes) && strcmp(syntaxes[verb].word, words->data[0]) != 0) verb++;
  if (verb == COUNT(syntaxes)) return false;

  const Syntax *syntax = &syntaxes[verb];
  bool has_target = syntax->target != NO_TARGET, has_amount = syntax->unit != 0;
  if (words->size != 1 + has_target + has_amount) return false;

  *command = (Command){.verb = (Verb)verb};
  if (syntax->target == GENERATOR) command->target = find(generator_names, COUNT(generator_names), words->data[1]);
  if (syntax->target == PLACE) command->target = find(place_names, COUNT(place_names), words->data[1]);
  return !has_amount || read_amount(words->data[words->size - 1], syntax->unit, &command->amount);
}

// ---- Carrying it out ----

// Returns why a command was refused, or NULL if it wasn't.
static const char *reason_in(atoll_NothingOrRefusal answer) {
  return answer.kind == atoll_NothingOrRefusal_failed ? refusals[answer.failed] : NULL;
}

static bool is_live(const atoll_Station *station) {
  atoll_Meters meters = atoll_Station_meters(station);
  bool result = meters.is_live;
  atoll_drop_Meters(&meters);
  return result;
}

// Watches the synchroscope as an operator would, and closes the breaker when the needle comes around.
// Returns why it gave up, or NULL if the breaker closed.
static const char *synchronize(atoll_Station *station, int64_t generator) {
  for (int waited = 0;; waited++) {
    atoll_NothingOrRefusal answer = atoll_Station_close_breaker(station, generator);
    bool is_worth_waiting = answer.kind == atoll_NothingOrRefusal_failed && answer.failed == atoll_Refusal_out_of_phase;
    if (!is_worth_waiting || waited == 30 * atoll_ticks_per_second) return reason_in(answer);
    atoll_Station_step(station);

    // A dead grid would let the breaker close, onto every neighborhood that's still switched on.
    if (!is_live(station)) return "the grid went dead";
  }
}

// No ticks would switch the timer off, which only a delay of exactly 0 asks for.
static const char *set_delay(atoll_Station *station, Amount ticks) {
  if (ticks.has_vanished) return refusals[atoll_Refusal_out_of_range];
  return reason_in(atoll_Station_set_overload_shedding_delay(station, ticks.value));
}

// Returns why the command was refused, or NULL if it wasn't.
static const char *run(const Console *console, Command command) {
  atoll_Station *station = console->station;
  switch (command.verb) {
    case START: return reason_in(atoll_Station_start(station, command.target));
    case STOP: return reason_in(atoll_Station_stop(station, command.target));
    case CLOSE: return reason_in(atoll_Station_close_breaker(station, command.target));
    case SYNC: return synchronize(station, command.target);
    case OPEN: return reason_in(atoll_Station_open_breaker(station, command.target));
    case TRIP: return reason_in(atoll_Station_trip(station, command.target));
    case RESET: return reason_in(atoll_Station_reset(station, command.target));
    case CONNECT: return reason_in(atoll_Station_connect(station, command.target));
    case DISCONNECT: return reason_in(atoll_Station_disconnect(station, command.target));
    case SPEED: return reason_in(atoll_Station_set_speed(station, command.target, command.amount.value));
    case DEMAND: return reason_in(atoll_Station_set_demand(station, command.target, command.amount.value));
    case DELAY: return set_delay(station, command.amount);
    case PANEL:
      print_panel(console);
      break;
    case ACK:
      atoll_Station_acknowledge(station);
      break;
    case WAIT:
      for (int64_t tick = 0; tick < command.amount.value; tick++) atoll_Station_step(station);
      break;
  }
  return NULL;
}

// Carries out a line, and prints what came of it. Returns false if the line isn't a command.
static bool obey(Console *console, const char *line) {
  Words words = split(line);
  if (words.size == 0) return true;

  Command command;
  if (!parse(&words, &command)) return false;

  // A refusal ends its command, so whatever happened during that comes first.
  const char *refusal = run(console, command);
  print_news(console);
  if (refusal) printf("Can't %s %s: %s.\n", words.data[0], words.data[1], refusal);
  return true;
}

int main(void) {
  atoll_Settings settings = atoll_Settings_typical(50 * atoll_hertz);
  atoll_StationOrBadSetup made = build_station(&settings);
  if (made.kind == atoll_StationOrBadSetup_failed) {
    fputs("The station's setup was refused.\n", stderr);
    return 1;
  }

  Console console = {.station = &made.ok, .settings = &settings};
  size_t capacity = 0;
  char *line = NULL;
  int status = 0;
  while (getline(&line, &capacity, stdin) != -1) {
    if (!obey(&console, line)) {
      fprintf(stderr, "That isn't a command. Try:\n%s", help);
      status = 2;
    }

    fflush(stdout);
  }

  if (!feof(stdin) || ferror(stdout)) {
    fputs(ferror(stdout) ? "The output couldn't be written.\n" : "The commands couldn't be read.\n", stderr);
    status = 1;
  }

  free(line);
  atoll_drop_Station(console.station);
  return status;
}
