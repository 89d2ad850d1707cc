# Walk-in cooler controller

This server simulates a walk-in cooler, and the controller that runs it. It's for a mechanic who wants to
try remote diagnosis before trusting it with a customer's food. Over TCP, the mechanic can poll the cooler,
open its door, add warm stock and plant faults, and then see whether the diagnosis finds them.

The cooler runs on R-404A, and its coil gathers frost. The controller meters the refrigerant, rests the
compressor between runs, and learns when to defrost. A logbook keeps the last week, to be read afterwards.

## Running it

Build the server, and start it with its clock stopped:

    stet release
    out/main --listen 127.0.0.1:9000 --speed 0

Any client that sends lines can talk to it. In another terminal, this bash script plants a refrigerant
leak, lets a day pass, reads the gauges and asks for a diagnosis:

    exec 3<>/dev/tcp/127.0.0.1/9000
    printf 'PLANT low_refrigerant\nWAIT 1440\nGAUGES\nDIAGNOSE\n' >&3
    head -n 7 <&3

That prints:

    OK
    OK time=24:00:00 mode=cooling box=42.7 food=42.0 coil=38.5 frost=0.0 door=closed compressor=on fans=on heater=off valve=100.0 defrost_in=15:27:07 warm_minutes=395 ringing=1
    OK suction=25.6 evaporating=-8.6 suction_line=42.3 superheat=50.9 head=222.2 condensing=95.8 liquid_line=94.8 subcooling=1.0 drier_outlet=94.8 return_air=42.7 supply_air=40.2 condenser_air=85.0 compressor_amps=4.0 condenser_fan_amps=0.7 evaporator_amps=0.9
    OK 3
    gauges_read=23:59:59 gasket_read=never
    cause=low_refrigerant score=100 seen=23:59:59 why=superheat 50.9 F at 25.6 psig, subcooling 1.0 F
    cause=restricted_drier score=35 seen=23:59:59 why=superheat 50.9 F at 25.6 psig, 0.0 F drop across the drier

The diagnosis has ranked the leak first, from the readings alone.

`--speed` is the number of simulated seconds in a real one, from 0 to 3600, and is 1 by default. With 0,
only `WAIT` moves the clock. There's no sign-in, so everyone who can reach the address shares one cooler,
and may do anything to it. Nothing is saved. A restart gives a new cooler with new food, no warm minutes
and an empty logbook.

## The protocol

A request is one line, in upper or lower case. A reply is `OK`, with any `name=value` pairs, or `OK n`
followed by n lines, or `ERR` and a word. Temperatures are in °F, pressures in psig and weights in
pounds. Times are `h:mm:ss` on the cooler's clock.

| Request | What it shows or does |
|-|-|
| `STATUS` | The mode, the main temperatures, and what's switched on. `valve` is in percent, `defrost_in` is in the compressor's running time, and `ringing` counts unacknowledged alarms. `frost` is a look at the coil, which the controller doesn't get |
| `GAUGES` | Pressures, line and air temperatures, superheat, subcooling and amps |
| `DIAGNOSE` | The likely causes of poor cooling, best first. See the diagnosis, below |
| `DEFROSTS` | The latest 20 defrosts: how long each took, how it ended, and the interval learned from it |
| `WARM` | All the minutes that any food has spent above 41 °F, and the latest warm spells |
| `ALARMS` | The alarms that are active or unacknowledged: `food_warm`, `door_open`, `high_pressure`, `low_pressure` and `defrost_timeout` |
| `TREND minutes rows` | The latest 1 to 500 periods, of 1 to 1440 minutes each. See the logbook, below |
| `EVENTS`, `EVENTS n` | The latest 200 events, or the oldest 200 that are kept and numbered above n |
| `ACK alarm`, `ACK ALL` | Acknowledges alarms |
| `WAIT minutes` | Skips ahead by 1 to 1440 minutes, and replies as `STATUS` does |
| `DOOR OPEN`, `DOOR CLOSE` | Moves the door |
| `STOCK pounds degrees` | Adds 1 to 2000 pounds of food, at 33 to 165 °F, in whole numbers |
| `DEFROST` | Starts a defrost in the cooler's next second |
| `FANS ON`, `FANS AUTO` | Keeps the evaporator's fans on between the compressor's runs, or stops them with it, from the cooler's next second. A new cooler is on `AUTO` |
| `FANS` | Shows that setting, as `setting=on` or `setting=auto` |
| `PLANT fault`, `REPAIR fault` | Breaks or mends one of `low_refrigerant`, `restricted_drier`, `weak_compressor`, `dirty_condenser`, `dead_condenser_fan`, `dead_evaporator_fan`, `dead_heater` and `torn_gasket` |
| `FAULTS` | Shows what's planted |
| `HELP` | Lists the requests |

The errors are `usage`, `no_space` (for stock), `defrosting` and `not_raised` (for an alarm). After
`unknown`, `too_long` (over 256 bytes) or `busy` (too many clients), the connection is closed.

The modes are `idle`, `resting`, `cooling`, `defrosting`, `dripping`, `fan_delay`, `high_pressure` and
`low_pressure`. On `FANS ON`, a box that's cold enough shows `mode=idle compressor=off fans=on`. The fans
still stop for a defrost, and wait after it until the compressor has chilled the coil.

## The alarms

An alarm is listed from when its trouble begins until that has ended and somebody has acknowledged it. It
rings until it's acknowledged.

If `food_warm` is still active four hours after the `ACK` that silenced it, it rings again, and keeps its
`raised`. An `ACK` that finds it already silent doesn't put that off. No other alarm repeats.

## The diagnosis

The first line of `DIAGNOSE` says when the gauges were last read in a steady run, and when the gasket was
last judged. Either may be `never`. Each later line is a cause, which is one of the faults, `iced_coil`,
`door_open` or `warm_stock`. Its score out of 100 says how well the readings fit, and `why` takes the rest
of the line.

The gasket is judged by how fast the box warms from 35 °F to 38 °F between two runs. `gasket_read` is when
that last happened, whether it was found sound or torn, and is the `seen` of a listed `torn_gasket`. That
verdict stands until the next, so an old or missing time means that the gasket may have torn, or been
mended, since. These keep it from being judged:
- The fans run in the off cycle. So it takes `AUTO` to find a torn gasket, or to clear a mended one.
- The door is opened, or a defrost's heater runs, during the warm-up.
- Any food reads above 37.2 °F.
- More than 500 pounds of deliveries, in all, are still settling. A delivery is settling, and counts toward
  the limit on stock, until it has reached the stored food's temperature. That can take a day.
- The box never gets down to 35 °F, as when another fault spoils the cooling.

A very cold delivery of 500 pounds, or just under, can hide a torn gasket for a while, since it slows the
warm-up without keeping it from being judged. On a new server with `--speed 0`, send `PLANT torn_gasket`,
`WAIT 253`, `STOCK 500 33` and `WAIT 60`. `DIAGNOSE` then lists no cause, and has `gasket_read=4:26:10`.
After another `WAIT 120`, it lists `torn_gasket` again. With `STOCK 501 33`, that stays first throughout.
Some hours after a large delivery, as little as 400 pounds at 33 °F can hide it too.

## The logbook

`TREND` cuts the clock into periods from 0:00:00, and lists the latest ones, oldest first. The last may be
unfinished, and one that began more than 168 hours ago is left out. A row has these pairs:

| Pairs | What they say |
|-|-|
| `from`, `to` | The period holds each second that begins at or after `from` and before `to` |
| `box_min`, `box_max`, `food_max` | The extremes of the readings at the start of those seconds |
| `run`, `heater`, `door`, `warm` | How long the compressor ran, the heater was on, the door was open, and the food was warm as `WARM` counts it |
| `starts` | How often the compressor started |
| `suction`, `head`, `superheat`, `subcooling` | The period's latest gauges of the kind that `DIAGNOSE` reports as `gauges_read`, or `none` |
| `cause` | What `DIAGNOSE` ranked first as the period's last second ended, or `none` |

Events are numbered from 1, and the latest 5,000 are kept. `EVENTS` lists them oldest first, each as
`number=… time=… event=…`. To carry on where you left off, give it the last number that you saw.

| Event | When it's logged |
|-|-|
| `door_opened`, `door_closed` | A command really moves the door |
| `defrost_started` with `started_by`, `defrost_ended` with `ended_by` | The heater goes on or off. The words and times agree with `DEFROSTS` |
| `alarm_began`, `alarm_ended`, with `alarm` | An alarm becomes active or stops being so, even if it's still listed or is acknowledged. Those in the same second go in the order of the `ALARMS` row above |
| `alarm_repeated` with `alarm` | `food_warm` rings again. It's timed and ordered as `alarm_began` would be |
| `acknowledged` with `alarm` | An `ACK` silences an alarm. Several go in the order in which `ALARMS` listed them |

## What's proved

These hold after any commands, with any faults, and whatever the sensors read. They're about what the cooler
does and records, and they take its readings as given. All else is under "What's only tested", below.

**The equipment.** The controller decides once a second from that second's readings, and the compressor,
the fans and the heater are switched just as it decided.
- The defrost heater never runs with the compressor or the fans.
- Once the heater has run, the fans stay off until the compressor is running and the coil reads 30 °F
  or less, and then they start, on either `FANS` setting. At other times they always run on `ON`, and
  run just when the compressor does on `AUTO`.
- The setting lasts until `FANS` changes it. The compressor, the valve and the heater follow the same
  rules on either setting. Their timing can still differ, since running fans change the readings.
- The heater stays on until the coil reads 50 °F or 30 minutes have passed, and no longer. The coil then
  drips for two minutes with everything off, and the defrost is over.
- A compressor that has stopped rests for five minutes before it starts again. It doesn't run with the
  box at 35 °F or below. Once the head reaches 425 psig, it's off until that's down to 300. Once the
  suction falls to 5 psig, it's off until that's up to 30.
- It does run when the box is at 38 °F or above, if it has rested, no defrost is under way, the head is
  at most 300 psig and the suction is at least 30. Once it runs, only a defrost, one of those two
  pressure trips or a box at 35 °F stops it.
- No command but `WAIT` moves the clock, switches an output, or resets the rest, the heater's time limit
  or the fan delay. A `WAIT` that's answered has added just the time that was asked for.

**Defrosts.**
- A defrost starts exactly when `DEFROST` has been accepted, or the compressor has run for the whole
  interval since the last one.
- Each is logged with the time that the heater was on. It's logged as a timeout exactly when the coil
  still read under 50 °F, and as the mechanic's exactly when `DEFROST` was accepted for it.
- The interval stays within 2 to 16 hours of running time, and changes only when a defrost ends. A timeout
  sets it to 2 hours. Otherwise, within those limits, a defrost of over 15 minutes shortens it, and one of
  under 15 lengthens it if it was scheduled. A mechanic's never lengthens it, and a short one never
  shortens it.

**The food's record.**
- The warm total is exactly the number of seconds in which the food's probe read above 41 °F, and that
  probe reads the warmest food in the box.
- The total never goes down while the server runs, though a restart begins again from 0. No command but
  `WAIT` changes the record at all, and an `ACK` changes nothing in the box either.
- The `warm_minutes` of `STATUS` and `WARM` is that total, rounded up.

**The food's alarm.**
- A listed `food_warm` is never silent for more than four hours at a stretch. The silence is timed from the
  `ACK` that began it, and no later one puts that off.
- Neither that `ACK` nor the ringing again changes the warm total, which goes by the probe alone.

**The diagnosis.**
- It never comes from knowing what was planted. Two coolers whose instruments have read the same, and
  that were asked for the same defrosts and fan settings, give the same reply to `DIAGNOSE`, whatever
  faults or frost they have. The instruments include the door's switch and the pounds of deliveries that
  are still settling. Planting or repairing a fault changes no reading until time passes.
- The compiler also refuses any call of `Faults.has`, which says whether a fault is planted, outside the
  physics and `FAULTS`.
- `DIAGNOSE` lists its causes with higher scores first, and a tie always goes the same way.
- `dead_heater` is listed exactly when the heater drew no current in the latest second that it was switched
  on, however that defrost ended.
- The gasket's verdict never changes while more than 500 pounds of deliveries are settling, and never comes
  from a warm-up in which they were.
- `gasket_read` is the time of that verdict, and so is the `seen` of a listed `torn_gasket`.

**The logbook.**
- `TREND`'s periods run up to now with no gap or overlap, and go back as far as `rows` and the 168 hours
  allow. Each row's times, starts and extremes are exactly those of its own seconds, as the probes read
  them and the equipment was given them. So a longer period is just its minutes put together.
- The trend's warm seconds are the very ones that `WARM` counts.
- A finished period reads the same until it ages out, and no command but `WAIT` changes the trend at all.
- Events are numbered from 1 with none skipped or reused, and nothing changes one. Just the latest 5,000
  are kept. `EVENTS` lists the latest 200, and `EVENTS n` the oldest 200 that are kept and numbered above
  n. `PLANT`, `REPAIR`, `STOCK` and `FANS` add none.
- The logbook shows no more of a planted fault than the instruments do. Two coolers whose instruments
  have read the same, and that were given the same commands, give the same replies to `TREND` and
  `EVENTS`, whatever faults they have.

## What's checked as it runs

The server checks that the simulation's numbers stay finite and fit their types. The proofs are about the
seconds that finish. If one didn't, that request's connection would close or that tick of the clock would
be lost, and its unfinished change to the cooler would be dropped. No test has seen that happen.

## What's only tested

None of this is proved.

**The server.** Tests cover reading a request, passing it to the cooler, and writing and sending the reply,
with each number under the right name. They also cover the pace of the real-time clock, clients that act
at once, and shutting down.

**The physics.** The readings come from a simple model, and are rounded to a tenth. Its pressures are tested
against a chart, its currents against what's switched on, its pipes against what could warm or cool them,
and its faults against their usual symptoms. It hasn't been compared with a real cooler.

**The valve and the defrosts.** Tests show that the valve holds the superheat, that the learned interval
levels off, and that `DEFROSTS` keeps its older entries. The interval doesn't always keep the coil clear.

**The food and the alarms.** Tests show that a delivery stays in the box until it has cooled, and that `WARM`
lists the right spells. They show that each alarm is listed when its trouble comes, that `food_warm` doesn't
repeat early, and that no other alarm repeats.

**The diagnosis.** Whether it's right is only tested, and its thresholds suit this simulated unit alone. That
covers the scores, which causes are found, and whether the gasket is ever judged.
- Each fault alone is ranked first, on either `FANS` setting, though the gasket needs `AUTO`.
- A sound part is never ranked first in the first hour of any of the 256 mixes of faults, on either setting.
- Nor is one while a single fault comes and goes, however the setting changes, or on going back to `AUTO`
  within an off cycle or after days.
- A delivery leaves a sound gasket unlisted. It leaves a torn one listed, unless it's a very cold one of
  the kind described above.

**The logbook.** A row's gauges and `cause`, and that each event is logged when it happens, are tested
against polling every second. Its speed, and that its memory stops growing once it's full, were only
measured by hand.

To run the proofs, use `stet prove`. To run the tests, use `stet test --scripts`.
