# Notes

## Rules that must always hold
1. The defrost heater and the compressor never run together.
2. After a defrost, the fans wait until the coil is cold again, on either `FANS` setting.
3. Every defrost ends, by temperature or by its time limit.
4. The compressor is never restarted before it has rested.
5. Warm food is never hidden. Every minute that it spent warm is recorded, and neither an `ACK` nor an
   alarm's ringing again changes those minutes. An active `food_warm` is never quiet for more than four
   hours at a stretch.
6. A long defrost brings the next one sooner, and a short one never does.
7. Neither the diagnosis nor the logbook knows what was planted. The diagnosis comes from the instruments.
   The logbook shows only what they read, what the controller did, and what the mechanic did to the door
   and the alarms.
8. The trend adds up. Every second counts in exactly one period, a longer period is just its minutes put
   together, and the warm time is the same time that `WARM` counts.
9. No request, `ACK` included, changes a finished period or an event. They only age out.
10. The `FANS` setting is for the fans alone. The compressor starts and stops by the same rules on either,
    and choosing or changing it never makes the diagnosis rank first a part that was never broken.
11. A heater whose latest defrost reading shows it drawing current is never listed.
12. A large delivery that's still settling never changes the gasket's verdict.

## Other rules
These are the ones that neither SPEC.md nor README.md gives.

### The box
- The kitchen is always at 80 °F, and the condenser's air at 85 °F. The box holds 1,500 pounds of food.
- At most 20 deliveries, or 2,000 pounds, can be settling at once. No reply shows those pounds.
- A coil holds 60 pounds of frost at most. In a box that's warm enough, as with the door left open, the
  coil runs above freezing and its frost melts.
- A fault is all or nothing. Planting one twice, or repairing one that isn't there, does nothing.

### The controller
- The valve aims for 8 °F of superheat, and is shut while the compressor is stopped.
- The first defrost comes after four hours of running time. `DEFROST` is refused from when the heater goes
  on until the coil has dripped.
- After a defrost, the fans' wait has no limit and no alarm of its own. `STATUS` shows `fan_delay`.
  Even on `ON`, a box that's idle, resting or tripped has still air until its next run.
- `ON` melts the frost between runs, so the defrost interval grows, up to 16 hours. Back on `AUTO`, the
  coil can then really ice up and a defrost can time out, until the interval has been learned again.

### The alarms and the food's record
- `food_warm` rings after 30 unbroken warm minutes, and `door_open` after 10 open ones.
  `defrost_timeout` is active until a defrost ends by temperature.
- An acknowledged alarm rings anew if its trouble ends and comes back. One that comes back while it's still
  listed keeps its `raised`.
- `food_warm` doesn't repeat if its trouble ends in the very second in which it would.
- `WARM` lists the current spell and the 50 before it.

### The diagnosis
- It lags a fault and its repair. It needs four steady minutes of running or a pressure trip for the
  gauges, and a defrost for the heater. A jump in any current, or in the liquid's temperature after the
  drier, starts the four minutes again.
- A pressure trip's gauges count, however unsteady they are. So if one fault is mended just before
  another trips, a sound part can be listed under the real cause until the next trip.
- One second of the fans spoils a whole off cycle for the gasket. So after `FANS AUTO`, the first that
  counts is the one after the compressor's next stop. One second with over 500 pounds settling spoils the
  warm-up that's being timed, as an open door does.
- A heater that draws no current scores 65, or 100 if the latest defrost timed out. With a working heater,
  a timeout shows only in `DEFROSTS`, `EVENTS` and `defrost_timeout`.
- Causes that score under 20 aren't listed, and one fault can hide another until it's repaired.
- `warm_stock` is any food that's well above the air, such as stored food that's recovering from a fault.

### The logbook
- It's the same whether time passes by `WAIT` or by the clock. Even when it's full, keeping it doesn't
  double the time that `WAIT 1440` takes.
- An unfinished period's `cause` is from the end of its last second too. So after `DOOR` or `STOCK` it can
  differ from `DIAGNOSE` until the clock moves.
- A defrost's events are timed at the start of the second in which the heater switches, and an alarm's at
  the end of the second in which it changes. So `defrost_timeout` begins a second after its defrost ends.
- Silencing an alarm whose trouble has ended is logged too.
- `EVENTS n` takes a whole number of any size.

### Connections
- There's no quota. A thousand clients in long `WAIT`s delay every reply by seconds, and keep new clients
  out.
- Other clients' commands can fall between the hours of a long `WAIT`. One that can't finish in a
  shutdown's four seconds gets no reply.
- Blank lines are ignored, and a connection that's idle for 15 minutes is closed. So is one that takes
  a minute over a line, and a last line with no newline isn't run.
