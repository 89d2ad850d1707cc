# Notes

## Open questions
- Should the gasket's limit on deliveries be lower than 500 pounds? That much at 33 °F can still clear a torn
  gasket: after `PLANT torn_gasket, WAIT 253, STOCK 500 33`, no cause is listed for 94 minutes. It happened
  at 7 of 700 arrival times, and at none with 480 pounds or at 34 °F. The ticket gives 500, so that stands.

## Rules that must always hold
1. The defrost heater and the compressor never run together.
2. After a defrost, the fans wait until the coil is cold again, on either `FANS` setting.
3. Every defrost ends, by temperature or by its time limit.
4. The compressor is never restarted before it has rested.
5. The minutes that the food spent warm are all recorded, and acknowledging an alarm never erases them.
6. A long defrost brings the next one sooner, and a short one never does.
7. The diagnosis is honest: it comes from the instruments, and never from knowing what was planted.
8. The trend adds up. Every second counts in exactly one period, a longer period is just its minutes put
   together, and the warm time is the same time that `WARM` counts.
9. No request, `ACK` included, changes a finished period or an event. They only age out.
10. The logbook gives away no planted fault. It shows only what the instruments read, what the controller
    did, and what the mechanic did to the door and the alarms.
11. The `FANS` setting is for the fans alone. The compressor starts and stops by the same rules on either.
12. Choosing or changing that setting never makes the diagnosis rank first a part that was never broken.
13. A heater whose latest defrost reading shows it drawing current is never listed.
14. An active `food_warm` is never quiet for more than four hours at a stretch, and neither silencing it
    nor its ringing again changes the warm minutes.
15. A large delivery that's still settling never changes the gasket's verdict.

## Other rules
- Nothing is saved. A restart gives a new cooler with new food, no warm minutes and an empty logbook.
- There's no sign-in or quota. Everyone who can reach the address shares one cooler, and may do anything
  to it. A thousand clients in long `WAIT`s delay every reply by seconds, and keep new clients out.
- Food is warm above 41 °F, and the warmest food in the box decides. So a warm delivery counts until it
  has cooled.
- After a defrost, the fans' wait has no limit and no alarm of its own. `STATUS` shows `fan_delay`.
  `FANS ON` doesn't shorten it, so a box that's idle, resting or tripped has still air until its next run.
- A pressure trip's gauges count, however unsettled they are. So if one fault is mended just before
  another trips, a sound part can be listed under the real cause until the next trip.
- The kitchen is always at 80 °F, and the condenser's air at 85 °F. The box holds 1,500 pounds of food.
- The compressor starts at 38 °F and stops at 35 °F. On `FANS AUTO` the evaporator's fans stop with it.
  On `FANS ON` they stop only for a defrost and the wait after it.
- The valve aims for 8 °F of superheat, and is shut while the compressor is stopped.
- The pressure switches reset by themselves, at 300 psig of head and at 30 psig of suction.
- The first defrost comes after four hours of running time. The coil then drips for two minutes, and
  `DEFROST` is refused until that's over.
- A coil holds 60 pounds of frost at most. In a box that's warm enough, as with the door left open, the
  coil runs above freezing and its frost melts.
- At most 20 deliveries, or 2,000 pounds, can be cooling at once. A delivery stops counting when it has
  reached the stored food's temperature, which can take a day.
- Warm minutes are rounded up. `WARM` lists the current spell and the 50 before it, and its total counts
  every spell.
- `food_warm` rings after 30 unbroken warm minutes, and `door_open` after 10 open ones.
  `defrost_timeout` is active until a defrost ends by temperature.
- An acknowledged alarm is quiet until its trouble has ended and come back, but for `food_warm`'s repeat.
  If that trouble ends in the very second in which it would repeat, it doesn't.
- A fault is all or nothing. Planting one twice, or repairing one that isn't there, does nothing.
- The diagnosis lags a fault and its repair. It needs four steady minutes of running or a pressure trip
  for the gauges, a defrost for the heater, and a whole off cycle with cold food for the gasket. A jump
  in any current, or in the liquid's temperature after the drier, starts the four minutes again.
- An off cycle in which the fans were switched on for even a second says nothing about the gasket. So
  after `FANS AUTO`, the first that counts is the one after the compressor's next stop.
- One second with over 500 pounds settling spoils the warm-up that's being timed, as an open door does.
  The controller senses those pounds, but no reply shows them.
- `ON` melts the frost between runs, so the defrost interval grows, up to 16 hours. Back on `AUTO`, the
  coil can then really ice up and a defrost can time out, until the interval has been learned again.
- A heater that draws no current scores 65, or 100 if the latest defrost timed out. With a working heater,
  a timeout shows only in `DEFROSTS`, `EVENTS` and `defrost_timeout`.
- Causes that score under 20 aren't listed, and one fault can hide another until it's repaired.
- `warm_stock` is any food that's well above the air, such as stored food that's recovering from a fault.
- Other clients' commands can fall between the hours of a long `WAIT`. One that can't finish in a
  shutdown's four seconds gets no reply.
- Blank lines are ignored, and a connection that's idle for 15 minutes is closed. So is one that takes
  a minute over a line, and a last line with no newline isn't run.
- The logbook is the same whether time passes by `WAIT` or by the clock. Its memory stops growing once it
  holds 168 hours and 5,000 events, and even then it doesn't double the time that `WAIT 1440` takes.
- An unfinished period's `cause` is from the end of its last second too. So after `DOOR` or `STOCK` it can
  differ from `DIAGNOSE` until the clock moves.
- A defrost's events are timed at the start of the second in which the heater switches, and an alarm's at
  the end of the second in which it changes. So `defrost_timeout` begins a second after its defrost ends.
- An alarm that comes back while it's still listed gets a new `alarm_began`, though `ALARMS` keeps the
  time when it was first raised. Silencing one whose trouble has ended is logged too.
- `EVENTS n` takes a whole number of any size.
