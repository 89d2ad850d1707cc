# Notes

## Open questions
- **Should the cooler outlive the server?** SPEC.md doesn't ask for saving, so it doesn't. A restart
  gives a new cooler with new food, and so a new record of warm minutes.
- **Who may use it?** SPEC.md names one mechanic and no sign-in. Everyone who can reach the address
  shares one cooler, and may do anything to it. Nobody has a quota either, so a thousand clients in long
  `WAIT`s delay every reply by seconds, and keep new clients out until they're done.
- **When is food warm?** SPEC.md gives no temperature. It's above 41 °F here, as in the US Food Code,
  and the warmest food in the box decides. So a warm delivery counts until it has cooled.
- **What if the coil never gets cold after a defrost?** Real controllers often start the fans anyway
  after a few minutes. SPEC.md says that they wait, so here they wait without a limit. With a dead
  condenser fan and the door open that has taken 30 hours. `STATUS` shows `fan_delay`, but it has no alarm
  of its own.
- **Should a door that's left open ice the coil?** A mechanic may expect that. Here short openings add
  frost, but a door left open warms the coil past freezing within half an hour, and its frost melts.
  Icing it would take a larger compressor or a smaller coil, and new thresholds for the diagnosis.
- **Should a pressure trip's gauges be trusted?** They count however unsettled they are, since a tripping
  unit gives no others. So if one fault is mended just before another trips, a sound part can be listed
  under the real cause until the next trip.

## Rules that must always hold
1. The defrost heater and the compressor never run together.
2. After a defrost, the fans wait until the coil is cold again.
3. Every defrost ends, by temperature or by its time limit.
4. The compressor is never restarted before it has rested.
5. The minutes that the food spent warm are all recorded, and acknowledging an alarm never erases them.
6. A long defrost brings the next one sooner, and a short one never does.
7. The diagnosis is honest: it comes from the instruments, and never from knowing what was planted.

## Other rules
- The kitchen is always at 80 °F, and the condenser's air at 85 °F. The box holds 1,500 pounds of food.
- The compressor starts at 38 °F and stops at 35 °F. The evaporator's fans stop with it.
- The valve aims for 8 °F of superheat, and is shut while the compressor is stopped.
- The pressure switches reset by themselves, at 300 psig of head and at 30 psig of suction.
- The first defrost comes after four hours of running time. The coil then drips for two minutes, and
  `DEFROST` is refused until that's over.
- A coil holds 60 pounds of frost at most. In a box that's warm enough, as with the door left open, the
  coil runs above freezing and its frost melts.
- At most 20 deliveries, or 2,000 pounds, can be cooling at once. A delivery stops counting when it has
  reached the stored food's temperature, which can take a day.
- Warm minutes are rounded up. `WARM` lists the current spell and the 50 before it, and its total counts
  every spell.
- `food_warm` rings after 30 unbroken warm minutes, and `door_open` after 10 open ones.
  `defrost_timeout` is active until a defrost ends by temperature.
- An acknowledged alarm is quiet until its trouble has ended and come back.
- A fault is all or nothing. Planting one twice, or repairing one that isn't there, does nothing.
- The diagnosis lags a fault and its repair. It needs four steady minutes of running or a pressure trip
  for the gauges, a defrost for the heater, and a whole off cycle with cold food for the gasket. A jump
  in any current, or in the liquid's temperature after the drier, starts the four minutes again.
- Causes that score under 20 aren't listed, and one fault can hide another until it's repaired.
- `warm_stock` is any food that's well above the air, such as stored food that's recovering from a fault.
- Other clients' commands can fall between the hours of a long `WAIT`. One that can't finish in a
  shutdown's four seconds gets no reply.
- Blank lines are ignored, and a connection that's idle for 15 minutes is closed. So is one that takes
  a minute over a line, and a last line with no newline isn't run.
