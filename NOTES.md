# Notes

## Open questions
- **Should the cooler outlive the server?** SPEC.md doesn't ask for saving, so it doesn't. A restart
  gives a new cooler with new food, and so a new record of warm minutes.
- **Who may use it?** SPEC.md names one mechanic and no sign-in. Everyone who can reach the address
  shares one cooler, and may do anything to it.
- **When is food warm?** SPEC.md gives no temperature. It's above 41 °F here, as in the US Food Code,
  and the warmest food in the box decides. So a warm delivery counts until it has cooled.
- **What if the coil never gets cold after a defrost?** Real controllers often start the fans anyway
  after a few minutes. SPEC.md says that they wait, so here they wait without a limit.

## Rules that must always hold
1. The defrost heater and the compressor never run together.
2. After a defrost, the fans wait until the coil is cold again.
3. Every defrost ends, by temperature or by its time limit.
4. The compressor is never restarted before it has rested.
5. The minutes that the food spent warm are all recorded, and acknowledging an alarm never erases them.
6. A long defrost brings the next one sooner, and a short one never does.
7. The diagnosis is honest: it comes from the instruments, and never from knowing what was planted.
