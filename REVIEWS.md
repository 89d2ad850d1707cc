# Reviews

Bugs 1 to 3 below have since been mended. `food_warm` now rings again, and `DIAGNOSE` says when the gasket
was last judged. The owner has decided that the other gaps stay as they are.

## 2027-01-09, of commit 7628003

Two bugs, both in the diagnosis. Each input below goes to a new server with `--speed 0`, a request to a line.

### Bugs

**1. A heater that was never broken is ranked first, though it draws its full current.**

    WAIT 1440, PLANT torn_gasket, STOCK 1168 136, WAIT 1440, WAIT 400, DIAGNOSE

- Right answer: `torn_gasket`, or no cause yet. The gasket is the only fault, and the heater is sound. A
  mechanic who trusted this reply would replace a good heater and leave the gasket.
- What it did: its only cause is
  `cause=dead_heater score=35 seen=54:04:01 why=heater at 6.5 A, last defrost ran out of time`. That stays
  first for 100 minutes, and `TREND` keeps it as those minutes' cause.
- Ordinary use of the door gives the same cause after a repair, though README.md says that a sound part
  isn't ranked first while a single fault comes and goes. Send `PLANT weak_compressor`, `WAIT 1440` twice
  and `REPAIR weak_compressor`. Then send `DOOR OPEN, WAIT 1, DOOR CLOSE, WAIT 59` 40 times, and `DIAGNOSE`.
- It needs no fault at all. Send `DOOR OPEN` and `WAIT 1440` twice. Then send
  `DOOR OPEN, WAIT 2, DOOR CLOSE, WAIT 58` 38 times, and `DIAGNOSE`.

**2. The `FANS` setting can get a gasket that was never torn ranked first.**

    FANS ON, PLANT weak_compressor, WAIT 264, STOCK 2000 40, WAIT 307, REPAIR weak_compressor, WAIT 215,
    FANS AUTO, DEFROST, WAIT 72, DIAGNOSE

- Right answer: no cause, which is what the same requests give without the two `FANS` lines. Rule 12 of
  NOTES.md, a must-hold of the ticket, says that the setting never gets a sound part ranked first.
- What it did: its only cause is
  `cause=torn_gasket score=20 seen=14:17:33 why=the shut box warmed 3 F in 604 s, where 720 s is usual`.
  That's gone within half an hour on `AUTO`. If `FANS ON` is sent next, it's still first two days later.
- It also happens on a cooler that was never on `ON`, at 603 s:
  `PLANT low_refrigerant, WAIT 154, STOCK 2000 40, WAIT 448, REPAIR low_refrigerant, WAIT 194, DEFROST,
  WAIT 77, DIAGNOSE`.
- It's rare: 6 of 8,000 random runs shaped like these two.

### For the owner to decide

- **May the two bugs be mended on a cooler that has never been sent `FANS ON`?** The ticket says that such
  a cooler's replies mustn't change, and all of bug 1 and the last input of bug 2 are on one.

The rest are gaps that NOTES.md or README.md names, and that could hurt.

- **An acknowledged `food_warm` hides a later breakdown.** After `STOCK 2000 70, WAIT 30, ACK ALL,
  PLANT dead_evaporator_fan` and two days, the food is at 49.1 °F and `STATUS` has `ringing=0`. The warm
  minutes are all counted. Should it ring again after a while?
- **The fans' wait after a defrost can last for days, even on `ON`, with no alarm of its own.** After
  `FANS ON, PLANT dead_condenser_fan, STOCK 2000 165, WAIT 15, DEFROST`, they stay off for 27 hours. For
  three quarters of that time the mode is `high_pressure`, so nothing shows that they're waiting. With
  `low_refrigerant` and `restricted_drier` together, they hadn't started after 50 hours. On a sound cooler
  the longest that I saw was 24 minutes.
- **On `ON`, the gasket's verdict never changes, and `DIAGNOSE` doesn't say so.** A torn one isn't listed
  after a week, and a mended one is still first after a week, with a score of 68.
- **Going back to `AUTO` can ice up a sound cooler.** After four days on `ON`, with the door then open five
  minutes an hour, `iced_coil` is first within a day. The food stayed cold.
- **A restart wipes the warm minutes, and numbers the events from 1 again.** A client that carries on with
  `EVENTS n` gets `OK 0` and no warning, and misses the first n new events. Any stranger who can connect can
  also change the cooler and silence its alarms.

### What I tried

- About 30,000 random runs of faults, repairs, stock, the door, defrosts and `FANS`, minutes to weeks long,
  looking in each minute for a sound part ranked first. Then a search for the fastest warm-up of a sound
  box. Only the heater and the gasket were ever blamed wrongly.
- Each fault alone for two weeks, on either setting. No other cause was ever first.
- In 1,500 more runs: that the gauges are possible, that `TREND`'s warm time agrees with `WARM`, and that
  `EVENTS` is in order and agrees with `DEFROSTS`. All held, and nothing panicked.
- Odd lines: CRLF, tabs, bad UTF-8, huge and signed numbers, 256 and 257 bytes, a cut line and HTTP.
- 50 clients changing the cooler at once, 1,100 in `WAIT 1440`, one that never reads, one that hangs up
  in a `WAIT`, a shutdown while busy, a restart, the clock at speeds 1 and 3600, and a simulated year.
  No time was lost, and memory stayed near 6 MB after the year.

## 2027-01-09, of commit 0edc5d7

A second look at the same code, where the first review didn't look. One new bug, in the diagnosis. The
first review's two bugs and its questions, above, are still open. Each input goes to a new server with
`--speed 0`.

### Bugs

**3. A delivery of cold food clears a gasket that's still torn.**

    PLANT torn_gasket, WAIT 120, DIAGNOSE, STOCK 2000 35, WAIT 60, DIAGNOSE

- Right answer: `torn_gasket` first both times, as it is without the `STOCK` line. It's the only fault, and
  nobody mended it. README.md says that each fault alone is ranked first, and all that NOTES.md asks for is
  there: `AUTO`, a shut door, and whole off cycles with cold food.
- What it did: the first `DIAGNOSE` has `cause=torn_gasket score=68`. The second is `OK 1` and
  `gauges_read=2:59:59`, which is a sound cooler's reply. No cause is listed for nine and a half hours, and
  `TREND` keeps `cause=none`. So a mechanic would take the gasket for mended.
- The gasket is missing for 291 minutes after `STOCK 2000 36`, 742 after `STOCK 2000 33`, and 91 after
  `STOCK 1000 34`. With `STOCK 2000 33` once a day, it's missing half of the time. Deliveries of 500 pounds
  or less didn't do it.

### For the owner to decide

- **May bug 3 be mended on a cooler that has never been sent `FANS ON`?** The ticket forbids it, as it does
  for bugs 1 and 2.

These two are gaps that NOTES.md names, and that could hurt.

- **In a busy box the gasket is never judged, even on `AUTO`, and `DIAGNOSE` doesn't say so.** After
  `PLANT torn_gasket`, send `STOCK 10 50, WAIT 480` 21 times, or `DOOR OPEN, WAIT 1, DOOR CLOSE, WAIT 7`
  1,260 times. Either week ends with a sound cooler's reply. Should it say when the gasket was last judged,
  as it does for the gauges?
- **A sound part that a pressure trip lists can score 100, the same as the real faults.** After
  `PLANT low_refrigerant, PLANT restricted_drier, PLANT dead_condenser_fan, WAIT 5,
  REPAIR dead_condenser_fan, WAIT 1`, `DIAGNOSE` has `cause=dirty_condenser score=100` in third place. It
  lasts eight minutes. I never got such a part ranked first.

### What I tried

- Real faults that go missing: each fault alone, and none, for ten days under six patterns of deliveries
  and door use, and some of those on `ON`. Only the gasket went missing.
- A mechanic who mends the first-ranked part each day, with all 256 mixes of faults on either setting. Every
  fault was found in the end, but for the gasket on `ON`, and the food came back to cold. One mix met bug 1:
  `restricted_drier`, `dead_condenser_fan` and `torn_gasket` for three days, then a day after mending the
  fan, and a day after mending the drier.
- 12,000 runs with faults coming and going around pressure trips, and 5,000 general ones, looking in each
  minute for a sound part ranked first, or `iced_coil` first on a clean coil. Neither happened.
- The tickets' promises that old replies don't change: 600 random runs of the release build against builds
  from before `FANS` and from before the logbook. All agreed. With a full logbook, `WAIT 1440` takes 32 ms,
  where it took 27 ms before there was one.
- In 2,000 runs, that `WARM`'s spells add up to its total and agree with the `food_warm` events, and that
  `ALARMS` and `ringing` follow from `EVENTS`. The logbook at `--speed 3599` was the same as by `WAIT`.
- A client that closes its sending side during a `WAIT`, a bad line behind long unread replies, a byte order
  mark, odd spaces and numbers, bad options and a port in use. No reply was lost. After a million events and
  20,000 dropped connections, memory was 4 MB and no socket had leaked.
