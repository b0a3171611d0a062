# Reviews

## 2027-01-09, at 01d1252
One bug. Nothing that was tried broke the four safety rules in SPEC.md, or the floor's.

### Bug: a hot loop doesn't refill the reserve while the other loops are cool
**Input,** on a fresh plant of the default 8 loops: `SUN 1 900`, `VALVE 1 17`, and `STEP 86400` seven
times.

**The right answer.** Loop 1 refills the reserve, and the backup heater never runs. README.md says
that "a short reserve is refilled first, as far as the hot loops and the tanks' limit of 1,500 kW a
loop allow", and NOTES.md that it's refilled "from loops that are hot enough". Loop 1 is at 395 °C,
there's no demand, and keeping the reserve full takes only 32 kW. With `VALVE 2-8 0` as well, the same
loop charges at 465 kW.

**What it did.** It never charged. It spilled loop 1's heat while the hot tank ran empty:

    STATUS   outlet_c=289.0 steam_kw=0 charge_kw=0 spill_kw=1485 hot_salt_kg=0.000
    LOOPS 1  flow_kgs=2.040 oil_c=392.5,395.0,395.0,395.0 why=order,heat,heat,heat
    ENERGY   stored_mj=0.000000 spilled_heat_mj=897144.541200 heater_mj=1353.600000

It doesn't need a valve. With `--loops 30`, `SUN 1 900` and the same steps, loop 1 leaves at 383.5 °C,
and the hot tank still runs empty. This isn't the weak sun or the early heating in NOTES.md, where no
loop reaches 380 °C. If the owner wants this answer, then the rule has to say so.

### For the owner to decide
These look deliberate or defensible, but could hurt a user.
- **A plan that's sent without reading the replies is only partly booked.** With 1,000 `AT` lines,
  `cat day.txt > /dev/tcp/127.0.0.1/7000` exits with 0, and about 440 are booked. NOTES.md only warns
  of this for requests behind a step. A last line with no newline is dropped too, even `WIND 20`.
- **A floor under 10 is shown but not used,** as NOTES.md asks about. After `FLOOR 0` on 2 loops, steam
  stops at 36,000 kg while `STATUS` says `floor=0`.
- **The reserve can run out in sunshine,** as NOTES.md says. On 2 loops, eight days of `SUN all 200` and
  `DEMAND 1000` end with 729 kW of steam, an empty hot tank and the heater on. With `SUN all.1 1000`
  and no demand, 900 kW is spilled and none is stored.
- **Thin clouds dim too much when they overlap,** by NOTES.md's rounding. Fifty of 1% leave 500 of
  1,000 W/m², where the exact figure is 605.
- **Nothing is protected or saved,** as NOTES.md says. Any client can cancel every booking, or start a
  step that can't be called off, and a restart loses the plan and the log.

### What was tried, and held
- 22,500 random requests on 1 to 17 loops, beside a second server that was sent each booking by hand.
  The reports, plans and logs agreed, and the floor, reserve, salt, flow, wind and energy rules held.
- Odd numbers, spans and bytes, lines of 1,024 and 1,025 bytes, an HTTP request, a half-closed
  connection, and a line that arrived in two parts behind 68 s of steps.
- 20 clients booking and stepping at once, clients that reset during a step or never read, and a
  shutdown and restart during a step.
- 10,000 bookings a second on 1,000 loops, stepped, paced and both. An order waited 1.5 s at most, and
  the server used about 26 MB. Memory stayed level over 60 booked days and 40 cancelled plans.
- README.md's two examples.

### What's called proved
Besides the bug's rule, README.md said too much about what a request leaves alone. In a scratch copy,
all 212 claims were still proved when every order also dropped the bookings and zeroed the demand, and
`CANCEL all` also emptied the log, restarted the ids and reset the floor. The program does none of that.

## 2027-01-09, at 0f566b5
One new bug. The code is the same as in the review above, so its bug is still open. This review looked
at what's only tested, above all where the plant settles when its inputs are left alone.

### Bug: a short pump swaps loops every second, which can cost most of the steam and all of the reserve
**Input,** on a fresh plant of the default 8 loops: `SUN all 300`, `DEMAND 2400`, `STEP 3600`, `PUMP 5`,
and `STEP 86400` seven times. That pump can give 2 kg/s to two loops.

**The right answer.** Nothing changes after the `PUMP`, so the plant settles, with two hot loops that
keep the reserve full. NOTES.md only has a steady demand run the reserve down "below about 210 W/m²".
The plant can do it with less sun: add `SUN 3-8 299` after the `PUMP`, and it does.

**What it did.** It never settled. An hour after the `PUMP`, `LOOPS` showed the flow going to loops 4
and 5, then 3 and 6, then 7 and 8, then 1 and 2, for one second each. It moved in every second of the
ten minutes that were watched, and the mirrors swung between a focus of 0 and 100 with it.
The oil stayed too cool to charge, the hot tank ran empty, and the backup heater ran. A larger field
also loses nine tenths of its steam. The last two rows are for `--loops 100`, with `SUN all 350`,
`DEMAND 30000`, `STEP 3600`, `PUMP 2` and the same seven days:

| Run | `outlet_c` | `steam_kw` | `hot_salt_kg` | `heater_mj` |
|-|-|-|-|-|
| 8 loops | 354.8 | 577 | 0.000 | 1265.696000 |
| with `SUN 3-8 299` | 370.4 | 712 | 143999.744 | 0.000000 |
| 100 loops | 307.2 | 389 | 0.000 | 15569.200000 |
| with `SUN 12-100 349` | 395.0 | 4170 | 1799990.392 | 0.000000 |

It was seen in even sun, with a pump of 18% or less, and most readily on a warm field. Without the
`STEP 3600`, the 8 loops settle. At 900 W/m², the mirrors swing just the same, but no steam is lost.
NOTES.md's rule for a tie allows each second's choice, so that rule may have to change too.

### For the owner to decide
These follow README.md or NOTES.md, but could hurt a user.
- **A short pump feeds stowed and dark loops while sunny ones spill.** With `SUN all 900`,
  `DEMAND 9000`, `PUMP 20` and `STOW 3-8`, the stowed loops take 12 of its 17.6 kg/s, and steam is
  764 kW. With their valves shut, it's 3,940 kW. More pump can also give less steam: with `SUN 1-3 900`
  and that demand, `PUMP 9` gives 1,424 kW and `PUMP 10` gives 1,280 kW.
- **A lone sunny loop may not even reach 380 °C.** With `--loops 100` and `SUN 1 900`, it leaves at
  375.1 °C. So a cure for the first review's bug that only helps loops at 380 °C would miss this case.
- **A comment line or a byte order mark ends a plan.** Like a mistyped command, each gets `ERR unknown`
  and closes the connection, so a `WIND 20` after it isn't run.
- **Frequent polls push a refusal out of the log.** After a day of `AT 1 EVERY 1 STATUS`, it begins at
  second 66,401, and an earlier timed `CLOUD` that met `ERR overcast` has left no trace.

### What was tried, and held
- Even sun from 0 to 1,400 W/m² on a full pump. Steam never fell as the sun rose, nothing was spilled
  while the pump had flow to spare, and the reserve was refilled from 210 W/m².
- 150 single clouds, second by second, against exact geometry. They agreed to within the 1% rounding.
- Each spill's size and reason against `LOOPS`, in 6,000 random states.
- Four ways into a long night. The reserve lasted 68 to 71 hours. Sun refilled an empty one.
- Up to 500,000 polls, bookings or short steps sent at once on one connection. All were answered, and
  another client waited 6 ms at most. A mistyped command among 9,000 bookings lost no earlier reply.
- 10,000 bookings a second with a short pump in uneven sun, where an order waited 0.3 s. With 3,000
  clients all starting a day's step on 1,000 loops, one waited 4 s, and later ones 10 ms.
- The pace against a real clock, up to 3,600 on 1,000 loops. Also odd spaces and line ends, nested `AT`,
  numbers at 2^63 - 1, IPv6 and faulty options.
