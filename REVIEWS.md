# Reviews

## 2027-01-09, at 01d1252
One bug. Nothing that was tried broke the four safety rules in SPEC.md, or the floor's.

### Bug: a hot loop doesn't refill the reserve while the other loops are cool
**Input,** on a fresh plant of the default 8 loops: `SUN 1 900`, `VALVE 1 17`, and `STEP 86400` seven
times.

**The right answer.** Loop 1 refills the reserve, and the backup heater never runs. README.md says
that "a short reserve is refilled first, as far as the hot loops and the tanks' limit of 1,500 kW a
loop allow", and NOTES.md that it's refilled "from loops that are hot enough". Loop 1 is at 395 °C,
there's no demand, and keeping the reserve full takes only 32 kW. With `VALVE 2-8 0` as well, the same
loop charges at 465 kW.

**What it did.** It never charged. It spilled loop 1's heat while the hot tank ran empty:

    STATUS   outlet_c=289.0 steam_kw=0 charge_kw=0 spill_kw=1485 hot_salt_kg=0.000
    LOOPS 1  flow_kgs=2.040 oil_c=392.5,395.0,395.0,395.0 why=order,heat,heat,heat
    ENERGY   stored_mj=0.000000 spilled_heat_mj=897144.541200 heater_mj=1353.600000

It doesn't need a valve. With `--loops 30`, `SUN 1 900` and the same steps, loop 1 leaves at 383.5 °C,
and the hot tank still runs empty. This isn't the weak sun or the early heating in NOTES.md, where no
loop reaches 380 °C. If the owner wants this answer, then the rule has to say so.

### For the owner to decide
These look deliberate or defensible, but could hurt a user.
- **A plan that's sent without reading the replies is only partly booked.** With 1,000 `AT` lines,
  `cat day.txt > /dev/tcp/127.0.0.1/7000` exits with 0, and about 440 are booked. NOTES.md only warns
  of this for requests behind a step. A last line with no newline is dropped too, even `WIND 20`.
- **A floor under 10 is shown but not used,** as NOTES.md asks about. After `FLOOR 0` on 2 loops, steam
  stops at 36,000 kg while `STATUS` says `floor=0`.
- **The reserve can run out in sunshine,** as NOTES.md says. On 2 loops, eight days of `SUN all 200` and
  `DEMAND 1000` end with 729 kW of steam, an empty hot tank and the heater on. With `SUN all.1 1000`
  and no demand, 900 kW is spilled and none is stored.
- **Thin clouds dim too much when they overlap,** by NOTES.md's rounding. Fifty of 1% leave 500 of
  1,000 W/m², where the exact figure is 605.
- **Nothing is protected or saved,** as NOTES.md says. Any client can cancel every booking, or start a
  step that can't be called off, and a restart loses the plan and the log.

### What was tried, and held
- 22,500 random requests on 1 to 17 loops, beside a second server that was sent each booking by hand.
  The reports, plans and logs agreed, and the floor, reserve, salt, flow, wind and energy rules held.
- Odd numbers, spans and bytes, lines of 1,024 and 1,025 bytes, an HTTP request, a half-closed
  connection, and a line that arrived in two parts behind 68 s of steps.
- 20 clients booking and stepping at once, clients that reset during a step or never read, and a
  shutdown and restart during a step.
- 10,000 bookings a second on 1,000 loops, stepped, paced and both. An order waited 1.5 s at most, and
  the server used about 26 MB. Memory stayed level over 60 booked days and 40 cancelled plans.
- README.md's two examples.

### What's called proved
Besides the bug's rule, README.md said too much about what a request leaves alone. In a scratch copy,
all 212 claims were still proved when every order also dropped the bookings and zeroed the demand, and
`CANCEL all` also emptied the log, restarted the ids and reset the floor. The program does none of that.
