# Notes

## Open questions
None.

## Rules that must always hold
1. A mirror never focuses on a loop without enough flow.
2. High wind overrides every tracking order, and only a `WIND` of 10 m/s or less, timed or not, ends it.
3. The oil never overheats, and never freezes.
4. The hot and cold tanks always hold the same total mass of salt.
5. Heat reserved to prevent freezing is never spent on steam, whether directly or by way of the oil, and however low the floor. It only makes up the tanks' leak and holds cold oil at 60 °C.
6. The loops never get more than the pump gives or their valves pass, and none goes short of what it wants while the pump has flow to spare.
7. The energy report adds up: every joule was delivered, spilled or lost, or is still in the plant.
8. A timed order counts as an order in every rule, and the latest order wins, timed or not. Time alone changes no order.
9. Each booking is carried out exactly once at each of its times, and never after it's cancelled. That's before the next second is simulated, and before any client sees that time. Those due together go by id.
10. A booked run gives, to the joule, what sending the same requests by hand at those seconds gives, however its time is cut into steps or paced.
11. However heavy the plan, other clients' polls and orders still get through during a step.
12. Steam never takes the hot tank below the floor, nor lowers one that's already below it. The floor limits nothing else: not steam from the oil, charging or freeze protection.
13. Until a `FLOOR` is sent, the floor is 10, which holds back just the reserve. `FLOOR 0` to `FLOOR 9` get `OK` and show in `STATUS` as they were sent, but steam stops at the reserve, just as with `FLOOR 10`.
14. While the sunshine, orders, valves and pump stay the same, the same working loops have at least 2 kg/s.
15. No idle loop gets flow while a working one has less than it wants.
16. Cool loops never keep a hot one from refilling the reserve.
17. A line only counts once its newline has come, and a request is only sure to have been carried out once its reply has been read.

## Other rules
- Each start is a fresh plant, with no bookings and an empty log.
- Anyone who can reach the port may give orders, and cancel any booking. There's no sign-in.
- The engineers move the clock, by `STEP` or `PACE`. It stands still at first, so that the same commands give the same answers.
- The plant's sizes and limits are those in README.md.
- Refilling the reserve comes before steam, from loops that are hot enough to refill it. So steam may go short for a while after dawn.
- Steam doesn't wait in weak sun for the reserve to refill. Below about 210 W/m², a steady demand keeps the oil under the 380 °C that refilling takes, and the reserve runs down.
- Once the reserve is gone, a backup heater stops a freeze. Its energy is reported apart.
- `ENERGY`'s `reserve` is the full size, even when the hot tank is empty. What's left is the smaller of that and `stored`. It doesn't follow the floor.
- A loop's flow goes by its total sunshine, wherever that falls. So oil that's heated early cools again under the dark mirrors, and heat may be spilled although the pump has flow to spare.
- A fresh plant is dark and calm, with no demand. Its oil is at 200 °C, its hot tank holds just the reserve, its valves are open and its mirrors are tracking.
- The air is always at 10 °C, and the wind doesn't add to the losses.
- Mirrors, valves and the pump move at once, so a poll shows an order's effect before any time has passed.
- An order to track that's given in a high wind is accepted, and takes effect when the wind drops.
- A mirror that's tracking in the dark still shows its focus.
- `sun_wm2` is what gets through the clouds. Their shade on a loop is rounded down to a whole percent, once for all of them, so a loop may get up to 1% of the sunshine more than the exact figure.
- `oil_c` is the oil at the end of each mirror's stretch. `outlet_c` is the loops' oil once it has mixed, or `none` if nothing flows.
- A spill is put down to the mirror's order for what that alone would spill, and the rest to wind, flow or heat, in that order.
- A short pump ranks the loops by the sunshine that their orders would let them collect, after the clouds and even in a high wind. So a loop that the clouds darken completely is idle.
- Steps from several clients add up, along with the pace. Other clients' polls and orders take effect during a long step, even if they've only just connected. A step can't be called off. One that has begun finishes even if its client leaves, but the requests behind it may be dropped.
- If the machine can't keep the pace, the plant falls behind and doesn't catch up.
- The pace stops as soon as a shutdown begins.
- A change of pace, timed or not, drops what's left of that real second's run, and the new pace begins with the next real second.
- While any booking is waiting, steps from several clients take turns, so a short step may wait for a simulated second or more of each of the others.
- A booking for now is refused like any other while 10,000 are waiting.
- `AT 200 LOOPS 1 2` gets `ERR bad`, since `LOOPS` can only be booked with one plain loop number. Alone, it would get `ERR args`.
- `AT 200 EVERY STATUS` gets `ERR args`. The word after `AT` is always the time and the word after `EVERY` the interval, so it's the request that's left out.
- An id or entry of 2^63 or more is `ERR bad`, like any other number that's too large to read.
- A heavy plan may keep a client waiting for about one simulated second's bookings. Nobody may see a time before they're all done, so they aren't split.
- A blank line gets no reply, and a client is disconnected if it's silent for 30 minutes, or leaves a line unfinished for 30 seconds.
