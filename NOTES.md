# Notes

## Open questions
None.

## Rules that must always hold
1. A mirror never focuses on a loop without enough flow.
2. High wind overrides every tracking order, and only a `WIND` of 10 m/s or less ends it.
3. The oil never overheats, and never freezes.
4. The hot and cold tanks always hold the same total mass of salt.
5. Heat reserved to prevent freezing is never spent on steam, whether directly or by way of the oil, and even with a floor under 10. It only makes up the tanks' leak and holds cold oil at 60 °C. Cool loops never keep a hot one from refilling it.
6. Steam never takes the hot tank below the floor, nor lowers one that's already below it. The floor limits nothing else: not steam from the oil, charging or freeze protection.
7. The loops never get more than the pump gives or their valves pass. None goes short of what it wants while the pump has flow to spare, and no working one does while an idle one has any flow. While the sunshine, orders, valves and pump stay the same, the same working loops have at least 2 kg/s.
8. The energy report adds up: every joule was delivered, spilled or lost, or is still in the plant.
9. A timed order counts as an order in every rule, and the latest order wins, timed or not. Time alone changes no order. So a booked run gives, to the joule, what sending the same requests by hand at those seconds gives, however its time is cut into steps or paced.
10. Each booking is carried out exactly once at each of its times, and never after it's cancelled. That's before the next second is simulated, and before any client sees that time. Those due together go by id.
11. However long a step or heavy the plan, other clients' polls and orders still get through, even if they've only just connected.
12. A line only counts once its newline has come, and a request is only sure to have been carried out once its reply has been read.

## Other rules

### The plant
- A fresh plant is dark and calm, with no demand. Its oil is at 200 °C, its hot tank holds just the reserve, its valves are open and its mirrors are tracking.
- The air is always at 10 °C, and the wind doesn't add to the losses.
- Mirrors, valves and the pump move at once, so a poll shows an order's effect before any time has passed.
- An order to track that's given in a high wind is accepted, and takes effect when the wind drops.
- The clouds' shade on a loop is rounded down to a whole percent, once for all of them, so a loop may get up to 1% of the sunshine more than the exact figure.
- A short pump ranks the loops by the sunshine that their orders would let them collect, after the clouds and even in a high wind. So a loop that the clouds darken completely is idle.
- A loop's flow goes by its total sunshine, wherever that falls. So oil that's heated early cools again under the dark mirrors, and heat may be spilled although the pump has flow to spare.
- Steam doesn't wait for the oil to get hot enough to refill the reserve. Below about 210 W/m², a steady demand keeps it too cool.

### Reports
- `sun_wm2` is what gets through the clouds. A mirror that's tracking in the dark still shows its focus.
- `oil_c` is the oil at the end of each mirror's stretch. `outlet_c` is the loops' oil once it has mixed, or `none` if nothing flows.
- A spill is put down to the mirror's order for what that alone would spill, and the rest to wind, flow or heat, in that order.

### Time
- Steps from several clients add up, along with the pace. While any booking is waiting they take turns, so a short step may wait for a simulated second or more of each of the others.
- A step can't be called off. One that has begun finishes even if its client leaves, but the requests behind it may be dropped.
- A change of pace, timed or not, drops what's left of that real second's run, and the new pace begins with the next real second.
- If the machine can't keep the pace, the plant falls behind and doesn't catch up. The pace stops as soon as a shutdown begins.

### Requests
- A number of 2^63 or more is too large to read, and gets `ERR bad` even as an id or an entry. A bad number is refused ahead of a missing loop.
- A booking for now is refused like any other while 10,000 are waiting.
- `AT 200 LOOPS 1 2` gets `ERR bad`, since `LOOPS` can only be booked with one plain loop number. Alone, it would get `ERR args`.
- `AT 200 EVERY STATUS` gets `ERR args`. The word after `AT` is always the time and the word after `EVERY` the interval, so it's the request that's left out.
- A client is disconnected if it's silent for 30 minutes, or leaves a line unfinished for 30 seconds.
