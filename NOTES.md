# Notes

## Open questions
SPEC.md is a short brief, so these are decided here, and the owner may want them otherwise.
- **Should steam wait in weak sun, so that the reserve can refill?** It doesn't. Only oil at 380 °C can refill it, and below about 210 W/m² a steady demand keeps the oil cooler than that. At 200 W/m², a loop makes 364 kW of steam while its reserve runs out in under a week, and then the backup heater runs. With no demand, the same sun fills the tanks. Steam could stop while the reserve is low, but that needs a level for "low", and in the dimmest sun would give up steam for nothing.
- **Should a loop's flow allow for where its sunshine falls?** It only goes by the loop's total, so oil that's heated early cools again under the dark mirrors. With just the first mirror in 1,000 W/m², it leaves at 372 °C and never charges the tanks, and 90 to 450 kW is spilled although the pump has flow to spare. More flow would save that heat, but the outlet would no longer aim for 390 °C.
- **Should `ENERGY` say how much of the reserve is left?** Its `reserve` is the full size, even when the hot tank is empty. What's left is the smaller of that and `stored`.
- **Can a step be called off?** No. Steps finish even if their clients leave, so anyone can queue up hours of work that only a restart ends. Polls and orders still get through. A step could instead end with its connection.
- **Should the plant outlive a restart?** It doesn't. It's a simulation, and each start is a fresh one.
- **Who may give orders?** Anyone who can reach the port. There's no sign-in.
- **Who moves the clock?** The engineers do, by `STEP` or `PACE`. It stands still at first, so that the same commands give the same answers.
- **What stops a freeze once the reserve is gone?** A backup heater, whose energy is reported apart.
- **Does refilling the reserve come before steam?** Yes, from loops that are hot enough to refill it. So steam may go short for a while after dawn.
- **What are the plant's sizes and limits?** The brief gives none. Those in README.md are modeled loosely on commercial trough plants.

## Rules that must always hold
1. A mirror never focuses on a loop without enough flow.
2. High wind overrides every tracking order, and only a `WIND` of 10 m/s or less ends it.
3. The oil never overheats, and never freezes.
4. The hot and cold tanks always hold the same total mass of salt.
5. Heat reserved to prevent freezing is never spent on steam, whether directly or by way of the oil. It only makes up the tanks' leak and holds cold oil at 60 °C.
6. The loops never get more than the pump gives or their valves pass, and none goes short of what it wants while the pump has flow to spare.
7. The energy report adds up: every joule was delivered, spilled or lost, or is still in the plant.

## Other rules
- A fresh plant is dark and calm, with no demand. Its oil is at 200 °C, its hot tank holds just the reserve, its valves are open and its mirrors are tracking.
- The air is always at 10 °C, and the wind doesn't add to the losses.
- Mirrors, valves and the pump move at once, so a poll shows an order's effect before any time has passed.
- An order to track that's given in a high wind is accepted, and takes effect when the wind drops.
- A mirror that's tracking in the dark still shows its focus.
- `sun_wm2` is what gets through the clouds. Overlapping clouds dim it in turn, each rounding down to a whole percent.
- `oil_c` is the oil at the end of each mirror's stretch. `outlet_c` is the loops' oil once it has mixed, or `none` if nothing flows.
- A spill is put down to the mirror's order for what that alone would spill, and the rest to wind, flow or heat, in that order.
- A short pump ranks the loops by the sunshine that their orders would let them collect, even in a high wind, and passes over a valve that can't pass 2 kg/s. In a tie, the loop that wants more flow comes first, and then the lower number.
- Steps from several clients add up, along with the pace. Other clients' polls and orders take effect during a long step, even if they've only just connected. A step that has begun finishes even if its client leaves, but the requests behind it may be dropped.
- If the machine can't keep the pace, the plant falls behind and doesn't catch up.
- A blank line gets no reply, and a client is disconnected if it's silent for 30 minutes, or leaves a line unfinished for 30 seconds.
