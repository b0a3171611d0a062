# Notes

## Open questions
SPEC.md is a short brief, so these are decided here, and the owner may want them otherwise.
- **Should the plant outlive a restart?** It doesn't. It's a simulation, and each start is a fresh one.
- **Who may give orders?** Anyone who can reach the port. There's no sign-in.
- **Who moves the clock?** The engineers do, so that the same commands always give the same answers.
- **What stops a freeze once the reserve is gone?** A backup heater, whose energy is reported apart.

## Rules that must always hold
1. A mirror never focuses on a loop without enough flow.
2. High wind overrides every tracking order.
3. The oil never overheats, and never freezes.
4. The hot and cold tanks always hold the same total mass of salt.
5. Heat reserved to prevent freezing is never spent on steam.
6. The loops never get more than the pump gives or their valves pass, and none goes short while the pump has flow to spare.
7. The energy report adds up: every joule was delivered, spilled or lost, or is still in the plant.
