# Notes

## Open questions
- **What if the configured order puts an essential neighborhood early?** Being essential wins. All the ordinary ones go first, and the configured order holds within each group.
- **Are essential neighborhoods ever disconnected?** Yes, since the spec says "last" and not "never".
- **May a cold engine take load?** The spec's only conditions for joining are speed and phase, so it may, but it gives less power until it's warm.
- **Does a blackout open the neighborhoods' switches?** No. The operator has to open them before restarting, or meet every refrigerator at once.

## Rules that must always hold
1. A generator joins a live grid only when its speed and phase are close enough, and then it always can.
2. Low frequency disconnects neighborhoods in the configured order. The clinic never goes while an ordinary neighborhood is still on.
3. A protective timer trips after exactly its set number of consecutive bad ticks, never sooner and never later.
4. Every trip is in the account, in the order that it happened, and nothing there is ever changed.
5. The meters add up: the generators deliver exactly what the neighborhoods draw.
6. A tripped generator stays off until the operator resets it, and a refused command changes nothing.
7. Fuel used never goes down, and a stopped engine burns none.
