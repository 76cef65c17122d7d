# Notes

## Open questions
- **Are "axis limits" feed rates or travel?** They're taken as each axis's highest feed. Travel isn't checked, since no override changes it, and it depends on work offsets that the service doesn't have.
- **How much of a diagonal move's feed falls on one axis?** Each axis that a move uses is held to the whole feed. That never allows too much, but it can call a shallow ramp unsafe on a machine with a slow Z.
- **"Feed-per-minute blocks depend only on the feed override"** is taken to be about their feed. Their spindle speed still has to stay within its limits under the spindle override. For the same reason, a tool's limits are speeds and feeds per minute, with no chip load, which would tie those blocks to both knobs.
- **Which range, when the overrides multiply?** More feed then means less spindle, so no one range is the widest. Both knobs are opened from 100% a point at a time, feed first, and when one has to stop, the other goes on.
- **Which G-code?** A subset of RS274/NGC, which README.md lists. Anything else is refused when it's stored, including constant surface speed (G96), tapping, subprograms and rotary axes.

## Rules that must always hold
1. Any pair of percentages inside my range keeps every block within the limits of the machine and the tool in use. In a feed-per-revolution block, both overrides count.
2. If my program is unsafe with both knobs at 100%, I'm told the offending block, and I'm never given a range.
3. A machine's limits and its tool table change together, or not at all.
4. Once an edit to a machine, its tools or a program has committed, I'm never served a range from before it.
5. A program that the service can't fully understand is refused, and never guessed at.
6. Nobody outside my shop sees or changes its data. A controller's key only reads its own machine's ranges, and stops working when it's revoked.
