# Notes

## Open questions
There are none.

## Rules that must always hold
1. Any pair of percentages inside my range keeps every block within the limits of the machine and the tool in use. In a feed-per-revolution block, both overrides count. Under G96 that holds at every diameter that the tool passes through, and not only at the ends of its moves. It holds for optional lines too, so long as the block-delete switch is set before the program starts.
2. If my program is unsafe with both knobs at 100%, I'm told the offending block, and I'm never given a range. Nor am I given one if it has a T, with no M6 on its line, for a tool that the machine doesn't have.
3. A program that the service can't fully understand is refused, and never guessed at. So I never get a range that rests on a guess at a feed's units or a cut's diameter.
4. A machine's limits and its tool table change together, or not at all.
5. Once an edit to a machine, its tools or a program has committed, I'm never served a range from before it. A reply that's already on its way can cross with an edit, so it carries both revisions.
6. My program is stored, returned and digested as I sent it, slashes included. The digest in a report is that of the very text the report was worked out from, even when the program is replaced during the fetch.
7. A store or removal with `If-Match` only ever replaces the text that it names, even when callers race.
8. A valid program within my shop's quotas isn't turned away just because others are being stored, so long as it can be saved within a store's 2 minutes. Stores share the server's cores, and those of one name take turns. So a crowd that needs over 2 minutes in all, such as 260 of the slowest programs on 4 cores, still runs out of time.
9. Nobody outside my shop sees or changes its data. A controller's key only reads its own machine's ranges, and stops working when it's revoked.

## Other rules
SPEC.md and README.md give the rest.

### Ranges and limits
- A range is rounded inward, and always includes 100% on both knobs. When the overrides multiply, both knobs are opened from 100% a point at a time, feed first, and when one has to stop, the other goes on.
- A tool's limits are speeds and feeds per minute, and chip load isn't checked. A feed-per-minute block's speed still has to stay within its limits under the spindle override.
- A block that breaks several limits is reported with the first of these: the tool table, the machine's speeds, the tool's speeds, the X, Y and Z axes, and the tool's feeds.
- A rapid move has no feed to check, but is unsafe if it names an axis that the machine doesn't have.
- Turning the spindle or cutting is unsafe with no tool loaded, or with one that isn't in the tool table.
- An arc uses both axes of its plane, and so does a move under cutter compensation. The move after that one uses those axes too, even if the plane has changed. A drilling cycle uses the axis across its plane, and any that it names.

### Reading a program
- A speed is a whole number, and any other number has up to 5 decimal places. One that needs a sixth is refused.
- A program, or any line of it, that begins with a byte order mark is refused, with a reason that names the mark.
- A change of units or feed mode forgets the last F, and an F on the same line is read in the new feed mode. Even F0 needs its units from an earlier line.
- Neither `%` nor an optional M2 or M30 can end a program. If that line is skipped there's no end, and if it isn't, no words may follow it.
- A stored program that can't be read, as when an earlier release accepted it, has no range. A fetch gets the 422 that storing it would. It can still be listed, read, replaced and removed.

### Constant surface speed
- G97 forgets an S only when it ends G96. M5, M6 and a change of feed mode keep G96, its S and its cap. A D on any other line doesn't change the cap.
- S0 under G96 is a stopped spindle, so it isn't held to the cap, even where X is unknown. But a cut with X unknown is refused even if the spindle is stopped.
- M6, G43, G49 and G54 to G59 act before their line's move, so that move starts from an unknown X. After a G53 line both axes are unknown, whatever it names.
- A line that gives two different values for X, Z, G7 or G8, G90 or G91, or G90.1 or G91.1 leaves that unknown. Two different Ds on a G96 line are refused, and so are two different Is, Ks or Rs on an arc under G96.
- Under G96, an arc is refused if it has R as well as I or K, if it has R and ends where it starts, or if it's over a million kilometers in size. One with I and K that ends in line with its start, on the same side of the center, is a full circle.
- An arc whose end is a little off its circle is checked on both the circle through its start and the one through its end. An R that's too small to span the ends is measured from the point halfway between them, so it may be 0.05 mm under half of their distance.

### Edits
- Every edit raises a revision, even one that changes nothing. A program that's removed and stored again starts at revision 1.
- A bad `If-Match` or `If-None-Match` gets its 400 after an outsider's 404, and ahead of a 422 or a missing program's 404. With both headers, both have to be met, which can't be. A 412 comes ahead of a quota's 409. Reading a program ignores both.
- A write that's repeated under its `idempotency-key` gets its first reply, whatever its conditions are now, unless it was refused.
- After `truncate tool` in the database, ranges follow it, but no revision rises. So an edit from an older copy of a machine can put the tools back.

### Access
- A fetch is refused if its key is revoked, or its programmer removed, while the range is being worked out. A logout or a new password doesn't stop one that has begun.
- Removing a machine revokes its keys. A new password doesn't, and nor does time.
- A shop's owner can't be changed or removed, and shops and accounts can't be deleted.
- Machine ids come from one counter, so the gaps in a shop's ids show how many machines the others have added.

### Sizes and times
- A fetch that misses the cache waits its turn, if its copy of the server is already working out as many ranges as it may. A fetch, or reading a program, can take up to 2 minutes.
- A program can have 16 MiB of UTF-8, in 1,000,000 lines of up to 1,000 bytes. A name can have 100 characters.
- A machine can have 1,000 tools and 100 keys, and limits of up to 1,000,000 rpm, 1,000,000 mm/min and 1,000%.
- A shop can have 1,000 machines, and 20,000 programs of 1 GiB in all. An account can own 100 shops.
