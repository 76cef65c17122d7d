# Reviews

## 2027-01-07, at 1ad587e
One bug, which shows every time: long programs that are stored at once in one shop are turned away. I found no wrong range, no stale one and no lost data. This review looked where the one below didn't, and uses its `|` and its machine.

### What I tried
All of it was on the built server, with Postgres 15 on 4 cores.
- Two copies on one database, with 40 callers racing to store, edit and remove, and to pass the quotas on machines and shops. Those held exactly, and so did the ones on keys (8 callers) and programs (one copy).
- A minute of edits, stores and 63,000 fetches across two copies, while their database connections were being killed. Each range's upper ends matched its digest and revision, and none was older than an edit that had been answered.
- Upgrading 1 GiB of programs from 2a9c38c, with three copies starting at once (60 s), and from 40966e0 (10 s). Then going back to three earlier releases, and a `pg_dump` and `pg_restore` under a running server.
- 2,500 random programs with no optional line, against the release before those (0e2cff6). Every answer was the same.
- Long programs with varied coordinates, stored beside short ones, machine edits and other shops' fetches. A shop of 20,000 programs, and a stranger who keeps all 16 range slots busy.
- Idempotency keys, conditional and encoded uploads, a key on the account routes, guessed passwords, and about 45 more odd programs.

### Bug: valid programs get a 503 when several long ones are stored at once in one shop
- **Input.** Start one copy on an empty database, and open one shop. 40 callers each `PUT` this program under a name of their own, at the same time. It has 900,005 lines and 16,200,035 bytes.

      "G21 G95\nT1 M6\nS1000 M3\nG1 F0.2\n" + "".join(
          f"X{10+n%89}.{n%997:03} Z-{100+n%797}.{n%991:03}\n" for n in range(900000)) + "M30\n"

- **The right answer** is 200 for each. The program and the shop are within their limits, and no two callers write the same name. README.md says that 40 callers can store a program of a million lines at once, and NOTES.md gives a store 2 minutes. Sent one after another, all 40 are stored in 39 s.
- **What it did.** In each of 3 rounds, 15 of the 40 got 503, "it can't be done now", after 46 to 69 s, and weren't stored. The log said "A transaction conflicted with others on every try, so it was rejected".
- **It takes far fewer than 40.** With 16 callers, 4 were refused in each of 2 rounds. With 8, while one more caller stored README.md's five-line program under a new name every 0.2 s, 5 to 7 were refused in each of 4 rounds. On a server that had just been through such rounds, and that another shop was using, all 8 were refused, even with only one short store a second.
- **Two copies do it too:** 17 of 40 were refused, with another program of that size.
- **What doesn't show it.** All 40 were stored when each went to a shop of its own, when the program had only 250,000 of those lines, and when it was one line repeated a million times, as in test/two_servers.py. So the gate doesn't see it. It isn't the 500 in the review below, which I didn't see.

### For the owner to decide
NOTES.md names the first four, so they aren't bugs. But each could hurt someone.
1. **Chip load isn't checked.** `G21 G94|T2 M6|S1000 M3|G1 Z-5 F200|M30` allows feed 200% with spindle 50%. That's four times the programmed feed for each turn, and a tool has no limit that could rule it out.
2. **The last store of a program wins.** If two programmers edit from revision 1, the second silently undoes the first, which may have lowered a feed, and no earlier text is kept. `If-Match` and `If-None-Match: *` are ignored, and get a 200. A machine gets a 409 in the same case.
3. **A key outlasts a new password.** A key that was made before `PUT /password` still fetched ranges after it. So someone who had the owner's password keeps reading ranges, and the blocks that they quote, until their key is found and revoked.
4. **`truncate tool` can be undone by accident.** After it, a `PUT` of a copy from before got a 200, and put the tools back.

These aren't written down.

5. **A restore brings revoked keys back.** A key that was revoked after the backup got 401 before the restore, and ranges after it. README.md could say to revoke those again.
6. **After a restore, an old copy of a machine can pass for the latest.** Back up at revision 1, raise tool 1's `max_feed` to 400 (revision 2), restore, and lower it to 210 (revision 2 again). A `PUT` of the first revision 2 then gets a 200, and the range for README.md's program goes from 102% to 141%.

## 2027-01-07, at 523651a
One bug, which comes and goes under load. I found no wrong range, no stale one and no lost data. Below, `|` stands for a line feed, and the machine is README.md's lathe, with the ticket's tool 2 (`max_rpm` 3000, `min_feed` 100, `max_feed` 600).

### What I tried
All of it was on one copy of the built server, with Postgres.
- The ticket's cases, and about 90 odd programs: stray slashes, comments, line ends, the longest line and extreme numbers. Also odd names, paging, and mistyped or repeated fields in a machine.
- 4,000 random G96 programs with arcs and optional lines, in both units and both X modes, against a new model that uses trigonometry. They all agreed.
- A stranger, another shop and a controller's key on each of a shop's routes, repeated writes, and 40 callers at once.
- 298 machine edits racing 2,375 fetches, edits during a slow fetch, a caller who hangs up, an upload that's cut short, and `kill -9` during edits and a fetch.
- Programs of 16 MiB and a million lines, 1,000 tools, and a shop filled to its 1 GiB. Alone, the slowest program took 7 s to store and fetch.

### Bug: storing a valid program sometimes gets a 500 when many long ones are stored at once
- **Input.** 40 callers, signed in as one programmer, each `PUT` this under a name of their own, at the same time. It's `G18 G21 G7 G90 G91.1 G95|T2 M6|G0 X60 Z0|G96 D2500 S160 M3 F0.2|/S150|`, then `G2Z-20R10|G3Z0K10|` 499,997 times, then `M30|`. Spaces at the ends of its lines bring it to 16 MiB.
- **The right answer** is 200 for each. The program is within the limits, and is stored when it's sent alone. NOTES.md gives a store 2 minutes, and README.md says that 40 callers can store a million lines at once.
- **What it did.** In 2 of 11 rounds, 2 and then 3 of the callers got a 500, well inside the 2 minutes: "this needs more CPU time than a request's limit of 250 ms: it may have been done, so check before you try again". The log said "task stopped: it used its 250 ms of processor time without waiting or yielding".
- **To see it,** repeat the round, which takes 30 to 50 s on 4 cores. Each round's failures came within 2 ms of one another, on a virtual machine, so a quieter one may not show it. Nine more rounds, with unpadded programs and 8 to 40 callers, had none.

### For the owner to decide
README.md or NOTES.md names each of these gaps, so they aren't bugs. But each could hurt someone.
1. **Moving the block-delete switch during a program** (an open question in NOTES.md). `G21 G95|T1 M6|S1000 M3|F0.2|/F0.1 S2000|/G1 Z-10|M1|/S1000|G1 Z-30 F0.2|M30` is safe, with both knobs from 80 to 120. If the operator turns the switch on at the M1 stop, the last cut runs at 400 mm/min with both knobs at 100%, and the tool allows 288. The ticket names a stop to measure as a use, and that's when an operator would decide to skip a pass. The report doesn't show that its range depends on the switch staying put.
2. **Cutter compensation under G96.** `G18 G21 G7 G90 G95|T2 M6|G0 X20 Z0|G96 D2900 S100 M3|G41 D2|G1 Z-20 F0.2|M30` lets both knobs go to 137. If the offset takes the tool 0.8 mm toward the center, that's 650 mm/min, and the tool allows 600. The same cut at X18.4 gets 132 and 131.
3. **The machine's lowest speed isn't checked on a move from an unknown X, even where its end is known.** `G18 G21 G7 G90 G95|T2 M6|G96 D2500 S20 M3|G0 X200|M5|M30` is safe, though it ends at 31 rpm and the machine's minimum is 50. With `M8` before the `M5`, it's unsafe. Nothing is cut at that speed.
4. **A T with no M6 doesn't change the tool.** `G18 G21 G7 G90 G95|T2 M6|S1000 M3|G1 Z-5 F0.2|T0101|G1 Z-30 F0.5|M30` is safe, by tool 2's limits. A lathe that changes tools at `T0101` would run tool 1 at 500 mm/min, and it allows 288. That's another dialect, but the program isn't refused.

This one isn't written down. An S on a line that stops the spindle isn't checked: `G21 G94|T2 M6|S1000 M3|G1 Z-5 F200|S9000 M5|M30` is safe, and is unsafe with the `M5` on its own line. RS274/NGC sets the speed first, so the turning spindle is asked for 9,000 rpm for an instant.
