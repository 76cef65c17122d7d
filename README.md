# Safe Override Range Cache

A machine's operator can turn its feed and spindle override knobs, but a percentage that's harmless on one machine can break a tool on another. This HTTP service says how far the knobs may be turned. Programmers store their shop's part programs, machines and tool tables in it. A machine's controller then asks about a program, and gets a range of whole percentages for each knob, or else the block that's unsafe even at 100%.

In a feed-per-revolution block the two overrides multiply, and the range allows for that. The data is in Postgres, and each range is kept in memory until its program, machine or tool table changes.

## Trying it
Start the server with `stet run`, which also starts the installed Postgres for it. Then run these commands in another shell. They sign up, add a lathe, store a five-line program, and fetch its range with a key for the lathe's controller. They need Python 3, and curl 7.82 or later.

    url=http://127.0.0.1:8080
    field() { python3 -c "import json, sys; print(json.load(sys.stdin)['$1'])"; }
    token=$(curl -s $url/signup --json '{"name": "ann", "password": "a long password"}' | field token)
    ann() { curl -s -H "Authorization: Bearer $token" "$@"; }

    shop=$url/shops/$(ann $url/shops --json '{"name": "Turning Co"}' | field id)
    lathe=$shop/machines/$(ann $shop/machines --json '{
      "name": "Lathe",
      "limits": {"min_rpm": 50, "max_rpm": 4000, "max_feed_x": 3000, "max_feed_z": 6000,
                 "feed_knob": {"min": 0, "max": 200}, "spindle_knob": {"min": 50, "max": 150}},
      "tools": [{"number": 1, "max_rpm": 3000, "min_feed": 128, "max_feed": 288}]}' | field id)
    printf 'G21 G95\nT1 M6\nS1000 M3\nG1 Z-30 F0.2\nM30\n' | ann -X PUT $shop/programs/shaft --data-binary @- >/dev/null

    key=$(ann $lathe/keys --json '{"label": "panel", "password": "a long password"}' | field key)
    curl -s -w '\n' -H "Authorization: Bearer $key" $url/controller/ranges/shaft

They print this report. The cut is at 200 mm/min, and the tool allows 288, which is 120% of 120% of that.

    {"status":"safe","program_revision":1,"program_sha256":"ccbe0ee171d99d7527c6a00d0f95f31ab8172d8edafc0953024ad88f018cb62c","machine_revision":1,"feed":{"min":80,"max":120},"spindle":{"min":80,"max":120}}

If you store the program again with F0.3, and fetch it again, there's no range. The reply is still a 200, so a controller has to look at `status`.

    {"status":"unsafe","program_revision":2,"program_sha256":"9f25a464ed5ce516f4ce79faec10cc858a92d1a0f08c8254ceb5dcaf378bfffe","machine_revision":1,"line":4,"block":"G1 Z-30 F0.3","tool":1,"limit":"tool_max_feed","reason":"300 mm/min is over the maximum of 288 mm/min"}

**Before it uses a range, a controller has to compare `program_sha256` with the SHA-256 of the text that it has loaded.** If they differ, the range is for another text, even if the name and revisions are the same. It's the digest of the exact bytes that were stored, line ends included, in lower-case hex, as `sha256sum` prints it.

## Deploying it
`stet build` writes tmp/main. It needs Postgres 14 or later, and makes its own tables. Any number of copies can share a database.

    DATABASE_URL=postgres://app@localhost/overrides tmp/main

It listens on `HOST` (127.0.0.1) and `PORT` (8080). Set `HOSTS` to the names that callers use for it.

**Anyone who can reach the service can sign up,** and the quotas let each account store 100 GiB. So deploy it where only people you trust can reach it, or have a proxy restrict `POST /signup`.

### Upgrading
**Stop all older copies first,** and then start the new ones. An older release may guard against races in another way, so the rules needn't hold while it shares the database with a newer one.

If the older release's reports have no `program_sha256`, the next start rewrites the table of programs to add their digests. That takes a few seconds for each GiB, and fails if the table is in use.

### Restoring a backup
- Restoring a backup brings back the keys that were revoked since, so revoke them again.
- After a restore, an old copy of a machine can pass for the latest, because its revision may be given out again. So fetch the machine again before you edit it.

## Routes
| Route | Who | What |
|-|-|-|
| `POST /signup`, `POST /login` | Anyone | Takes `name` and `password`, and returns the account's `id` and a `token` |
| `POST /logout`, `PUT /password` | Signed in | The second takes `old_password` and `new_password` |
| `GET`, `POST /shops` | Signed in | Your shops, or a new one that you own |
| `GET /shops/:shop/people` | Programmer | The owner counts as a programmer too |
| `PUT`, `DELETE /shops/:shop/people/:account` | Owner | Adds or removes a programmer, by their account's id |
| `GET`, `POST /shops/:shop/machines` | Programmer | A machine is sent whole, with its tools |
| `GET`, `PUT`, `DELETE /shops/:shop/machines/:id` | Programmer | Edit what `GET` returns, and `PUT` it back. That gets 409 if its `revision` is no longer the latest |
| `GET /shops/:shop/programs` | Programmer | Each one's `name`, `revision` and `sha256` |
| `GET`, `PUT`, `DELETE /shops/:shop/programs/:name` | Programmer | Plain G-code. Storing returns its `revision` and `sha256`. A line that can't be read gets 422. See "Editing a program" below |
| `GET /shops/:shop/machines/:id/ranges/:program` | Programmer | The range, or the offending block |
| `GET`, `POST /shops/:shop/machines/:id/keys` | Owner | A new key is shown once |
| `DELETE /shops/:shop/machines/:id/keys/:key` | Owner | Revokes a key, by its `id` |
| `GET /controller/ranges/:program` | A machine's key | The same report, for that machine |

A list takes `limit`, and `after`, which is the previous page's `next`. The last page has no `next`. `GET /healthz` says whether the server is ready.

Limits are whole numbers, in rpm and mm/min. Leave out `max_feed_x`, `max_feed_y` or `max_feed_z` if the machine has no such axis. The knobs say how far the machine's own knobs turn, and a range never goes beyond them. A tool's `min_rpm` (1 by default) and `min_feed` (0) apply only while it cuts.

### Editing a program
Reading a program gives its `sha256`, in quotes, as the `ETag`. Send that back as `If-Match` when you store or remove it, so that you don't undo someone else's edit. Without either of these headers, the last store wins.

| Header | Needs |
|-|-|
| `If-Match: "D"`, where D is 64 lower-case hex digits | The stored text's `sha256` to be D |
| `If-None-Match: *` | There to be no program of that name |

If a condition fails, the reply is 412, with the code `program_changed`, and nothing changes. Any other value of either header gets 400. An outsider's 404, a 422, and the 404 for removing a missing program all come ahead of a 412.

## G-code
Programs are read as RS274/NGC, LinuxCNC's dialect. So a tool is in use only after M6, which stops the spindle, and G98 and G99 aren't feed modes. A program has to set its units, feed mode and plane before it relies on them, and end with M2 or M30. G20 or G21 has to be on an earlier line than the F that it's for, since a controller reads a line's F before its units. So `G21 G94 F200` is refused, unless G21 is already in force.

A word that isn't in this table is refused, which rules out tapping, subprograms and rotary axes.

| For | Words |
|-|-|
| Feeds and speeds | F, S, G20, G21, G94, G95, G96, G97, M3, M4, M5 |
| Tools | T, M6, G40, G41, G42 |
| Moves | X, Y, Z, I, J, K, R, G0 to G3, G17 to G19, G28, G30 |
| Drilling | G73, G80 to G83, G85, G89 |
| Only matter under G96 | D, P, G7, G8, G43, G49, G53 to G59, G90, G90.1, G91, G91.1 |
| Accepted, with no effect on a range | H, L, N, O, Q, G4, G61, G64, G98, G99, M0, M1, M7 to M9, `%`, and comments in `( )` or after `;` |

**An S on a line that stops the spindle isn't checked until the spindle starts again.** So `S9000 M5` passes on a machine whose maximum is 4,000 rpm, though RS274/NGC sets the speed an instant before it stops the spindle. The same goes for an S beside M6. With the `M5` on the next line, the S is checked.

### A T without M6
Many lathes change tools at a T alone, such as `T0101`, and the text doesn't say which kind of controller it's for. So a line that has a T and no M6 is unsafe, for `tool_table`, unless the T is 0 or is in the machine's tool table. The report's `tool` and `reason` name that T's number, here 101, unless the line already fails `tool_table` for the tool in use.

**A T that's in the tool table changes nothing until M6.** If your lathe changes tools at `T1`, or your table has a tool 101, the cuts after it are still checked against the tool that the last M6 loaded. So put M6 on each tool change.

### Optional lines
A line may begin with one `/`, after any spaces or tabs, so that the operator can skip it with the block-delete switch. The rest is read and checked like any other line, and may be empty or only a comment. The slash is stored and digested, counts toward the line's 1,000 bytes, and stays in a report's `block`. Outside a comment, any other `/` is refused, and so is a numbered switch such as `/2`.

Skipping a line can change the lines after it. After `F0.3` and `/F0.2`, a cut runs at either feed. So a program is checked with every line run, and again with every optional line skipped. It has to be readable and safe both ways, and its range suits both. If a fault only comes the second way, its reason ends in "(with optional lines skipped)".

**Set the switch before the program starts.** A range doesn't cover a run that skips some optional lines and not others.

### Constant surface speed
`G96 D2500 S200` turns at 200 meters a minute, or feet under G20, up to a cap of 2,500 rpm. The line needs both, as whole numbers, and can't have G41, G42 or G97. A later S keeps the cap. As with F, its units come from an earlier line, and a change of units forgets it. So does G97, which ends the mode.

The rpm is the surface speed over π times the diameter, with π as 355/113, rounded up against a maximum and down against a minimum. The spindle knob scales that, and the cap applies last. At the center the speed is the cap, unless S or the knob is 0. Each line is checked at every diameter that it passes through, and an unsafe one's reason gives its worst speed or feed.

- X0 is the center, and a negative X counts by its size. X is a diameter under G7, and a radius under G8.
- X and Z are unknown at the start, and after M6, G28, G30, G43, G49, G53 to G59 or a drilling cycle. A G90 move makes the axes that it names known, once the units are set, and for X, G7 or G8.
- A cut with X unknown at either end is refused, and so is a drilling cycle. On any other such line, the highest speed is the cap, and the machine's minimum isn't checked.
- An arc needs G18, a known Z, and either R, or I and K under G91.1. One of I and K may be left out, and is then 0. An arc can't have P, or end over 0.05 mm off its circle. Its bulge may be overstated by up to 0.1 mm.

**Diameters are the programmed ones, with nothing added for cutter compensation.** Under G41 or G42 the real diameter can differ from them, and the range doesn't allow for that.

## What's proved
`stet prove` checks the statements in this section for every input.

**The way from a program's text to its range is proved,** for any text and any machine. "Safe" is defined in src/safety.stet, and what G-code means in src/wording.stet, src/vocabulary.stet, src/meaning.stet and src/travel.stet.
- Every line that's run and has words is read as one block, optional or not, with the tool, speed, feed and axes that are in force on it. No cut is dropped or taken for a rapid move.
- No cut uses an F that was read before a change of units or feed mode.
- A program can be read only if each F has its units from an earlier line. So a cut's feed is the same whichever units the controller was left in.
- A program can be read only if all of its words are listed above, it sets all that it relies on, and it has an M2 or M30.
- Every pair of whole percentages in a range keeps every block within the limits of the machine and the tool in use, with both overrides counted in feed-per-revolution blocks.
- That holds with every line run, and with every optional line skipped. A program can be read only if it sets all that it relies on, and has an end, both ways. The switch makes no difference to a program with no optional line.
- Under G96, a range is safe at every diameter between a move's ends, across the center too. For an arc, it's also safe as far as the arc is found to bulge. Finding that bulge is only tested.
- A program can be read only if X is known at both ends of each cut under G96, each arc there has all that it needs, and each surface speed has its units from an earlier line.
- Until a program has a G96, its speed is its last S in rpm, wherever the tool is.
- A program that can be read gets a range exactly when every block is safe with both knobs at 100%. Otherwise it's reported with the number, text and tool of its first unsafe line, and the first limit which that line breaks. The run that skips nothing is looked at first.
- A program never gets a range if it has a T, with no M6 on its line, for a tool that the machine doesn't have. That goes for an optional line too. The report for such a line has that T as its `tool`, unless the line runs a tool that's missing too, or none.
- No end of a range could move out by one point without letting in an unsafe pair, or passing the end of a knob.
- The knobs share the room. If both can safely be set to one percentage, such as 110, the range has that pair. If the feed can go one point further from 100%, to 111, it has that pair too.
- Working a range out always ends, and never panics. The time and memory that it takes aren't proved, so the server may still stop a request.

Nothing here shows that a real controller reads G-code as those files do. They hold each axis that a move uses to the move's whole feed, so a shallow ramp can be called unsafe on a machine with a slow Z. Their "safe" also leaves some things out.
- It doesn't cover a run that skips some optional lines and not others.
- It doesn't cover a controller that changes tools at a T without M6, where that tool is in the table.
- It ignores axis travel, and the offset of cutter compensation.
- It ignores an S on a line that stops the spindle, until the spindle starts again.
- Under G96, it ignores the machine's lowest speed on a line that doesn't cut and has X unknown at either end.

**In the server,** four steps are proved. They trust the database, the cache and the JSON. It's only tested that the routes give them the right program, machine and revision, and that a range is worked out from that program and machine.
- Once a fetch has a range, it looks at the database again, and sends that range only if the program and the machine haven't changed. The reply has their revisions, and the program's digest from the database.
- A controller is sent a range only if its key was checked again after the fetch got that range.
- The tool table that's built from a request has just the tools that were sent, each with its own limits.
- An edit to a machine is accepted only from its latest revision, and raises that as it replaces both the limits and the tools.

## What's only tested
`stet test --scripts` tries the statements in this section on examples and generated inputs. They aren't proved.

These are about programs and their ranges.
- A valid program can be read. One that can't is refused when it's stored, with its line and the reason.
- A byte order mark, a control character, a nested or unclosed comment, a line or a program that's too long, words after the end, and a cut toward home are all refused.
- An unsafe block's `reason` is worded correctly, and a report's JSON says what was found.
- Reports agree with a plain model, written apart from the definitions, on generated machines and programs. Those have tool changes, a stopped spindle, every kind of move, cutter compensation, and both feed modes in both units.
- Reports under G96 agree with a second plain model, which walks the tool along each move and tries the limits on the way.
- Reports agree with both models when steps are made optional, with the switch off and on.
- An arc's bulge is never understated, or overstated by more than 0.1 mm, and an arc that ends off its circle is refused. Both are compared with trigonometry on generated arcs.
- A program without G96 is never refused for its positions.
- A program of 500,000 lines under G96 gets its range in under 10 seconds.

These are about the server.
- An edit is saved whole or not at all, through crashes, lost replies and races.
- The cache keeps a range, and returns the right one. So it's only tested that no range from before an edit is served after it. The tests try a programmer and a controller, two copies of the server, an edit that commits during a fetch, and a restore.
- A store or a removal only goes ahead if its `If-Match` or `If-None-Match` is met, even when callers race.
- A program is stored, returned and digested with its slashes.
- A digest is the SHA-256 of the bytes that were sent, and a report's is that of the text it was worked out from. That holds when the program is replaced during the fetch, and when it was stored before there were digests.
- A copy of the server works out at most 16 ranges at once, and 4 for one shop. One shop's fetches don't hold up another's.
- Forty callers can store a program of a million lines at once, and then fetch its ranges at once.
- No store is turned away because others in its shop are being saved, long or short, on one copy of the server or two. The largest crowds are in slow/crowds.py, which `stet test` doesn't run.
- The quotas on programs, machines and shops are exact when callers race.
- Each route refuses those who may not call it, and losing access stops a fetch that has begun.
- Shops are kept apart, and an outsider's replies don't change with what a shop stores. Machine ids are the exception, as NOTES.md explains.

## What's checked at run time
The database makes these checks itself, whoever sends it the change.
- It refuses an update to a program or a machine that doesn't raise its revision.
- It refuses to add, change or delete a tool, unless the same transaction creates or removes its machine, or raises its revision. `truncate` isn't checked.
- It refuses a write that takes a shop over its quotas.
