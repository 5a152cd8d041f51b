# Reviews

## 2027-01-08, at 5b76bf1
**I found one bug.** It needs a site with thousands of zones, and it loses no data.

### Bug 1. A large redraw can hold up every write for 30 seconds, and then fail
**Input.** Use an empty database, on Postgres 15 with its default settings, and one server. Make these calls as the manager, with no crews or reports needed:
1. `POST /site` with `{"name": "M", "width": 200, "height": 200}`.
2. `POST /redraws`, replacing that zone with 40,000, each `{"name": "B", "areas": [{"x": x, "y": y, "width": 1, "height": 1}]}`.
3. `POST /redraws`, replacing all of those with the site's four quarters, each 100 by 100.
4. Wait 90 seconds.
5. `POST /redraws`, replacing the quarters with the 40,000 zones of step 2.

**The right answer** to step 5 is 201, in about the 1.8 seconds that step 2 took. README.md says that a drawing is accepted if it covers the old zones exactly once and each zone is a patch, and that a redraw of the whole site takes up to about three seconds. NOTES.md says that the site's limit "lets any request take in the whole site".

**What it did.** After 30 seconds it replied 503 `{"error": "it can't be done now"}`, and saved nothing. A gas hazard that a lead logged meanwhile waited 29 seconds.

| Zones in steps 2 and 5 | Step 2 | Step 5 |
|-|-|-|
| 2,500, each 4 by 4 | 1.2 s | 2.8 s |
| 10,000, each 2 by 2 | 1.4 s | 12 s |
| 40,000 | 1.8 s | 503 after 30 s |

- On two databases, six of seven tries that followed a wait of over a minute got the 503, including one just after a restart of the server. The seventh got 201 after 30 seconds, and joining its zones into quarters then took 24.
- The one time that I retried straight after a 503, it went through in 1.8 seconds.
- It didn't happen when step 3 joined everything into a single zone.

### What I tried
The review below covered the rules, roles and races, so I looked at what happens over time, and around the database. All of it was against the built server.
- Nine minutes on one server, redrawing a 200 by 200 site back and forth between a few zones and many, with handovers, readers and 22,000 reports coming in. That led to the bug.
- Cutting the database's connection at each point of a report, a redraw, a share, a handover and an inspection, about 500 times in all. A write that was saved despite a 503 always said that it may have been done, and one that was repeated under its key was done exactly once. The server recovered by itself from losing the database altogether.
- An upgrade from the first version, 0c405ff, with work under way and the old build still serving, and a `pg_dump` and restore. Neither lost or changed anything.
- One key from several callers, for several bodies, from 20 callers at once on two servers, and for a preview that races its share.
- Pages of 1 to 200 reports with the longest notes, wrong cursors and filters, and null or repeated fields.

### For the owner to decide
These follow on from the 13 below. I saw each, and README.md and NOTES.md name none of them.

14. **`POST /hazards/assign` ignores its body.** With `{"preview": true}`, as a share takes, it really assigned the hazards. A `note` that's sent with a dismissal is dropped too. Should a route that takes no body refuse one?
15. **A key only lasts a day,** though README.md says that a repeated write is only done once. When I aged a key in the database, its repeat logged a second report.
16. **`/healthz` replies 200 while the database is unreachable,** and `/progress` gets 503. Should it check the database?

## 2027-01-07, at 0421d05
**I found no bug.**

### What I tried
All of it was against the built server, on Postgres 15.
- 15,000 random steps on 60 small sites, compared after each with a model of my own. They mixed redraws, shares, previews, handovers, picks, assignments, training, reports, finishing and inspections.
- Every write as a stranger and in each role, the edges of the limits, odd names and ids, wrong bodies, and README.md's examples.
- Twelve callers at once on two servers, one of which was killed eight times. Lost requests were repeated under their keys. Of about 5,400 writes none got a 5xx, and no report was lost, doubled or left with the wrong crew.
- A 200 by 200 site with up to 40,000 zones, 40,000 open reports and 300 crews, with Postgres's statistics taken at various times. No request took as long as four seconds.

### For the owner to decide
I saw each of these, and the ones that could hurt most come first. README.md or NOTES.md already names 1 to 9.
1. **A handover can leave a hazard with nobody, and its reply doesn't say so.** Red has gas at 0,0, and hands over to Green, which has no training. The reply is 200 with `"report_ids": []`, just as if Red had no reports. The gas waits, which only `/progress` and `/reports` show. Should the reply list those that wait?
2. **A crew that has gone home can be given hazards.** After 1, `POST /hazards/assign` gave the gas back to Red, though Blue was trained and idle, and the landowner was shown Red. The ticket allows this, and clearing Red's training prevents it. Should a crew be able to go off duty?
3. **Undoing a hand pick can leave a hazard with nobody.** Red had gas in Green's zone. After Blue was picked and the pick undone, it waited. Should it go back to Red?
4. **A report that's logged by mistake ends an approval.** Dismissing it left the zone `in_progress`, to be finished and inspected again. Any lead can log one, including the lead of a crew that has handed over. Should a dismissal put the square back?
5. **A share isn't always the most even, and may be refused needlessly.** A row of squares with 100, 50, 50, 100 and 50 minutes went to four crews as 100, 50, 50 and 150, where no crew needed more than 100. A 3 by 3 zone gets `cannot_cut` for 8 or 9 crews.
6. **`lapsed_inspections` can list one that still stands.** Split an approved zone, and join one half to unapproved ground. The inspection is listed as lapsed, while it stands for the other half.
7. **A revoked token's write can still be saved,** if it's already waiting for its turn. One was saved over two seconds after the revocation.
8. **Reads can wait behind writes.** With 40 writes held up for three seconds, `/progress` waited with them.
9. **Another program can get past the database's checks.** With psql I added a zone outside the site, which `/progress` counted. I also left litter with the wrong crew at repeatable read, and finished squares during a redraw by `set constraints all immediate`.
10. **Unknown names in the query string are ignored,** though those in a body get 400. So `POST /zones/2/share?preview=true` makes the share for real, and `GET /reports?zone=4&hazard=sharps` lists every report. Should those get 400?
11. **A repeat can get 409 `already_done` in place of its first reply,** once a zone in that reply has been redrawn. I saw it for laying out the site, a redraw, a share and a change of crew. Nothing is done twice, but README.md only mentions a 409 for replies of over 1 MiB.
12. **An old failure outlasts a newer one that didn't name its square.** Fail 2,0, finish it again, and then fail the zone for 3,0 alone. Both inspections stand. Should the second end the first?
13. **Two crews can still have names that read the same.** "Red" is accepted beside "Red" with a zero-width space after it, and the Turkish "IŞIK" beside "Işık".
