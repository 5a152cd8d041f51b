# Cleanup zones

This is an HTTP service for cleaning up a festival site, and it keeps its data in Postgres. The site manager divides the ground into zones, and redraws them when some prove dirtier than planned. Crew leads log litter, hazards and finished squares, and inspectors pass or fail each zone. After a redraw, the service moves the reports to their new zones, gives each zone the crew that covered most of it, and works out which inspections still count. The landowner sees what's cleared and who has the rest.

The service can also share a zone evenly among crews, find crews for the hazards that have none, and hand a crew's work over to another when its shift ends. NOTES.md has the finer rules, and AGENTS.md is for programmers.

## The words that it uses
- The site is a grid of **squares**, and a **zone** is one connected patch of them. A **redraw** replaces some zones with new ones on the same ground.
- A **report** is a pile of litter or a hazard on one square. It's open until it's cleared or dismissed.
- Litter goes to its zone's crew, but a crew can only have a hazard that it's trained for. A manager may choose a trained crew for one hazard, which is a **hand pick**. That crew then keeps the hazard through any redraw or change of the zone's crew.
- A hazard goes to the first of these that's trained for it: a hand-picked crew, the zone's crew, and the crew that already has it. If none is, it **waits** with no crew.
- A zone is **finished** once all its squares are, and **approved** once they have all passed an inspection.
- An inspection's verdict is kept on each square, so it outlasts a redraw. It **stands** for a zone if it still counts there. A pass stands for a zone that has a square which it approved, but only while that whole zone is approved. A failure stands for any zone that has a square which it sent back, until that square is inspected again.

## Running it
You need Postgres 14 or later, with an empty database, in which the service makes its own tables. Set `DATABASE_URL` to that database's address, such as `postgres://user:password@localhost/cleanup`. Then build the service and start it:

```sh
stet release
export ADMIN_TOKEN=$(openssl rand -hex 16)
out/main &
curl -s --retry 30 --retry-delay 1 --retry-connrefused 127.0.0.1:8080/healthz
```

The last command prints `ok` once it's ready. It listens on 127.0.0.1:8080, unless you set `HOST` and `PORT`. `ADMIN_TOKEN` is the first manager's token.

## A first morning
Run these in the same shell. They need jq, and curl 7.82 or later. `api` calls the service as the manager, unless `TOKEN` is someone else's. Only the replies that matter are shown.

The manager lays out a site, which starts as zone 1, and gives it to the crew Red. Red's lead and the landowner each get an account and a token.

```sh
api() { curl -s "127.0.0.1:8080$@" -H "Authorization: Bearer ${TOKEN:-$ADMIN_TOKEN}"; echo; }
api /site --json '{"name": "Meadow", "width": 6, "height": 4}'
api /crews --json '{"name": "Red", "training": ["gas"]}'
api /zones/1/crew -X PUT --json '{"crew_id": 1}'
api /accounts --json '{"name": "Ann", "role": "lead", "crew_id": 1}'
api /accounts --json '{"name": "Olga", "role": "landowner"}'
ANN=$(api /accounts/2/token -X POST | jq -r .token)
OLGA=$(api /accounts/3/token -X POST | jq -r .token)
```

Ann finds an hour's litter and some needles in one corner.

```sh
TOKEN=$ANN api /reports --json '{"x": 0, "y": 0, "kind": "litter", "minutes": 60}'
TOKEN=$ANN api /reports --json '{"x": 1, "y": 1, "kind": "hazard", "hazard": "sharps"}'
```

The manager redraws the site, so that the dirty corner doesn't hold up the rest.

```sh
api /redraws --json '{"replaces": [1], "zones": [
  {"name": "Main stage", "areas": [{"x": 0, "y": 0, "width": 2, "height": 2}]},
  {"name": "Camping"}]}' | jq -c '.zones[]'
api /reports | jq -c '.items[] | {id, kind, zone_id, crew_id}'
```
```json
{"id":2,"name":"Main stage","crew_id":1,"state":"in_progress","squares":4,"finished":0,"approved":0,"minutes_left":90,"inspections":[]}
{"id":3,"name":"Camping","crew_id":1,"state":"in_progress","squares":20,"finished":0,"approved":0,"minutes_left":100,"inspections":[]}
{"id":1,"kind":"litter","zone_id":2,"crew_id":1}
{"id":2,"kind":"hazard","zone_id":2,"crew_id":null}
```

The redraw made zones 2 and 3, and gave both to Red, which had covered their ground. Both reports are now in Main stage. Red has the litter, but isn't trained for sharps, so that hazard waits.

Red finishes the two areas that make up Camping, and the manager, who may also inspect, passes it.

```sh
TOKEN=$ANN api /squares/finish --json '{"x": 2, "y": 0, "width": 4, "height": 2}'
TOKEN=$ANN api /squares/finish --json '{"x": 0, "y": 2, "width": 6, "height": 2}'
api /zones/3/inspections --json '{"passed": true}'
```

The landowner looks at the progress.

```sh
TOKEN=$OLGA api /progress | jq -c 'del(.zones), .zones[]'
```
```json
{"site":"Meadow","squares":24,"finished":20,"approved":20,"minutes_left":90,"hazards_without_crew":1}
{"id":2,"name":"Main stage","state":"in_progress","crew":"Red","squares":4,"finished":0,"approved":0,"minutes_left":90,"litter_piles":1,"hazards":[{"hazard":"sharps","crew":null,"count":1}]}
{"id":3,"name":"Camping","state":"approved","crew":"Red","squares":20,"finished":20,"approved":20,"minutes_left":0,"litter_piles":0,"hazards":[]}
```

Camping is approved, and Main stage still has its litter and a hazard with no crew. The manager adds a crew that's trained for sharps, and has the waiting hazard assigned.

```sh
api /crews --json '{"name": "Blue", "training": ["sharps"]}'
api /hazards/assign -X POST
```
```json
{"id":2,"name":"Blue","training":["sharps"],"minutes_left":0}
{"assigned":[{"report_id":2,"crew_id":2}],"waiting":[]}
```

A preview shows how Main stage would be shared between the two crews. It saves nothing.

```sh
api /zones/2/share --json '{"preview": true, "parts": [
  {"name": "Stage A", "crew_id": 1}, {"name": "Stage B", "crew_id": 2}]}' | jq -c '.parts[]'
```
```json
{"zone_id":null,"name":"Stage A","crew_id":1,"bounds":{"x":0,"y":0,"width":1,"height":2},"squares":2,"minutes_left":70}
{"zone_id":null,"name":"Stage B","crew_id":2,"bounds":{"x":1,"y":0,"width":1,"height":2},"squares":2,"minutes_left":20}
```

If the manager joins the two zones again, the 20 squares keep their approval. But the new zone isn't approved as a whole, so inspection 1 doesn't stand for it, and the reply lists that as lapsed.

```sh
api /redraws --json '{"replaces": [2, 3], "zones": [{"name": "Meadow"}]}' | jq -c '.zones[], del(.zones)'
```
```json
{"id":4,"name":"Meadow","crew_id":1,"state":"in_progress","squares":24,"finished":20,"approved":20,"minutes_left":90,"inspections":[]}
{"lapsed_inspections":[1]}
```

## Routes
The roles are `manager`, `inspector`, `lead` and `landowner`. Squares are counted from 0. An *area* is `{x, y, width, height}`, whose width and height are 1 if left out.

| Route | Who | What it does |
|-|-|-|
| `POST /site` | manager | Lays out `{name, width, height}`, once, as one zone |
| `POST /redraws` | manager | Replaces the zones in `replaces` with `zones`, each `{name, areas}`, on the same ground. One may leave out `areas` and take the rest, so a join is `{"replaces": [2, 3], "zones": [{"name": "Both"}]}`. Replies with the new `zones`, and the `lapsed_inspections`, which stood for a replaced zone and stand for no new one |
| `POST /zones/:id/share` | manager | Cuts the zone into 2 to 20 `parts`, each `{name, crew_id}`, for different crews. Replies with the `parts`, each `{zone_id, name, crew_id, bounds, squares, minutes_left}`. With `"preview": true` it saves nothing, and the ids are null |
| `PUT /zones/:id/crew` | manager | Gives the zone to `{crew_id}`, which may be null |
| `POST /crews`, `PUT /crews/:id/training` | manager | Adds `{name, training}`, or replaces its `{training}`, a list of hazards |
| `POST /crews/:id/handover` | manager | Passes the crew's zones and open reports to another, `{crew_id}`. Replies with the `zone_ids` and `report_ids` that passed, and the ids of its hazards that are now `waiting` with no crew, each in rising order |
| `POST /reports` | all but the landowner | Logs `{x, y, kind, hazard, note, minutes}`. It takes 1 to 600 minutes to deal with, or 10 if that's left out. The kind is `litter` or `hazard`. A hazard is `sharps`, `biological`, `chemical`, `gas`, `electrical`, `structural` or `unidentified` |
| `PUT /reports/:id/crew` | manager | Hand-picks a trained `{crew_id}` for a hazard. Null takes it back from the crew that was picked, and does nothing if none was |
| `POST /hazards/assign` | manager | Gives each waiting hazard, oldest first, to the trained crew with the fewest minutes left, counting those just given. A tie goes to the older crew. It isn't a hand pick. Replies with `assigned`, each `{report_id, crew_id}`, and the ids that are still `waiting` |
| `POST /reports/:id/clear` | lead of the report's crew | Closes it as dealt with |
| `POST /reports/:id/dismiss` | manager | Closes it as a mistake |
| `POST /squares/finish` | lead of the zone's crew | Finishes an area that has no open report |
| `POST /zones/:id/inspections` | inspector, manager | Records `{passed, note, redo}`. Only a finished zone can pass. A failure sends back the `{x, y}` squares in `redo`, or else the whole zone |
| `GET /progress` | all | Each zone's state (`in_progress`, `finished` or `approved`), crew, litter and hazards, and who has those |
| `GET /site` | all | The map, as `zone_ids[y][x]` |
| `GET /zones`, `/zones/:id`, `/zones/:id/squares` | all | Zones, with the inspections that stand for them, and their squares |
| `GET /reports`, `/reports/:id` | all | Filter by `zone_id`, `crew_id`, `kind`, `status` (`open`, `cleared` or `dismissed`) and `has_crew`. A zone that's been replaced gets 404 |
| `GET /crews`, `/inspections` | all | An inspection lists the zones that it `stands_for` now |
| `GET` and `POST /accounts`, `POST` and `DELETE /accounts/:id/token` | manager | Lists and adds `{name, role, crew_id}`, and issues and revokes tokens |
| `GET /healthz` | anyone, with no token | 200 `ok`, or 503 if the database doesn't answer within three seconds. Writes that are waiting their turn don't affect it. It ignores its query |

Zones, crews and the progress show `minutes_left`, in which an unfinished square counts 5. A zone's are its unfinished squares and open reports. A crew's are its zones' unfinished squares, and the open reports that it has anywhere.

Reports, inspections, crews and accounts come in pages of 200, or a lower `?limit=`: pass a reply's `next` as `?after=`.

A refusal is `{"error": …}`, often with a `code`. A query name or a body's field that the route doesn't take gets 400 `unknown_name`, with that name in `field`, though a 401 or a 403 for the caller's role comes first. A write that takes no body accepts none, or `{}`.

## Repeating a write
Send a write with an `Idempotency-Key` header, and if no reply comes, send the same request with the same key. It isn't done twice, and gets its first reply, within two limits:
- **A key lasts 24 hours from its first use.** After that a repeat is a new write, so it may log a second report. Look at what's saved before you send one that old.
- **The first reply isn't always kept.** A repeat gets 409 `already_done` if that reply was over 1 MiB. So does a repeated layout, redraw, share or change of a zone's crew, once a zone in its reply has been replaced.

**`already_done` means that the write succeeded.** Don't send it again under a new key, or with none. Read how things stand now, from `GET /zones` or `GET /reports`, and go on from there.

A different request under a used key gets 409 `key_reused`. A preview or a refusal doesn't use up its key. Issuing a token ignores the key, so each repeat issues a new one.

## When a crew goes home
Hand its work over, and then clear its training:

```sh
api /crews/1/handover --json '{"crew_id": 2}'
api /crews/1/training -X PUT --json '{"training": []}'
```

The new crew gets its zones, finished or not, and its open reports anywhere on the site. Hand picks stay hand picks. Other reports in those zones are treated as in any change of a zone's crew. The leaving crew keeps the credit for what it finished and cleared.

**Until its training is cleared, `POST /hazards/assign` can give it hazards again,** and is likely to, since it has no minutes left. With no zones and no training, it only gets work if you give it a zone. Clear the training second, or the crew loses its hazards before they can pass. Note what `GET /crews` shows first, so that you can put it back for the next shift.

**A hazard that the new crew isn't trained for doesn't pass to it,** and isn't in `report_ids`. It goes to its zone's crew if that's trained, and otherwise waits. The reply's `waiting` lists those that now wait, and you can assign them once the training is cleared. It leaves out any that were already waiting, while `GET /progress` counts them all in `hazards_without_crew`.

## How a zone is shared
The first half of the parts, rounded down, is one group, and the rest are another. A cut is a line right across the ground, between two columns or two rows, and the first group takes the side with the lower coordinates. It's allowed if each side is one connected patch, with a square for each of its group's parts.

A group's load is its side's unfinished squares and open litter, in minutes, plus its crews' minutes outside the zone, divided by its number of parts. Hazards inside the zone don't count. The cut whose larger load is smallest is taken. A tie goes to one between columns, and then to the lowest. Each side is then cut in the same way.

**A share can be refused although the zone could be divided.** If some ground has no allowed cut, the reply is 409 `cannot_cut`, and other choices for the earlier cuts aren't tried. Try fewer parts or another order, or draw the zones with `POST /redraws`.

## Speed and limits
On the largest site, of 200 by 200 squares, a redraw of the whole site takes up to about three seconds, and a share about as long. A handover of 40,000 zones takes about half a second. With 40,000 open reports, each of those can take four or five seconds.

Other writes wait for any of those, or for a preview. If more than a dozen are waiting, most reads wait too. A write that has already been received when its token is revoked may still be saved.

Several copies of the service can share a database, but no other program should write to it. The database's own checks, which are listed below, cover such a program's writes too, but with gaps. It can add a zone outside the site. It can redraw and then change squares, if it runs `set constraints all immediate` in between. And if it races the server, it can leave a report with the wrong crew, unless it's at read committed, which is Postgres's default.

The server won't start on an older database with a zone that's empty or in pieces, a report with the wrong crew or an approval by a failed inspection. Its log names the rule.

## What's proved, and what isn't
Some rules are proved for every input, some are checked by the database, and the rest are only tested.

**These rules are proved,** for the functions that make each decision. Loading the facts that they go by, and saving what they decide, are only tested.
- **Redraws.** Each square of the old zones ends up in exactly one new zone, the one that it was drawn in, and no other square does. Each new zone is one connected patch.
- **Refused redraws.** A drawing is accepted if it covers the old zones exactly once and each of its zones is one patch. One that's refused really has the flaw that's named. Checking a drawing always ends, and never crashes.
- **A redrawn zone's crew.** It's the crew whose old zones had the most of its squares. A tie goes to the crew that finished more of them, and then to the older one. The zone only has no crew if none of its squares had one. In a share the manager names the crews instead.
- **Approval.** A zone is approved if and only if all its squares are. It's never shown as finished or approved while a square is unfinished. The inspection that approved a square only stands for its zone if the whole zone is approved.
- **Who has a report.** Litter goes to its zone's crew. A hazard goes to the first of these that's trained for it: a hand-picked crew, the zone's crew, and the crew that already has it. If none is, it waits.
- **The leaving crew's reports in a handover.** They go by that same rule, as if the new crew already had them. A hand pick stays a pick if the new crew is trained for the hazard, and no other report becomes one.
- **Shares.** Each crew gets one connected part, and the parts cover the zone exactly once. A part's bounds are the smallest area that holds it. Each cut is the best allowed one, as "How a zone is shared" defines that. The cuts are chosen one at a time, so the whole share may not be the most even one possible. `cannot_cut` only comes if those cuts lead to ground with no allowed cut.
- **Assigning.** Each waiting hazard goes to the trained crew with the fewest minutes, counting those just given. A tie goes to the older crew. A hazard is only left waiting if no crew is trained for it.

Changes to the site, its zones, squares, reports, inspections, crews or training take turns, one at a time. It's proved that each waits for its turn before it reads any of those. That the turn keeps other changes out is only tested.

**The database checks these rules at every commit,** whichever route writes. They aren't proved, so a route that broke one would fail and save nothing:
- The site is laid out with all its squares. Each has one zone that exists, and each zone is one connected patch with at least one square.
- A zone only gains or loses squares by being replaced. A commit that redraws can't change any square's approval or finished work, or the name or crew of a zone that stays.
- An approved square is finished, and its inspection passed. A square that isn't approved keeps no inspection that passed. A finished square has no open report.
- An open hazard's crew has the training. Open litter is with its zone's crew, and so is a hazard that isn't hand-picked, if that crew is trained.
- No square, report or inspection is deleted, no report is moved, and no inspection is changed.

**These rules are only tested:**
- Requests are read rightly, and replies are right, including `GET /progress`, `lapsed_inspections` and `stands_for`.
- Minutes are counted rightly, including those that a share or an assignment goes by.
- A redraw closes no report, and saves each zone with the crew that was chosen. A share saves each part with its named crew.
- A preview changes nothing, and matches the share.
- An inspection marks the right squares.
- A hazard isn't taken from a trained crew and left waiting, unless a pick is undone or that crew hands over.
- Assigning takes the oldest hazard first, and moves none that has a crew.
- A handover leaves the crew with no zone and no open report, and lists those that passed. Its `waiting` is just the hazards that had a crew before it, and have none after. It closes no report, and changes no border, finished square or approval. If it's refused, it changes nothing.

The tests compare the server with a plain model on those, over random mornings. Roles, retries, pages, `/healthz`, requests that race and reads during a redraw have tests of their own. So does the rule that an unknown query name or field is refused and changes nothing, which is tried on every route.

The times under "Speed and limits" are only measured, and it's only tested that they don't depend on what came before. AGENTS.md describes the scripts that do so.
