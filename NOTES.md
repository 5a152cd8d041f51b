# Notes

## Open questions about the spec
None.

## Rules that must always hold
1. Every square belongs to exactly one zone, and each report is in the zone that has its square.
2. Each zone is one connected patch. Squares that only meet at a corner aren't connected.
3. A redrawn zone counts as approved only if all its squares were approved, and a square is only approved by an inspection that passed.
4. A hazard is never handed to, or left with, a crew that lacks the training for it, even by a hand pick.
5. Open litter is with its zone's crew.
6. The landowner is never shown a square as cleared while litter or a hazard is open on it.
7. A redrawn zone goes to the crew that already covered most of it, except in a share, where the manager names the crews.
8. A redraw loses no report and no finished work. It changes no square's approval, and no zone that it doesn't replace.
9. A redraw that's within the limits doesn't time out because of earlier redraws.
10. A share gives each named crew exactly one connected part. Together they cover the old zone exactly, and no allowed cut beats one that was taken. If nothing else has changed, it matches its preview. It's a redraw, so the rules above hold for it too.
11. Assigning hazards moves none that has a crew, and leaves none waiting that some crew is trained for.
12. A handover leaves the crew with no zone and no open report. It closes no report, and changes no border, finished square or approval. Its `waiting` lists exactly the hazards that had a crew before it, and have none after.
13. A preview or a refusal changes nothing, and a write is refused if it has a query name or a field that its route doesn't take.

## Other rules
- A database holds one site. It's a rectangle, and can't be resized. The limit on its size lets any request take in the whole site.
- A redrawn zone always gets a new id, even if its shape is the same. A request that names an old id is refused, so nobody approves or redraws ground that they haven't seen.
- A crew covers the squares of the zones that it was given, finished or not. The one with the most squares of a redrawn zone gets it, even with less than half, or without the training for a hazard there.
- A crew may have any number of zones, and zones' names needn't be unique.
- A new crew's name has to differ from the others by more than case, spaces at either end or how an accent was typed. Two names can still look alike. Case doesn't follow Turkish rules, so "IŞIK" is accepted beside "Işık", and so is a name that only differs by an invisible character.
- The areas in a redraw mustn't overlap, even within one zone.
- A pass that lapsed in a join stands again if its approved squares become a zone of their own.
- A redraw's `lapsed_inspections` only looks at the zones that it replaces, so it can list one that still stands for another zone.
- A new report makes its square unfinished and unapproved. Clearing or dismissing the report doesn't undo that.
- Finishing a square again changes nothing, so the first crew keeps the credit.
- A failed inspection makes the squares that it names unfinished and unapproved, and leaves the others as they were.
- When a hand pick is undone, the hazard goes to its zone's crew if that's trained, and otherwise waits. It doesn't go back to the crew that had it before.
- An unknown query name, or a body that a write doesn't take, is refused before the path's id or the `Idempotency-Key` is looked up. So it comes before a 404, a 409 and a lead's 403 `not_yours`.
- A write that takes no body gives 413, and not 400, for one of over 64 KiB, as other routes do. The body of a GET is otherwise ignored.
- Everyone who's signed in can read the notes on reports and inspections, including the landowner.
- Crews and accounts are never deleted. Revoking the first account's token doesn't affect ADMIN_TOKEN.
- The server may open two database connections even if SQL_POOL is 1, so that `/healthz` has one.
