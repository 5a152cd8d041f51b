# Notes

## Open questions about the spec
None.

## Rules that must always hold
1. Every square belongs to exactly one zone.
2. Each zone is one connected patch. Squares that only meet at a corner aren't connected.
3. A redrawn zone counts as approved only if all its squares were approved.
4. A hazard is never handed to, or left with, a crew that lacks the training for it.
5. A redrawn zone goes to the crew that already covered most of it, except in a share, where the manager names the crews.
6. A redraw loses no report and no finished work. Each report is in the zone that has its square.
7. The landowner is never shown a square as cleared while litter or a hazard is open on it.
8. A redraw changes no square's approval, and no zone that it doesn't replace.
9. A square is only approved by an inspection that passed.
10. Open litter is with its zone's crew.
11. A share gives each named crew exactly one connected part. Together they cover the old zone exactly, and no allowed cut beats one that was taken. It's a redraw, so the rules above hold for it too.
12. A preview or a refusal changes nothing. If nothing else has changed, the share matches its preview.
13. Assigning hazards moves none that has a crew, gives none to an untrained crew, and leaves none waiting that some crew is trained for.
14. After a handover, the leaving crew has no zone and no open report.
15. A handover closes no report, and changes no border, finished square or approval.
16. A write with a query name or a field that its route doesn't take is refused, and changes nothing.
17. A handover's `waiting` lists exactly the hazards that had a crew before it, and have none after.
18. A redraw that's within the limits doesn't time out because of earlier redraws.

## Other rules
- A database holds one site. It's a rectangle of up to 200 by 200 squares, and can't be resized. That limit lets any request take in the whole site.
- A redrawn zone always gets a new id, even if its shape is the same. A request that names an old id is refused, so nobody approves or redraws ground that they haven't seen.
- A crew covers the squares of the zones that it was given, finished or not. The one with the most squares of a redrawn zone gets it, even with less than half, or without the training for a hazard there.
- If crews covered the same number of squares, the one that finished more of the zone gets it, and then the one that was added first. Squares that had no crew don't count, and a zone made only of those has no crew.
- A crew may have any number of zones. A new crew's name has to differ from the others by more than case, spaces at either end or how an accent was typed. Zones' names needn't be unique.
- The areas in a redraw mustn't overlap, even within one zone.
- Each square keeps its approval when it's joined to unapproved ground. The inspection doesn't stand for the joined zone, but stands again if approved squares become a zone of their own.
- A redraw's `lapsed_inspections` only looks at the zones that it replaces, so it can list one that still stands for another zone.
- A new report makes its square unfinished and unapproved. Clearing or dismissing the report doesn't undo that.
- Finishing a square again changes nothing, so the first crew keeps the credit.
- A failed inspection makes the squares that it names unfinished and unapproved, and leaves the others as they were. It stands for any zone that has one of them, until that square is inspected again.
- A crew that loses a training loses those hazards at once, even hand-picked ones.
- A hand pick passes to the new crew in a handover, along with its hazard. If that crew lacks the training, the pick ends. A handover makes no other report a pick.
- A repeated handover gets its first reply, even if those zones have since been redrawn.
- A preview doesn't use up its `Idempotency-Key`. A repeated preview is worked out afresh, and the real share may follow under the same key.
- An unknown query name, or a body that a write doesn't take, is refused before the path's id or the `Idempotency-Key` is looked up. So it comes before a 404, a 409 and a lead's 403 `not_yours`.
- A write that takes no body gives 413, and not 400, for one of over 64 KiB, as other routes do. The body of a GET is otherwise ignored.
- A waiting hazard only goes to another zone's crew if a manager picks that crew, or assigns the waiting hazards.
- When a hand pick is undone, the hazard goes to its zone's crew if that's trained, and otherwise waits. It doesn't go back to the crew that had it before.
- Everyone who's signed in may read everything except the accounts, including the notes on reports and inspections.
- Crews, accounts, reports and inspections are never deleted. Revoking the first account's token doesn't affect ADMIN_TOKEN.
- A write that has already been received when its token is revoked may still be saved.
- Reads may wait behind many writes.
- The server may open two database connections even if SQL_POOL is 1, so that `/healthz` has one.
- No other program writes to the database.
