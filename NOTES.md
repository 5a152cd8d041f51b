# Notes

## Open questions about the spec
- **What does "the crew that already covered most of it" mean?** Here a crew covers the squares of the zones that it was given, whether or not it has finished them. The crew with the most squares of the new zone gets it, even with less than half. Finished squares only break a tie. The other reading is "finished the most squares".
- **What if that crew lacks the training for a hazard in the zone?** It still gets the zone, but not the hazard. That stays with the trained crew that had it, or else waits with no crew, where the manager and the landowner can see it.
- **Does joining an approved zone to an unapproved one destroy the approval?** No. The joined zone isn't approved, and the inspection doesn't stand for it. But each square remembers its approval, so the inspection stands again if those squares become a zone of their own.
- **Has an inspection lapsed if it still stands somewhere else?** A redraw's `lapsed_inspections` only looks at the zones that it replaces. So it can list one that still stands for another zone, as `GET /inspections` shows. The other reading is to list only those that now stand for nothing.
- **Where does a hazard go when a hand pick is undone?** To its zone's crew if that's trained, and otherwise it waits. It doesn't go back to the crew that had it before the pick, or stay with the one that was picked.
- **Who inspects?** The spec doesn't say. The manager and people with the role `inspector` do. The landowner only looks.

## Rules that must always hold
1. Every square belongs to exactly one zone.
2. Each zone is one connected patch. Squares that only meet at a corner aren't connected.
3. A redrawn zone counts as approved only if all its squares were approved.
4. A hazard is never handed to, or left with, a crew that lacks the training for it.
5. A redrawn zone goes to the crew that already covered most of it.
6. A redraw loses no report and no finished work. Each report is in the zone that has its square.
7. The landowner is never shown a square as cleared while litter or a hazard is open on it.
8. A redraw changes no square's approval, and no zone that it doesn't replace.
9. A square is only approved by an inspection that passed.
10. Open litter is with its zone's crew.

## Other rules
- A database holds one site. It's a rectangle of up to 200 by 200 squares, and can't be resized. That limit lets any request take in the whole site.
- A redrawn zone always gets a new id, even if its shape is the same. A request that names an old id is refused, so nobody approves or redraws ground that they haven't seen.
- If crews covered the same number of squares, the one that finished more of the zone gets it, and then the one that was added first. Squares that had no crew don't count, and a zone made only of those has no crew.
- A crew may have any number of zones. A new crew's name has to differ from the others by more than case, spaces at either end or how an accent was typed. Zones' names needn't be unique.
- The areas in a redraw mustn't overlap, even within one zone.
- A new report makes its square unfinished and unapproved. Clearing or dismissing the report doesn't undo that.
- Finishing a square again changes nothing, so the first crew keeps the credit.
- A failed inspection makes the squares that it names unfinished and unapproved, and leaves the others as they were. It stands for any zone that has one of them, until that square is inspected again.
- A crew that loses a training loses those hazards at once, even hand-picked ones.
- A waiting hazard only goes to another zone's crew if a manager picks that crew.
- Everyone who's signed in may read everything except the accounts, including the notes on reports and inspections.
- Crews, accounts, reports and inspections are never deleted. Revoking the first account's token doesn't affect ADMIN_TOKEN.
- A write that has already been received when its token is revoked may still be saved.
