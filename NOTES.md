# Notes

## Open questions about the spec
- **Can a handoff be refused?** We assume not. A trip asks whether goods may set off, and can be refused. A handoff or a delivery reports what has happened, and refusing it would leave warm goods on record in a cold room. So a courier who drives off without asking for a trip isn't stopped, though every minute is counted.
- **May portions of different consignments be mixed?** We assume not, since they have different owners and allowances. They can share a van or a bag, and each keeps its own exposure.
- **Can a mistaken report be withdrawn?** We assume not, since that would restore used minutes. A cooler failure with too early a time counts against everything that was in that place since then, even goods that have been delivered.
- **Does a bag stay cold for longer inside a refrigerated van?** We assume not. Goods are in one place at a time, so record whichever of the two keeps them cold.

## Rules that must always hold
1. Every second that my goods spend warm is counted: in a place with no cooling, after a cooler has failed, and after a bag's cold packs have worn out.
2. Time when nobody recorded where my goods were counts as warm.
3. Used minutes never come back, whether the goods return to the cold or someone files a report later.
4. Splitting and mixing never lose or invent a unit.
5. Repacking never hides exposure. A part keeps that of the whole, and a mix takes the worst of what went into it.
6. A trip that would exceed the remaining allowance is refused, and any other may go.
7. No other shipper sees my consignments.
