# Notes

## Open questions about the spec
- **What does "the order of rays around each point" tell us?** A circular order doesn't say which gap, if any, is more than 180°, and the equations depend on that. So there are two facts: `rays` for rays within half a turn, and `around` for rays that go all the way round with no gap above 180°.
- **Which way do parallels point?** Whether two angles are equal or add up to 180° depends on it. `AB || DC` is taken to say that A to B and D to C point the same way.
- **Does a triangle have to be listed to be used?** Here it doesn't: any three points that are joined to each other have an angle sum, so that a forgotten triangle can't hide a contradiction. Listing one says that it isn't flat.

## Rules that must always hold
1. Every step I'm shown follows exactly from my facts or from earlier steps, and names its reason.
2. I'm given a value for an angle only if the equations force it, and it's never rounded.
3. If the equations do force my angle, I'm not told that it's open.
4. If the rules show that my facts contradict each other, I get no answer at all.
5. The facts that I'm told contradict each other really do, and none of them is a bystander.
6. Two sides are called equal because of equal angles only in a triangle that can't be flat.
