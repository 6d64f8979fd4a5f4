# Notes

## Open questions
SPEC.md is a brief, so these were decided here. Where it could be read two ways, the reading that
protects the stream was chosen.

1. **Do overlapping disturbances add up?** They do, up to a fully cleared cell. Taking only the
   largest would count less.
2. **Must a road fit the caps too?** It must, since SPEC.md excuses only fires.
3. **Which years are projected?** The harvest's own year and every later one, without end. A basin
   that is over its cap in one of them refuses the harvest, even if the harvest adds nothing that
   year, as with salvage on burned ground.
4. **Is a stream with no cap unlimited?** It is, so the council should set its caps before
   foresters start.
5. **What happens to approved work after a fire, a lower cap or a new protected area?** It keeps its
   room and is shown as on hold. People decide what to withdraw.

## Rules that must always hold
1. No harvest or road is approved unless every capped basin downstream of it stays within its cap,
   in that year and every later one.
2. A cell never counts as more than fully cleared, however many disturbances overlap on it.
3. The answer can be relied on: the room it gives is really there, and the year it gives is the
   first that fits.
4. No harvest or road is approved in a protected area.
5. A fire is recorded even when it breaks a cap.
6. A contractor is never shown why an area is protected.
7. Only the council changes caps and protected areas, and only ecologists change the grid and the
   regrowth tables.
