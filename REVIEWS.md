# Reviews

## 2027-01-07, of daa680a
**No bug was found.** All of this was tried on the built server:

- **Answers.** A model written for this review agreed on 100 random maps: some 3,700 verdicts with
  their rooms and first years, 700 revisions, 137 suggestions that were then sent, and the holds,
  searches and pages in between. Maps, tables and caps changed along the way, with 312 restarts.
- **Odd input.** Wrong, repeated and misspelled fields, numbers with too many digits, cells off the
  grid, and stream names, reasons and searches with punctuation, control characters and non-ASCII
  text. Each was refused or handled exactly. No reason or search text reached the log.
- **Callers.** A stranger and each role on 20 routes, a demoted forester, and replaced and used
  invitations. Proposals, revisions and repeats at the same moment never shared room. The length of
  a reason didn't change how many rows a contractor's page had.
- **The data folder.** A second server on it, a link to it, and journals cut short or replaced while
  in use. Only the cut in the first item below lost anything that had been accepted.
- **Sizes.** A million cells with 10,000 capped streams in one chain, 20,000 past harvests and 2,000
  areas. With a history for each cell and 4 GB, 40 reads at once got 200 or 504, and fires were
  still recorded. A revision that ran out of time saved nothing, and held a fire up for 10 to 20 s.

### For the owner to decide
Each of these follows README.md or NOTES.md, but could hurt someone. They were seen with README.md's
map, tables and 30% cap on River, in 2027.

1. **A journal that's cut short gives room out twice** (README.md, Backups). Three cells were
   approved for 2050, the server was killed, and its journal was cut within that record. It started,
   with no warning in its log, and approved three other cells for 2050. Crews with both approvals
   would open 60% of River. After a clean stop, the same cut is refused with exit 4.
2. **A fire with a two-digit year counts for nothing.** `POST /fires` with `"year":27` and three
   cells gets 201, and is taken to have regrown 2,000 years ago. Three more cells were then approved
   for 2028, which would open 60% of River. Should there be an earliest year?
3. **A suggestion may withdraw a good plan to make room for work that can't go ahead.** A road on
   `[[0,0],[0,1]]` is approved for 2028, and a harvest on `[[1,0]]` for 2029. The council protects
   `[0,0]` and lowers the cap to 20%. `GET /replan` says to withdraw the harvest, and leaves the road
   on hold, though the harvest would fit without that road. Should README.md say to deal with
   `protected` plans first?
4. **A repeat can say `fits` of ground that's now protected** (README.md, Routes). A plan was
   approved, then withdrawn, and its cell protected. The same request with the same
   `Idempotency-Key` still got 201 and `fits`.
5. **One fire that two people report counts twice as it regrows** (NOTES.md, question 1). With two
   reports of a three-cell fire, River has 3 cells open in 2029 and not 1.5, so a harvest that fits
   is put off for a year. Nothing points out the second report.
6. **A contractor's search can come back empty though the area is there** (NOTES.md, question 14,
   which is still open). A word from its reason gives 200 and no areas, and the reply doesn't say
   that reasons weren't searched. This departs from the ticket, but keeps SPEC.md's rule on reasons.
7. **The admin can read every reason,** by inviting a forester and using the code themselves
   (NOTES.md, other rules).
