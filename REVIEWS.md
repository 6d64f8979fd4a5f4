# Reviews

## 2027-01-07, of daa680a
**No bug was found.** All of this was tried on the built server:

- **Answers.** A model written for this review agreed on 100 random maps: some 3,700 verdicts with
  their rooms and first years, 700 revisions, 137 suggestions that were then sent, and the holds,
  searches and pages in between. Maps, tables and caps changed along the way, with 312 restarts.
- **Odd input.** Wrong, repeated and misspelled fields, numbers with too many digits, cells off the
  grid, and stream names, reasons and searches with punctuation, control characters and non-ASCII
  text. Each was refused or handled exactly. No reason or search text reached the log.
- **Callers.** A stranger and each role on 20 routes, a demoted forester, and replaced and used
  invitations. Proposals, revisions and repeats at the same moment never shared room. The length of
  a reason didn't change how many rows a contractor's page had.
- **The data folder.** A second server on it, a link to it, and journals cut short or replaced while
  in use. Only the cut in the first item below lost anything that had been accepted.
- **Sizes.** A million cells with 10,000 capped streams in one chain, 20,000 past harvests and 2,000
  areas. With a history for each cell and 4 GB, 40 reads at once got 200 or 504, and fires were
  still recorded. A revision that ran out of time saved nothing, and held a fire up for 10 to 20 s.

### For the owner to decide
Each of these follows README.md or NOTES.md, but could hurt someone. They were seen with README.md's
map, tables and 30% cap on River, in 2027.

1. **A journal that's cut short gives room out twice** (README.md, Backups). Three cells were
   approved for 2050, the server was killed, and its journal was cut within that record. It started,
   with no warning in its log, and approved three other cells for 2050. Crews with both approvals
   would open 60% of River. After a clean stop, the same cut is refused with exit 4.
2. **A fire with a two-digit year counts for nothing.** `POST /fires` with `"year":27` and three
   cells gets 201, and is taken to have regrown 2,000 years ago. Three more cells were then approved
   for 2028, which would open 60% of River. Should there be an earliest year?
3. **A suggestion may withdraw a good plan to make room for work that can't go ahead.** A road on
   `[[0,0],[0,1]]` is approved for 2028, and a harvest on `[[1,0]]` for 2029. The council protects
   `[0,0]` and lowers the cap to 20%. `GET /replan` says to withdraw the harvest, and leaves the road
   on hold, though the harvest would fit without that road. Should README.md say to deal with
   `protected` plans first?
4. **A repeat can say `fits` of ground that's now protected** (README.md, Routes). A plan was
   approved, then withdrawn, and its cell protected. The same request with the same
   `Idempotency-Key` still got 201 and `fits`.
5. **One fire that two people report counts twice as it regrows** (NOTES.md, question 1). With two
   reports of a three-cell fire, River has 3 cells open in 2029 and not 1.5, so a harvest that fits
   is put off for a year. Nothing points out the second report.
6. **A contractor's search can come back empty though the area is there** (NOTES.md, question 14,
   which is still open). A word from its reason gives 200 and no areas, and the reply doesn't say
   that reasons weren't searched. This departs from the ticket, but keeps SPEC.md's rule on reasons.
7. **The admin can read every reason,** by inviting a forester and using the code themselves
   (NOTES.md, other rules).

## 2027-01-07, of e036559
This second review looked where the first didn't. **It found two bugs,** in each of which the
program doesn't do what README.md says. Neither is in the rules for caps, holds or searches.

### Bugs
1. **A folder that has `state.end` can be cut short, and still start without its approvals.**
   - *Input.* Set up README.md's map, tables and 30% cap on River. Stop the server with SIGTERM,
     start it again, and wait 70 s. Get `[[1,0],[1,1],[1,2]]` approved for every third year from 2030
     to 2087, which is 20 plans. Kill the server, or leave it running, and copy its folder with
     `cp -a`. Cut the copy's journal (here `state.0`) to 8,192 bytes, and restore that copy.
   - *Right answer.* Either the copy has no `state.end`, or the server exits with 4. README.md
     (Backups) says that this loss happens "if the folder has no `state.end`, which only a clean stop
     leaves", and tells the operator to check a copy by that file.
   - *What it did.* Both copies had `state.end`. Each started with 8 of the 20 plans, and approved
     `[[0,0],[0,1],[0,2]]` for 2087, so crews with both approvals would open 60% of River. The log
     only said that 74 bytes "weren't complete lines". Once a server has ever stopped cleanly, a copy
     passes that check however it was taken. One that was really taken after a clean stop, and then
     cut, was refused as it should be.
2. **A repeat with the same `Idempotency-Key` can get 409, though the first request got 201.**
   - *Input.* Send any of these twice with one key:
     - The admin's `POST /people` with `{"name":"new","role":"forester"}`, on any server.
     - A revision that moves 22 plans, once memory is about half full. This was with `STET_MEMORY=4G`
       and 130 old fires of a million cells each. One of 21 plans was repeated properly.
     - A proposal whose reply is over 1 MiB: every cell of a 100 by 100 grid, where each feeds a
       stream of its own, named `Unnamed tributary of Elk Creek N` and capped at 100%.
   - *Right answer.* The same 201. README.md (Routes) says "The repeat gets the first reply", with no
     exception.
   - *What it did.* It gave 409 `already_done`, without the code or the new ids. Nothing was saved
     twice, and the message says that the write was done. But README.md gives 409 as the refusal of a
     proposal or a revision, so a client that goes by it takes a saved revision to have been refused.
     An owner may well want an invitation's code withheld, but README.md doesn't say that it is.

### What else was tried
These showed no fault, and all but the last were on the built server:

- **Stops while busy.** 20 kills and 10 SIGTERMs during some 18,000 writes, with maps of a million
  cells among them. No accepted fire, plan or area was lost, and no retry doubled a record.
- **Storage.** A journal that couldn't grow and then could. Each file of a clean backup missing,
  emptied or halved. Data, sessions and keys that were saved by the build before searches.
- **Accounts.** New passwords, logging out, a removed person's invitation, odd names, wrong
  passwords, and one person's key used by another.
- **Shapes and counts.** Grids of 1 by 1,000,000 and 1,000,000 by 1, with 19-digit codes and the
  longest names. A fire that lists one cell 5.5 million times. 200,000 records with 50,000 areas,
  searched for 5,000 repeated letters, and a page's `next` used after its area was lifted and the
  server restarted. A fire sent during 45 stalled uploads.
- **New Year,** in a simulated test: a suggestion that's sent after its plan's year has begun, and
  an invitation and a session that have expired.

### For the owner to decide
These go on from the first review's seven, with the same map, tables and cap.

8. **An admin who leaves, or whose password is stolen, can't be removed.** A restart with a new
   `ADMIN_PASSWORD` leaves the old password working. A new `ADMIN_NAME` adds a second admin, who gets
   403 `outranked` on removing or demoting the first, as the first does on removing themselves. The
   first admin then invited a council member, used the code, and lifted River's cap. A comment in
   src/accounts.stet shows that this is meant, but neither README.md nor NOTES.md tells the owner.
9. **A map that leaves out one `flows_into` takes a creek out from under its cap** (NOTES.md,
   questions 4 and 7). With Creek's left out, the map got 204. All five of its cells, which had fitted
   in no year, were then approved with `"basins":[]`.
10. **A table that's partly in fractions lets too much be cut** (README.md, What's proved). With the
    harvest table `[100, 0.6, 0.2, 0]`, three cells were approved for 2030 and two more for 2031. By
    the table that was meant, River is then 38% open.
11. **Very large protected areas slow every proposal.** README.md (Sizes) gives 0.2 s for a search of
    100 areas of a million cells each. With those and just a few one-cell plans on record, a
    one-cell proposal took 7 s, and `GET /replan` took 23 s to suggest nothing. With one such area,
    each took under half a second.
