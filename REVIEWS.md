# Reviews

## 2027-01-08, at 33f0e0c
**No bug found.** There are some gaps for the owner to decide, below.

### What I tried, on the built server
- 502 random seasons over HTTP, against a model of my own, with the server's clock under my control.
  They went from reports through objections and annulments to awards, with ties, tiers, overlapping
  incidents, deadlines to the millisecond, small pages and 59 kills. Every answer agreed, including
  the `requests` that a match shows to staff, to a player and to the game.
- 500,000 matches with 400,000 requests. The search found every request, also after an annulment and
  a restart, and no read took over 2 s with twelve callers at once.
- Odd times (offsets, fractions, a leap second, years 0 and 9999), odd text and ids, unsound terms,
  unknown and doubled fields, and a made-up cursor.
- Reads by a stranger and by roles that shouldn't have them, and a repeated write after a change of role.
- Two annulments, a new match and two requests at once, 40 times. A kill during reports, a second
  server on the same data, and a journal cut short. Nothing acknowledged was lost, and the last two
  refuse to start.
- README.md's example, up to its 48-hour wait.

### For the owner to decide, worst first
1. **A prize can be lost on an old notice, with no new time to object.** In a season with one prize
   place, Ann beats Bob (m1) and Cy, and Abe beats Eli. A director approves annulling m1, and Ann gets
   a notice. She beats Dan, so she'd keep the prize, and a manager approves with no prize moves. Her
   deadline passes. A week later Abe beats Fay, and the director approves again. Ann gets no new
   notice, and the annulment takes her prize at once. NOTES.md allows that ("An unchanged loss keeps
   its deadline"). Should a loss that went away and came back get a new notice?
2. **Paging through the standings during play can miss a player, or list one twice.** After those
   first three matches, read the standings with `limit=2` (ann, abe). Cy then beats Ann twice. The
   next page is ann, bob, eli, so Ann is both first and third, and Cy, who now leads, is on neither
   page. Nothing warns of it. The awards aren't paged, so they aren't affected. Is a warning in
   README.md enough?
3. **An incident can only be approved so many times.** With 1,000 prize places, no tiers and ids of 64
   characters, I approved one again after every 50 matches. Each reply repeats all of its approvals,
   and by the 400th that was 52 MB and took 1.2 s. The 413th answered 413 `over_memory`. Rejecting it
   still worked, so staff can open another, which starts everyone's time to object again.
4. **A request can show `declined` while its match is about to be annulled.** Bob's request about m1
   was under an incident that had confirmed m1. Support moved it to one that had confirmed only
   another match, and Bob then read `declined`, though the first incident was still undecided.

These can hurt a player too. They went as README.md and NOTES.md say, and earlier tickets accepted
them, though none speaks of an outage during the time to ask.
- An outage can use up the whole time to object, and the time to ask after a closing. Ann got
  `too_late` for both, and the annulment went through. Reopening the incident mends the first, but
  nothing gives back the time to ask.
- The game can link a new account to Ann, and object in her name. Even once the admin has removed that
  role, the words stand as hers, and her own objection gets `already_objected`.
- A match that was played before the closing, but reported after it, never counts.
