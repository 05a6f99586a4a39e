# Reviews

## 2027-01-08, at 33f0e0c
**No bug found.** There are some gaps for the owner to decide, below.

### What I tried, on the built server
- 502 random seasons over HTTP, against a model of my own, with the server's clock under my control.
  They went from reports through objections and annulments to awards, with ties, tiers, overlapping
  incidents, deadlines to the millisecond, small pages and 59 kills. Every answer agreed, including
  the `requests` that a match shows to staff, to a player and to the game.
- 500,000 matches with 400,000 requests. The search found every request, also after an annulment and
  a restart, and no read took over 2 s with twelve callers at once.
- Odd times (offsets, fractions, a leap second, years 0 and 9999), odd text and ids, unsound terms,
  unknown and doubled fields, and a made-up cursor.
- Reads by a stranger and by roles that shouldn't have them, and a repeated write after a change of role.
- Two annulments, a new match and two requests at once, 40 times. A kill during reports, a second
  server on the same data, and a journal cut short. Nothing acknowledged was lost, and the last two
  refuse to start.
- README.md's example, up to its 48-hour wait.

### For the owner to decide, worst first
1. **A prize can be lost on an old notice, with no new time to object.** In a season with one prize
   place, Ann beats Bob (m1) and Cy, and Abe beats Eli. A director approves annulling m1, and Ann gets
   a notice. She beats Dan, so she'd keep the prize, and a manager approves with no prize moves. Her
   deadline passes. A week later Abe beats Fay, and the director approves again. Ann gets no new
   notice, and the annulment takes her prize at once. NOTES.md allows that ("An unchanged loss keeps
   its deadline"). Should a loss that went away and came back get a new notice?
2. **Paging through the standings during play can miss a player, or list one twice.** After those
   first three matches, read the standings with `limit=2` (ann, abe). Cy then beats Ann twice. The
   next page is ann, bob, eli, so Ann is both first and third, and Cy, who now leads, is on neither
   page. Nothing warns of it. The awards aren't paged, so they aren't affected. Is a warning in
   README.md enough?
3. **An incident can only be approved so many times.** With 1,000 prize places, no tiers and ids of 64
   characters, I approved one again after every 50 matches. Each reply repeats all of its approvals,
   and by the 400th that was 52 MB and took 1.2 s. The 413th answered 413 `over_memory`. Rejecting it
   still worked, so staff can open another, which starts everyone's time to object again.
4. **A request can show `declined` while its match is about to be annulled.** Bob's request about m1
   was under an incident that had confirmed m1. Support moved it to one that had confirmed only
   another match, and Bob then read `declined`, though the first incident was still undecided.

These can hurt a player too. They went as README.md and NOTES.md say, and earlier tickets accepted
them, though none speaks of an outage during the time to ask.
- An outage can use up the whole time to object, and the time to ask after a closing. Ann got
  `too_late` for both, and the annulment went through. Reopening the incident mends the first, but
  nothing gives back the time to ask.
- The game can link a new account to Ann, and object in her name. Even once the admin has removed that
  role, the words stand as hers, and her own objection gets `already_objected`.
- A match that was played before the closing, but reported after it, never counts.

## 2027-01-08, at 7046cb2
**No bug found.** This looked where the review above didn't, and has four more gaps for the owner.

### What I tried, on the built server
- Upgrades. Four earlier builds (a7cbf24, 3e0af8b, 5155ff2 and 43d2127) each saved six reviews at
  different stages. Today's build showed every record as it was, honored the old objections and rulings,
  and took each season to its awards. Going back is refused at startup, except to 43d2127, which works.
- A season of 499,950 matches with 1,000 prize places, through 38 approvals and a real hour's wait to
  its annulment (2.4 s) and awards. After a kill, every rating, place and award matched my own replay.
- An incident that could take no more approvals (after about 440 with the longest ids, and 890 with
  short ones). It still took an objection, a ruling, a grouping and its rejection.
- 6,797 objections left over from 12 incidents of 10,000 matches, where a page of notices took 0.2 s.
  And 1.5 million requests in three seasons, where a search of them all took 1.1 s. Forty such searches
  at once were all answered. Of a hundred, 36 got 429 and one got 504.
- A file that can't grow, full memory, SIGTERM during an annulment, and the data folder reached by a
  link, copied during reports and replaced while in use. Writes were refused with 507 or 503, and
  no restart or copy lacked a match that had been acknowledged.
- Seasons with similar ids and each other's cursors, empty and doubled filters, odd roles, other
  spellings of a removed account's id, logging out, and one idempotency key from two players.
- In tests that I didn't commit, a wrong clock at a closing, and the end of the game's 30-day login.

### For the owner to decide, worst first
1. **A match can be annulled over an upheld objection, with no notice and no director.** In a season
   with one prize place, Ann beats Bob (m1) and Cy, and Abe beats Eli. She objects to annulling m1, and
   is upheld. She beats Dan, so for now she'd keep the prize without m1. Support opens another incident
   over m1, a manager approves, and it's annulled at once. Abe then beats Fay and has the prize, at 1531
   each. With m1, Ann would have it at 1546. NOTES.md allows that, since an objection only blocks an
   incident that would cost a prize at that moment. Should an upheld one always take a director?
2. **A leaked admin's password can't be shut out.** After a restart with a new `ADMIN_PASSWORD`, the old
   one still logs in, and the new one gets 401. A new `ADMIN_NAME` adds a second admin, whose
   `DELETE /members/:id/role` on the first answers 204. But the first is still an admin, and then made
   itself a director. NOTES.md says that no route changes a password or removes an admin. Should one?
3. **A wrong clock at the closing can't be put right.** If it's 72 hours behind, in a season that allows
   48, players get `too_late` as soon as it's corrected. If it's a year ahead, the awards are held up
   by `request_period`, with a deadline a year away. Unlike an incident, a closing can't be done again.
4. **A lead can get round the limit of 100 ratings by splitting a fault.** Annulling 100 matches among
   200 players needed a manager. As two incidents of 50, a lead approved and annulled both. That can't
   move a division or a prize. Should the limit count all of a fault's incidents?

As NOTES.md warns, the game could link an account again whose role an early build (a7cbf24 or 3e0af8b)
had removed, and that account could read requests. README.md's advice on upgrading doesn't mention it.
