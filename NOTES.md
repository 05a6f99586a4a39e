# Notes

## Rules that must always hold
Where a rule says "I", a player is speaking.

1. My rating is always what a fresh replay of the remaining matches, in their original order, gives.
2. My match is only thrown out if an engineer confirmed that it overlapped a fault on its server.
   Only the game records a match, and nothing else about one ever changes.
3. No annulment takes effect without the approval of someone senior enough for what it does at that
   moment, who isn't the engineer who confirmed it.
4. An annulment moves just the prizes that its approver agreed to. The approval is compared with the
   prize moves at the moment of annulment. If new matches have changed them, it has to be approved
   again, but if they've changed and changed back, it counts again.
5. An annulment never drops me to a lower tier, or out of the prizes, until a director has approved
   that, its incident has given me notice of that loss, and none of its notices of that loss is still
   open. And once I've objected over a match, no incident annuls it until a director has overruled me,
   even if it would cost me nothing, and whatever became of the incident that I objected to.
6. No other player can read my requests or objections, and nothing is ever shown as my objection
   that I didn't write.
7. An annulment throws out every match that was confirmed for it, and its recorded effect is just
   what it did to the standings.
8. Nobody asks, objects or signs in another's name. No request, confirmation, approval, objection,
   ruling or recorded effect is ever removed or rewritten, though support may regroup a request.
9. An account whose role the admin removed stays without one until the admin says otherwise.
10. A closed season never reopens, and takes no new match.
11. A season is never made final while I may still ask, or while my request or any of its incidents
    is undecided.
12. Once a season is final, its awards are just the prizes of its standings, and neither ever changes.
13. A request that a match shows is about that very match, and has the same status and incident as in
    the list of requests.
14. From the search for a fault's matches alone, support finds every request about them.
15. An admin who has been removed can do nothing as an admin.

## Other rules
These are the ones that neither SPEC.md nor README.md gives.

### Accounts
- An account has one role. A player may have several accounts. Accounts aren't deleted, since the
  record of each review names them. A login lasts 30 days, even the game's.
- No route changes a password or makes an admin. Any admin may give any account a role.
- An admin who has been removed can still log in, as an account with no role, and may be given an
  ordinary one. An admin who removes their own role stays an admin.
- A removal keeps the game from linking an account even if it had no role just then. A link or a
  removal that's refused gets 403 `not_allowed`.

### Seasons and matches
- A season has up to 100 divisions and 1,000 prize places, and allows from an hour to a year for
  objections. A rating below the lowest division has no division.
- The places in `prize_tiers` are positive and rise strictly, so a season with no prize places can't
  have it.
- Ids are 1 to 64 letters, digits, hyphens or underscores, and their case matters. A reason, summary
  or statement has up to 2,000 characters.
- Ratings are Elo with K = 32, from 1500, rounded to a whole number at each match. A match has two
  players, and its original order is the order in which the game reported it, whatever its times say.
- A tie for a place is broken by more wins, and then by the lower player id.
- A report has up to 1,000 matches, and is saved whole or not at all. A match that's reported again
  is ignored, even once it's annulled. A different match with the same id is refused (`id_taken`), and
  so is one that the season has no room for.
- A player with no remaining match leaves the standings, which counts as leaving their division.

### Requests
- A player asks once about each match. Support may move a request, even a declined or granted one,
  to another undecided incident of its season, and groups up to 1,000 at a time.
- A request is granted once its match is annulled, by any incident. It's declined if its incident is
  rejected, or confirmed without that match, but it's `in_review` while any undecided incident of its
  season has confirmed the match. So a declined one can come back into review. One that nobody
  grouped is `waiting` until it's granted.
- A request stays listed on its match, whatever becomes of it or of the season.

### Incidents and approvals
- An engineer confirms up to 10,000 matches, whether or not anyone asked about them. A match that only
  touches the fault's start or end doesn't overlap it.
- A confirmation can't be edited. To correct one, reject the incident and open another.
- Two incidents may confirm the same match, and the first to be annulled is the one that it names.
  One annulment can void another's approval, just as new matches can.
- Only the latest approval counts, and another is refused while it stands. It doesn't stand while any
  prize move differs, even between the same players, while it lacks an objection of the effect's
  `left_over`, while the effect outgrows its seniority, or while its approver is no longer senior
  enough. It does stand if it names an objection that's no longer listed.
- Once an incident has been approved, only an approver who is at least as senior may reject it.

### Notices and objections
- An approval gives a new notice, with the full time, for each loss that the approval just before it
  lacked, unless one of the incident's notices of that loss is still open. Other losses keep their
  deadlines, even if they went away and came back between two approvals.
- A deadline runs even if the player hasn't seen the notice, and nobody can extend it.
- A player objects once to each notice, and not after its ruling. The director who approved may rule.
- An answer to a left-over objection holds for its own incident alone, and the earlier objection and
  its ruling stay as they were. README.md says when a ruling gives it, and when an approval does.
  - The ruling `overruled` answers the notice's own objection, and all of that player's that are left
    over at that moment, even if the incident later gives them another notice. With neither kind, a
    ruling is refused (`no_objection`).
  - An approval answers one only while its player would lose no prize. The effect's `left_over` lists
    it, oldest notice first, until the annulment, unless a ruling under this incident has overruled it.
    An approval's list differs if it names a notice twice, or one that isn't listed, and that's checked
    after its prizes.

### The end of a season
- Once a season is closed, a report with any new match is refused whole (`season_closed`). A match is
  new if the season doesn't have its id, so a report whose only fault is a different match under a
  known id still gets `id_taken`.
- From `requests_until` on, any request of a player's in that season is `too_late`, whatever else is
  wrong with it. A final season takes none even if the clock is set back.
- A list of awards that names a winner twice differs.
- A final season takes no new incident and no second award (`season_final`), and has no obstacle.
- A season's `requests_until` and `awarded` are null until it has them. A search for the requests or
  incidents of an unknown season finds nothing.
