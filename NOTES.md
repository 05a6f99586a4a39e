# Notes

## Open questions for the owner
None.

## Rules that must always hold
1. My rating is always what a fresh replay of the remaining matches, in their original order, gives.
2. My match is only thrown out if an engineer confirmed that it overlapped a fault on its server.
   Only the game records a match, and nothing else about one ever changes.
3. No annulment takes effect without the approval of someone senior enough for what it does at that
   moment, who isn't the engineer who confirmed it.
4. An annulment moves just the prizes that its approver agreed to. The approval is compared with the
   prize moves at the moment of annulment. If new matches have changed them, it has to be approved
   again, but if they've changed and changed back, it counts again.
5. An annulment never drops me to a lower tier, or out of the prizes, until a director has approved
   that, I've been given notice of that loss, my time to object has run out, and a director has
   overruled every objection of mine about its matches, whatever became of the incident that I
   objected to.
6. No other player can read my requests or objections, and nothing is ever shown as my objection
   that I didn't write.
7. An annulment throws out every match that was confirmed for it, and its recorded effect is just
   what it did to the standings.
8. Nobody asks, objects or signs in another's name. No request, confirmation, approval, objection,
   ruling or recorded effect is ever removed or rewritten, though support may regroup a request.
9. An account whose role the admin removed stays without one until the admin says otherwise.
10. A closed season never reopens, and takes no new match.
11. A season is never made final while I may still ask, or while my request or any of its incidents
    is undecided.
12. Once a season is final, its awards are just the prizes of its standings, and neither ever changes.
13. A request that a match shows is about that very match, and has the same status and incident as in
    the list of requests.
14. From the search for a fault's matches alone, support finds every request about them.
15. Once I've objected over a match, no incident annuls it until a director has overruled me.
16. An admin who has been removed can do nothing as an admin.
17. An incident never costs me a prize while its notice of that loss is still open.

## Other rules
- Ratings are Elo with K = 32, from 1500, rounded to a whole number at each match. A match has two
  players, and its original order is the order in which the game reported it, whatever its times say.
- A tie for a place is broken by more wins, and then by the lower player id.
- A season holds up to 500,000 matches and 50,000 players. Past these, reports are refused.
- The game is trusted to link accounts to players, and the admin to give roles. No route changes a
  password or makes an admin.
- Removing an earlier admin's role also ends their admin's rights. They can still log in, as an account
  with no role, and may be given an ordinary one. Removing a later admin's is refused (403
  `not_allowed`), and so is one between two admins whom earlier releases added. An admin who removes
  their own role stays an admin, and any admin may give any account a role.
- An account has one role. A player may have several accounts. Accounts aren't deleted, since the
  record of each review names them. A login lasts 30 days, even the game's.
- The game can't link an admin's account, or one whose role the admin removed (403 `not_allowed`).
  A removal counts even if the account had no role just then. Those that earlier releases made left no
  record, so the admin has to repeat one for it to count.
- A season's terms never change. It has up to 100 divisions and 1,000 prize places, and allows from
  an hour to a year for objections. A rating below the lowest division has no division.
- A prize is the number of a tier, and 1 is the best. `prize_tiers` has the last place of each tier,
  which are positive, rise strictly and end at `prize_places`. So a season with no prize places can't
  have it. Without it, each place is its own tier. Moving within a tier is no prize move.
- Ids are 1 to 64 letters, digits, hyphens or underscores, and their case matters. A reason, summary
  or statement has up to 2,000 characters.
- A report has up to 1,000 matches, and is saved whole or not at all. A match that's reported again
  is ignored, even once it's annulled. A different match with the same id is refused.
- A player with no remaining match leaves the standings, which counts as leaving their division.
- A player asks once about each match. Support may move a request, even a declined or granted one,
  to another undecided incident of its season, and groups up to 1,000 at a time.
- A request is granted once its match is annulled, by any incident. It's declined if its incident is
  rejected, or confirmed without that match, but it's `in_review` while any undecided incident of its
  season has confirmed the match. So a declined one can come back into review. One that nobody
  grouped is `waiting` until it's granted.
- A match shows the requests about it that the caller could read in the list of requests (rule 6). So
  staff see both players', a player sees just their own, and the game always gets `[]`.
- The request of a match's `player` comes before its `opponent`'s. Each stays listed, whatever becomes
  of it or of the season.
- An engineer confirms up to 10,000 matches, whether or not anyone asked about them. A match that only
  touches the fault's start or end doesn't overlap it.
- A confirmation can't be edited. To correct one, reject the incident and open another.
- Two incidents may confirm the same match, and the first to be annulled is the one that it names.
  One annulment can void another's approval, just as new matches can.
- Only the latest approval counts, and another is refused while it stands. It doesn't stand while any
  prize move differs, even between the same players, while it lacks an objection of the effect's
  `left_over`, while the effect outgrows its seniority, or while its approver is no longer senior
  enough. It does stand if it names an objection that's no longer listed.
- Once an incident has been approved, only an approver who is at least as senior may reject it.
- Notices are issued on approval. It gives a new one, with the full time, for each loss that the
  approval just before it lacked, unless one of the incident's notices of that loss is still open. Other
  losses keep their deadlines, even if they went away and came back between two approvals.
- The service sends nothing: the game passes notices on. A deadline goes by the clock, even during an
  outage or if the player hasn't seen the notice, and nobody can extend it.
- A player objects once to each notice, before its deadline. An objection blocks the annulment until
  a director rules on it, even if that player no longer stands to lose. The director who approved may
  rule. A notice takes one ruling, and no objection after it. `upheld` rejects the incident.
- Until it's overruled, an objection also blocks any other incident that shares a confirmed match,
  however late that one is opened and even if it costs that player nothing. While its own incident is
  undecided, it's answered there (`objection_elsewhere`). Once that's rejected, it's *left over*.
- If the blocked incident would cost that player a prize, a director answers what's left over by ruling
  on a notice that it gave them (`objection_elsewhere`). If they haven't objected to that, the ruling
  waits for its deadline (`objection_period`), and is refused if nothing is left over (`no_objection`).
- Otherwise it's in the effect's `left_over`, oldest notice first, unless a ruling under this incident
  has overruled it. A director's approval answers it, for this incident alone and only while that
  player would lose no prize. It stays listed until the annulment, and the player gets no notice.
- An approval's `left_over` differs if it names a notice twice, or one that isn't listed. That's checked
  after its prizes.
- `overruled` answers the notice's own objection, and all of that player's that are left over at that
  moment. For those it holds in this incident alone, even if the incident gives them another notice.
  The earlier objections and rulings stay as they were.
- The game sees notices, but not objections, rulings, what's left over or requests.
- An annulment or a rejection is final.
- The game or a director closes a season, once. A report with any new match is then refused whole
  (`season_closed`), even if that match was played before the closing. A match is new if the season
  doesn't have its id, so a report whose only fault is a different match under a known id still gets
  `id_taken`.
- Players may ask until `requests_until`, which is `objection_hours` after the closing. From that
  moment, any request of a player's in that season is `too_late`, whatever else is wrong with it. It
  goes by the clock, as a notice's deadline does, but a final season takes none even if that's set back.
- A director makes the awards final by repeating them, in any order, once the season is closed, the
  time to ask is over, its incidents are annulled or rejected, and none of its requests is `waiting`.
  Only staff are shown which of those is in the way. A list that names a winner twice differs.
- A final season takes no new incident and no second award (`season_final`), and has no obstacle.
- A season's `requests_until` and `awarded` are null until it has them. A search for the requests or
  incidents of an unknown season finds nothing.
