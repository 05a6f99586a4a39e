# Annulling Ranked Matches

An HTTP service that reviews requests to void ranked matches after a server fault. Players ask,
support groups their requests by incident, and an engineer confirms which matches overlapped the
fault. The service replays the season without those matches, and shows every rating, division and
prize that would change. Once it's approved, and any objections are settled, staff annul them. When a
season's play has ended and its reviews are decided, a director makes its awards final.

| If the annulment would change | It needs at least |
|-|-|
| Only ratings, of up to 100 players | a lead |
| More ratings, or anyone's division | a manager |
| Anyone's prize | a director, and those who'd lose one get time to object |

A *prize* is the number of a tier, and 1 is the best. With `"prize_tiers":[1,3,10]`, first place has
prize 1, second and third have prize 2, and the rest of the top ten have prize 3. Dropping to a lower
tier is losing a prize, and moving within one is no prize move. Without `prize_tiers`, each of a
season's `prize_places` is its own tier.

## Running it

    stet build
    ADMIN_NAME=root ADMIN_PASSWORD='a long password' tmp/main

It listens on `HOST` and `PORT` (127.0.0.1:8080), and keeps its data in the folder `DATA` (data/).
Back that up before an upgrade, since an earlier release may not open it afterward.

Here is a season with one review, through to its awards, with curl and jq:

```sh
call() { curl -s -X "$2" "127.0.0.1:8080$3" -H "Authorization: Bearer $1" ${4:+--json} ${4:+"$4"}; echo; }
enter() { curl -s "127.0.0.1:8080/$1" --json '{"name":"'$2'","password":"a long password"}'; }
member() {  # signs someone up, gives them a role and prints their token
  joined=$(enter join $1)
  call $admin PUT /members/$(echo "$joined" | jq -r .id)/role '{"role":'"$2"'}' >/dev/null
  echo "$joined" | jq -r .token
}

admin=$(enter login root | jq -r .token)
game=$(member game '"game"') sam=$(member sam '"support"') eve=$(member eve '"engineer"')
dee=$(member dee '{"approver":"director"}') bob=$(member bob '{"player":"bob"}')

call $admin PUT /seasons/winter '{"prize_places":3,"prize_tiers":[1,3],"objection_hours":48,
  "divisions":[{"name":"silver","from":0},{"name":"gold","from":1520}]}'
call $game POST /seasons/winter/matches '{"matches":[
  {"id":"m1","server":"eu","began":"2027-01-05T10:00:00Z","ended":"2027-01-05T10:20:00Z",
   "player":"ann","opponent":"bob","outcome":"win"},
  {"id":"m2","server":"eu","began":"2027-01-05T11:00:00Z","ended":"2027-01-05T11:20:00Z",
   "player":"ann","opponent":"cy","outcome":"win"},
  {"id":"m3","server":"eu","began":"2027-01-05T12:00:00Z","ended":"2027-01-05T12:20:00Z",
   "player":"bob","opponent":"cy","outcome":"draw"}]}'

call $bob POST /requests '{"season":"winter","match_id":"m1","reason":"It froze"}'

# Support finds the matches that overlap the fault, and groups the requests that wait on them.
fault='server=eu&began=2027-01-05T10:10:00Z&ended=2027-01-05T10:15:00Z'
asked=$(call $sam GET "/seasons/winter/matches?$fault" |
  jq -c '{requests: [.items[].requests[] | select(.status == "waiting") | .id]}')
incident=/incidents/$(call $sam POST /incidents '{"season":"winter","summary":"Lag"}' | jq -r .id)
call $sam POST $incident/requests "$asked"
call $eve POST $incident/confirmation '{"matches":["m1"],
  "fault":{"server":"eu","began":"2027-01-05T10:10:00Z","ended":"2027-01-05T10:15:00Z"}}'
call $dee GET $incident/effect  # Ann drops to silver, and Bob passes Cy, in the same tier.
call $dee POST $incident/approvals '{"prizes":[]}'
call $sam POST $incident/annulment
call $bob GET /seasons/winter/standings

call $game POST /seasons/winter/closing  # Play ends. Players may ask until `requests_until`.
call $sam GET /seasons/winter/awards     # The obstacle is `request_period`.

# 48 hours later, staff look for what's still in the way, and a director repeats the awards.
call $sam GET '/requests?season=winter&status=waiting'
call $sam GET '/incidents?season=winter&status=undecided'
awards=$(call $dee GET /seasons/winter/awards | jq -c '{awards}')
call $dee POST /seasons/winter/awards "$awards"  # The season is `final`.
```

### What staff should know
- **A wide annulment may have to wait for the closing.** While play goes on, an approval lapses
  whenever a new match changes any prize move. Once the season is closed, only another annulment can
  change those.
- **A closing is for good, and so are the awards.** Have the game send its last reports first, since a
  match that comes later is refused, whenever it was played. Pay prizes once the season is `final`.
- **The search for a fault's matches has every request about them.** Follow `next` to its last page.
  It also lists those that are under another incident, and grouping one moves it, so look at its
  `status` and `incident` first.
- **Every request has to be answered before the awards.** To decline one that's `waiting`, group it
  under an incident, and reject that.
- **If players couldn't object, reject the incident and open it again.** The service sends nothing, so
  the game has to read `GET /notices` and pass them on. Deadlines go by the clock, even while the
  service is down or its disk is full, and a new incident gives everyone the full time.
- **An objection outlasts its incident.** If that's rejected and the objection wasn't overruled, it's
  *left over*. It blocks any incident that shares a match and would cost that player a prize
  (`objection_elsewhere`), until a director overrules on the notice that this one gave them. Read the
  notice's `left_over` first. A notice takes one ruling, so settle the player's objections to other
  incidents before you give it. If that's too late, reject the blocked incident and open it again.
- **The game is trusted to link accounts.** It could sign up an account and link it to any player. That
  account could read their requests and objections, ask in their name, and use up their one objection
  to a notice. It can't link an admin's account, or one whose role the admin removed.
- **The admin is trusted to give roles.** They could give any role to accounts of their own, so one
  person could confirm, approve, overrule and annul, report matches, or act as any player.
- **Give roles by id.** Anyone may sign up under a name that looks like another's, so get the id from
  the person, and don't pick a name from `GET /members`.

## Routes
An account can do nothing until it has a role. *Staff* are support, engineers and approvers.

| Route | Who | What it does |
|-|-|-|
| `POST /join`, `/login`, `/logout` | anyone | Accounts, with `name` and `password` |
| `GET /members` | admin | Lists accounts and their roles |
| `PUT`, `DELETE /members/:id/role` | admin | Sets or removes a role. The game may also make an account a player, if it has no role, has had none removed and isn't an admin's |
| `PUT /seasons/:id` | admin | Creates a season, with its terms. `prize_tiers` has the last place of each tier, and ends at `prize_places` |
| `GET /seasons`, `/seasons/:id/standings`, `…/standings/:player` | any role | Shows the ladder. A season has a `status` (`open`, `closed` or `final`), `requests_until` and `awarded`, and a line of the standings has a `prize` |
| `POST /seasons/:id/matches` | game | Rates matches, in order. `outcome` is `win`, `draw` or `loss`, for `player`. A closed season only takes repeats |
| `POST /seasons/:id/closing` | game, director | Ends play. Players may ask for another `objection_hours` |
| `GET /seasons/:id/awards` | any role | Shows the `status`, and the `awards` as the standings are now, best place first. Staff also get the first `obstacle` that applies: `season_open`, `request_period`, `incidents_undecided`, `requests_waiting` or null |
| `POST /seasons/:id/awards` | director | Makes the awards final, or answers 409 with the obstacle. `awards` must repeat them, in any order |
| `GET /seasons/:id/matches/:match_id` | any role | Shows a match. Its `requests` have an `id`, `player`, `status` and `incident`, and its `player`'s comes first. Staff see both players', a player just their own, and the game `[]` |
| `GET /seasons/:id/matches?server=&began=&ended=` | staff | Finds the matches that overlap a fault, each with its `requests` |
| `POST /requests` | player | Asks to void one of their matches |
| `GET /requests?season=&status=&incident=` | staff, or a player for their own | Each is `waiting`, `in_review`, `granted` or `declined` |
| `POST /incidents`, `/incidents/:id/requests` | support | Opens an incident, and groups requests under it |
| `GET /incidents?season=&status=` | staff | Each is `open`, `confirmed`, `annulled` or `rejected`. `status=undecided` finds the first two |
| `GET /incidents/:id` | staff | Shows who took each step, and when |
| `POST /incidents/:id/confirmation` | engineer | Names the fault and its matches |
| `GET /incidents/:id/effect` | staff | Shows the `changes`, whose approval it `needs`, and any `obstacle` to annulling now. Afterward, shows what the annulment did |
| `POST /incidents/:id/approvals` | approver | Approves. `prizes` must repeat the effect's `changes.prizes` |
| `GET /notices?incident=` | staff, game, or a player for their own | Lists who would lose a prize, and their deadlines. All but the game also see any `objection` and `ruling`, and `left_over`, whose items have a `notice` id, a `statement` and any `ruling` |
| `POST /notices/:id/objection` | its player | Objects, with a `statement` |
| `POST /notices/:id/ruling` | director | Gives a `verdict`, `upheld` or `overruled`, and a `reason`. With no objection, it needs one that's left over, and waits for the deadline |
| `POST /incidents/:id/annulment` | support, approver | Annuls the matches, or answers 409 with the obstacle |
| `POST /incidents/:id/rejection` | staff | Closes the incident, with a `reason` |
| `GET /healthz` | anyone | Says whether it's ready |

A list is `{"items": […], "next": …}`, and takes `?limit=` (up to 1,000) and `?from=`, which is the
last page's `next`. An error is `{"error": code, "message": …}`.

A season holds up to 500,000 matches and 50,000 players. At that size an effect takes about a second,
and an annulment two to three, during which other writes wait. They also wait for an approval, and for
an annulment that's refused, so watch the effect's `obstacle` instead of retrying. And they wait
for an award, which takes about 1.5 s if 400,000 requests were granted without being grouped.

## What's proved, and what isn't
The proofs assume that the server library and its store work as documented, and go by the machine's
clock. They don't rule out a request that panics or hits a limit, and rows that are already saved
aren't checked again.

**Proved for every route,** including any that's added later:
- Every stored rating equals a fresh replay of the season's remaining matches in their original
  order. Only the game reports a match, and it's never removed or rewritten. Only the admin creates a
  season, and its terms never change.
- An annulment throws out all of the matches that an engineer confirmed for it, and no others. Each
  of them overlapped the fault that the engineer named.
- The effect that it records lists just the ratings, divisions and prizes that differ between
  the stored standings before and after it. That record never changes.
- Its latest approval is for exactly those prize moves, from someone who was and still is senior
  enough for that effect, and who didn't confirm the incident.
- Everyone whom it drops to a lower tier, or out of the prizes, has a notice of that loss whose
  deadline has passed, and every objection to the incident has been overruled. A notice allows the
  season's full time, and is never shortened or removed.
- If one of those players objected to another incident that shares a match with it, a director has
  overruled that objection too: either there, or on one of this incident's notices to them, at a time
  when the objection was already left over.
- Only its own player objects to a notice, before the deadline and before any ruling, and only a
  director rules. Neither is altered afterward, and `upheld` rejects the incident. A notice with no
  objection is only ruled on after its deadline, and if one is left over.
- Only the admin changes or removes a role. The only role that anyone else gives is a player's, by the
  game, to an account that has none, isn't an admin's and has no removal on record. Every removal is
  recorded for good.
- Only a player files their own request, about a match that they played. It's never removed or
  changed, except that support groups it, under an undecided incident of the same season.
- An incident and its approvals are never removed or rewritten. Each step that it records is signed
  by the caller, who has the role for it, and a closed incident's record never changes. Its count of
  requests can, since support may still regroup them.
- Only the game or a director closes a season, and that's never undone. Its deadline for requests is
  the full `objection_hours` later, and never moves. A closed season gains no match, and no request
  from its deadline on.
- Only a director makes a season final, and that's never undone. By then its deadline has passed,
  each of its incidents is annulled or rejected, and each of its requests has been grouped or has had
  its match annulled. It gains no incident or request afterward, and its standings never change.

These are also checked before each change is saved, apart from the fresh replay and the effect's
contents, which would be too slow.

**Proved of the functions that routes call.** That each route passes them its own caller and inputs,
and sends their answer, is only tested.
- The effect that's worked out beforehand is the change from today's standings to a fresh replay
  without the confirmed matches.
- An approval records the prize moves that its approver sent, and leaves each loser with a notice.
- While the incident is undecided and the notice has no ruling, a first objection that's in time is
  accepted. So is a director's ruling on it, or after the deadline on what's left over. So is an
  annulment that has no obstacle, and there are no obstacles but those above.
- What a notice shows as an objection is the statement that was saved as one. Each item of its
  `left_over` is an objection of that player's that's left over for it, with that one's own ruling.
- Places go by rating, then wins, then id. The index that the standings are read from has every
  player in that order, and a line of the standings has the same rating and division as an effect
  uses. It has the same prize if the store counts along that index correctly, which is only tested.
- The awards that are shown have everyone whose place has a prize, and nobody else, in order and each
  with their tier. That the index gives no player twice is checked on every call. Those that are made
  final are the ones that the director sent.
- The game or a director can always close an open season. The awards have no obstacles but those
  above, and neither a player nor the game is shown one.
- A player's reason or statement is only handed out for that player's role or a staff role, and no
  route has another way to read one. A player's lists have only their own requests and notices. The
  lists show the game no request, objection or ruling, and refuse an account that has no role.
- Each request that a match shows is about that very match, and has the same player, status and
  incident as in the list of requests. Staff are shown every request that either of its players filed
  about it, a player is shown their own and no other, and the game is shown none.
- Trying to object to another's notice is refused in the same way whether or not they've objected.

**Only tested:**
- That the rating table and the points for each outcome match Elo's formula. The replay in the proofs
  uses the same ones.
- The number that the standings show as a player's place, and that paging leaves nothing out.
- That a sound report, request, confirmation, approval, link or award is accepted, the status that a
  request or a season shows, and that a notice shows its ruling and all that's left over.
- Which of several obstacles or refusals is given, and what a search by season or status finds.
- That the search for a fault finds every match that overlaps it, and the order of a match's requests.
- That notices which an earlier release saved keep their objections and rulings.
- Who may read the ladder, incidents and accounts.
- That no other reply lets another player or the game tell who has asked or objected, and that an
  account which loses a player's role can't get their records by repeating a write.
- Races, crashes, the largest sizes, and an incident that's approved many times.
  slow/largest_season.sh fills a whole season.
