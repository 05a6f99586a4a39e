# Annulling Ranked Matches

An HTTP service that reviews requests to void ranked matches after a server fault. Players ask,
support groups their requests by incident, and an engineer confirms which matches overlapped the
fault. The service replays the season without those matches, and shows every rating, division and
prize that would change. Once it's approved, and any objections are settled, staff annul them. When a
season's play has ended and its reviews are decided, a director makes its awards final.

| If the annulment would change | It needs at least |
|-|-|
| Only ratings, of up to 100 players | a lead |
| More ratings, or anyone's division | a manager |
| Anyone's prize | a director, and those who'd lose one get time to object |

The 100 ratings are counted for each incident, so a lead could approve a wider fault that's split into
several. But a match that a player has objected over always waits for a director to overrule them.

A *prize* is the number of a tier, and 1 is the best. With `"prize_tiers":[1,3,10]`, first place has
prize 1, second and third have prize 2, and the rest of the top ten have prize 3. Dropping to a lower
tier is losing a prize, and moving within one is no prize move. Without `prize_tiers`, each of a
season's `prize_places` is its own tier.

## Running it

    stet build
    ADMIN_NAME=root ADMIN_PASSWORD='a long password' tmp/main

It listens on `HOST` and `PORT` (127.0.0.1:8080), and keeps its data in the folder `DATA` (data/).
Back that up before an upgrade, since an earlier release may not open it afterward. After one:
- Repeat any role removals that early releases made. They left no record, so until then the game can
  link those accounts again.
- If an earlier release removed an admin's role, they're still an admin. Follow the steps for a leaked
  password, below.
- If an earlier release approved a loss that had gone away and come back, its player got no new notice.
  To give them one, reject the incident and open it again.

Here is a season with one review, through to its awards, with curl and jq:

```sh
call() { curl -s -X "$2" "127.0.0.1:8080$3" -H "Authorization: Bearer $1" ${4:+--json} ${4:+"$4"}; echo; }
enter() { curl -s "127.0.0.1:8080/$1" --json '{"name":"'$2'","password":"a long password"}'; }
member() {  # signs someone up, gives them a role and prints their token
  joined=$(enter join $1)
  call $admin PUT /members/$(echo "$joined" | jq -r .id)/role '{"role":'"$2"'}' >/dev/null
  echo "$joined" | jq -r .token
}

admin=$(enter login root | jq -r .token)
game=$(member game '"game"') sam=$(member sam '"support"') eve=$(member eve '"engineer"')
dee=$(member dee '{"approver":"director"}') bob=$(member bob '{"player":"bob"}')

call $admin PUT /seasons/winter '{"prize_places":3,"prize_tiers":[1,3],"objection_hours":48,
  "divisions":[{"name":"silver","from":0},{"name":"gold","from":1520}]}'
call $game POST /seasons/winter/matches '{"matches":[
  {"id":"m1","server":"eu","began":"2027-01-05T10:00:00Z","ended":"2027-01-05T10:20:00Z",
   "player":"ann","opponent":"bob","outcome":"win"},
  {"id":"m2","server":"eu","began":"2027-01-05T11:00:00Z","ended":"2027-01-05T11:20:00Z",
   "player":"ann","opponent":"cy","outcome":"win"},
  {"id":"m3","server":"eu","began":"2027-01-05T12:00:00Z","ended":"2027-01-05T12:20:00Z",
   "player":"bob","opponent":"cy","outcome":"draw"}]}'

call $bob POST /requests '{"season":"winter","match_id":"m1","reason":"It froze"}'

# Support finds the matches that overlap the fault, and groups the requests that wait on them.
fault='server=eu&began=2027-01-05T10:10:00Z&ended=2027-01-05T10:15:00Z'
asked=$(call $sam GET "/seasons/winter/matches?$fault" |
  jq -c '{requests: [.items[].requests[] | select(.status == "waiting") | .id]}')
incident=/incidents/$(call $sam POST /incidents '{"season":"winter","summary":"Lag"}' | jq -r .id)
call $sam POST $incident/requests "$asked"
call $eve POST $incident/confirmation '{"matches":["m1"],
  "fault":{"server":"eu","began":"2027-01-05T10:10:00Z","ended":"2027-01-05T10:15:00Z"}}'
call $dee GET $incident/effect  # Ann drops to silver, and Bob passes Cy, in the same tier.
call $dee POST $incident/approvals '{"prizes":[]}'
call $sam POST $incident/annulment
call $bob GET /seasons/winter/standings

call $game POST /seasons/winter/closing  # Play ends. Players may ask until `requests_until`.
call $sam GET /seasons/winter/awards     # The obstacle is `request_period`.

# 48 hours later, staff look for what's still in the way, and a director repeats the awards.
call $sam GET '/requests?season=winter&status=waiting'
call $sam GET '/incidents?season=winter&status=undecided'
awards=$(call $dee GET /seasons/winter/awards | jq -c '{awards}')
call $dee POST /seasons/winter/awards "$awards"  # The season is `final`.
```

### What staff should know
- **A wide annulment may have to wait for the closing.** While play goes on, an approval lapses
  whenever a new match changes any prize move. Once the season is closed, only another annulment can
  change those.
- **A closing is for good, and so are the awards.** Have the game send its last reports first, since a
  match that comes later is refused, whenever it was played. Pay prizes once the season is `final`.
- **An outage or a wrong clock at a closing can't be made up for.** The time to ask is fixed by the
  clock at the closing, and runs even while the service is down. A slow clock shortens it, and a fast
  one holds up the awards, so check the clock first.
- **The search for a fault's matches has every request about them.** Follow `next` to its last page.
  It also lists those that are under another incident, and grouping one moves it, so look at its
  `status` and `incident` first.
- **Every request has to be answered before the awards.** To decline one that's `waiting`, group it
  under an incident, and reject that. It stays `in_review` while another undecided incident has
  confirmed its match.
- **If players couldn't object, reject the incident and open it again.** The service sends nothing, so
  the game has to read `GET /notices` and pass them on. Deadlines go by the clock, even while the
  service is down or its disk is full, and a new incident gives everyone the full time.
- **An objection holds up every incident that shares a match** (`objection_elsewhere`), even one that
  costs its player nothing. While its own incident is undecided, a director rules on it there.
- **An objection outlasts its incident.** If that's rejected and the objection wasn't overruled, it's
  *left over*, and a director has to overrule it for each incident that shares a match.
  - If that one would cost the player a prize, rule on the notice that it gave them. Read the notice's
    `left_over` first. A notice takes one ruling, so settle the player's objections to other incidents
    before you give it. If that's too late, reject the blocked incident and open it again.
  - If not, it's in the effect's `left_over`, and approving with its `notice` id overrules it. The
    player gets no notice. To side with them, reject the incident.
- **The game is trusted to link accounts.** It could sign up an account and link it to any player. That
  account could read their requests and objections, ask in their name, and use up their one objection
  to a notice. It can't link an admin's account, or one whose role the admin removed.
- **The admin is trusted to give roles.** They could give any role to accounts of their own, so one
  person could confirm, approve, overrule and annul, report matches, or act as any player.
- **Give roles by id.** Anyone may sign up under a name that looks like another's, so get the id from
  the person, and don't pick a name from `GET /members`.

### If an admin's password leaks
A new `ADMIN_PASSWORD` alone changes nothing, since each `ADMIN_NAME` is only used once.
1. Restart with a new `ADMIN_NAME`, which no account has, and a new `ADMIN_PASSWORD`. Log in with them,
   and call `GET /members`. If either fails, someone has taken that name, so try another.
2. Call `DELETE /members/:id/role` on the stolen account. That ends its admin's rights at once and for
   good, even for tokens that it holds, and it then shows `"admin":false`. Only a later admin can do
   that, and admins whom earlier releases added can't remove each other, so don't skip step 1.
3. Go through `GET /members` again. Remove any role that the thief gave, and put back any that they
   changed or removed.
4. Go through the seasons and the incidents, since what the thief's accounts did stays done. Their
   approvals lapse with their roles, but their confirmations and rulings don't, so reject any undecided
   incident that has one. An objection that they overruled on its own notice stays overruled.

## Routes
An account can do nothing until it has a role. *Staff* are support, engineers and approvers.

| Route | Who | What it does |
|-|-|-|
| `POST /join`, `/login`, `/logout` | anyone | Accounts, with `name` and `password` |
| `GET /members` | admin | Lists accounts, with their `role` and whether each is an `admin` |
| `PUT`, `DELETE /members/:id/role` | admin | Sets or removes a role. Removing an earlier admin's also ends their admin's rights, and removing a later admin's is refused. The game may also make an account a player, if it has no role, has had none removed and isn't an admin's |
| `PUT /seasons/:id` | admin | Creates a season, with its terms. `prize_tiers` has the last place of each tier, and ends at `prize_places` |
| `GET /seasons`, `/seasons/:id/standings`, `…/standings/:player` | any role | Shows the ladder. A season has a `status` (`open`, `closed` or `final`), `requests_until` and `awarded`, and a line of the standings has a `prize` |
| `POST /seasons/:id/matches` | game | Rates matches, in order. `outcome` is `win`, `draw` or `loss`, for `player`. A closed season only takes repeats |
| `POST /seasons/:id/closing` | game, director | Ends play. Players may ask for another `objection_hours` |
| `GET /seasons/:id/awards` | any role | Shows the `status`, and the `awards` as the standings are now, best place first. Staff also get the first `obstacle` that applies: `season_open`, `request_period`, `incidents_undecided`, `requests_waiting` or null |
| `POST /seasons/:id/awards` | director | Makes the awards final, or answers 409 with the obstacle. `awards` must repeat them, in any order |
| `GET /seasons/:id/matches/:match_id` | any role | Shows a match. Its `requests` have an `id`, `player`, `status` and `incident`, and its `player`'s comes first. Staff see both players', a player just their own, and the game `[]` |
| `GET /seasons/:id/matches?server=&began=&ended=` | staff | Finds the matches that overlap a fault, each with its `requests` |
| `POST /requests` | player | Asks to void one of their matches |
| `GET /requests?season=&status=&incident=` | staff, or a player for their own | Each is `waiting`, `in_review`, `granted` or `declined` |
| `POST /incidents`, `/incidents/:id/requests` | support | Opens an incident, and groups requests under it |
| `GET /incidents?season=&status=` | staff | Each is `open`, `confirmed`, `annulled` or `rejected`. `status=undecided` finds the first two |
| `GET /incidents/:id` | staff | Shows who took each step, and when |
| `POST /incidents/:id/confirmation` | engineer | Names the fault and its matches |
| `GET /incidents/:id/effect` | staff | Shows the `changes`, whose approval it `needs`, and any `obstacle` to annulling now. Its `left_over` has the objections that the approval has to overrule, each with a `notice` id, `player`, `statement` and any `ruling`. Afterward, shows what the annulment did |
| `POST /incidents/:id/approvals` | approver | Approves. `prizes` must repeat the effect's `changes.prizes`, and `left_over` the `notice` ids of the effect's, in any order. Leaving that out means none |
| `GET /notices?incident=` | staff, game, or a player for their own | Lists who would lose a prize, and their deadlines. All but the game also see any `objection` and `ruling`, and `left_over`, whose items have a `notice` id, a `statement` and any `ruling` |
| `POST /notices/:id/objection` | its player | Objects, with a `statement` |
| `POST /notices/:id/ruling` | director | Gives a `verdict`, `upheld` or `overruled`, and a `reason`. With no objection, it needs one that's left over, and waits for the deadline |
| `POST /incidents/:id/annulment` | support, approver | Annuls the matches, or answers 409 with the obstacle |
| `POST /incidents/:id/rejection` | staff | Closes the incident, with a `reason` |
| `GET /healthz` | anyone | Says whether it's ready |

A list is `{"items": […], "next": …}`, and takes `?limit=` (up to 1,000) and `?from=`, which is the
last page's `next`. If the standings change between two pages, a player can be on both or on neither.
An error is `{"error": code, "message": …}`.

A season holds up to 500,000 matches and 50,000 players. At that size an effect takes about a second,
and an annulment two to three, during which other writes wait. They also wait for an approval, and for
an annulment that's refused, so watch the effect's `obstacle` instead of retrying. And they wait
for an award, which takes about 1.5 s if 400,000 requests were granted without being grouped.
An effect's `left_over` isn't paged. With 13,000 of the longest objections it takes under 2 s, and an
approval's body of 1 MiB has room for over 20,000 ids.

## What's proved, and what isn't
The proofs assume that the server library and its store work as documented, and go by the machine's
clock. They don't rule out a call that panics or hits a limit, and data that's already saved isn't
checked again.

**Proved for every route,** including any that's added later. These rules are about what's saved. That
it's just what the caller sent, such as a report's matches in their order or the matches that an
engineer named, is only tested, unless the next list says otherwise.
- Every rating equals a fresh replay of the season's remaining matches, in the order in which they
  were saved. Only the game reports a match, and it's never removed or rewritten.
- Only the admin creates a season, and its terms never change.
- An annulment throws out all of its incident's confirmed matches, and no others. Only an engineer
  confirms them, and each overlapped the confirmed fault.
- An annulment records just the ratings, divisions and prizes that it changed, and that record never
  changes.
- An annulment needs its latest approval to be for exactly the prize moves that it makes. The approver
  was and still is senior enough, and isn't the account that confirmed the incident.
- Everyone whom an annulment drops to a lower tier, or out of the prizes, has a notice of that loss
  whose deadline has passed, and none from that incident that's still open. Every objection to its
  incident has been overruled.
- If one of those players objected to another incident that shares a match, a director has overruled
  that too: either there or, once it was left over, on a notice that this incident gave them.
- Anyone else's objection to such an incident has been overruled in one of those ways too, or else it's
  left over and named by the latest approval, whose approver was and still is a director.
- An approval with a loss that the one before it lacked leaves a notice of that loss open.
- A notice allows the season's full time to object, and is never shortened or removed.
- Only its own player objects to a notice, before the deadline and before any ruling. Only a director
  rules, and `upheld` rejects the incident. Neither an objection nor a ruling is altered afterward.
- A notice with no objection is only ruled on after its deadline, and only if its player has an
  objection that's left over.
- Only the admin changes or removes a role, and every removal is recorded for good. The game can only
  make an account a player, and only if it has no role, has had none removed and isn't an admin's.
  Nobody else gives roles.
- No account that exists is made an admin, so one who's removed never gets those rights back.
- A request is only filed by its own player, about a match that they played. It's never removed or
  changed, except that support groups it under an undecided incident of the same season.
- An incident and its approvals are never removed or rewritten. Each step is signed by the account
  that took it, which had the role for it. Once an incident is annulled or rejected, only its count of
  requests can change, since support may still regroup them.
- Only the game or a director closes a season, and that's never undone. It then gains no match. Its
  deadline for requests is the full `objection_hours` later and never moves, and from then on it gains
  no request.
- Only a director makes a season final, and that's never undone. By then the time to ask is over, each
  of its incidents is annulled or rejected, and none of its requests is waiting. It gains no incident
  or request afterward, and its standings never change.

These are also checked before each change is saved, apart from the fresh replay and what an annulment
records, which would be too slow, and that no account is made an admin. That removing another admin's
role ends their rights is checked on every change, but isn't proved.

**Proved of the functions that routes call.** That each route passes them its own caller and inputs,
and sends their answer, is only tested.
- The effect that's shown before an annulment is the change from today's standings to a fresh replay
  without the confirmed matches.
- An approval records the prize moves and the left-over objections that its approver sent, and leaves
  everyone who would lose a prize with a notice.
- While a notice's incident is undecided and it has no ruling, its player's first objection is accepted
  if it's in time, and is saved as they wrote it. A director can then rule on it, or after the deadline
  on an objection that's left over, and that's saved as they gave it.
- Support or an approver can annul once the rules above on approval, notice and objections are met.
  Nothing else holds an annulment up.
- What a notice shows as an objection is the statement that was saved as one. Each item of its
  `left_over` really is that player's left-over objection, and is shown with its own ruling.
- The standings list players by rating, then wins, then id, and show the same ratings and divisions
  that an effect goes by. The place and prize that they show rest on a count that's only tested.
- The awards show everyone whose place has a prize, and nobody else, in order and each with their
  tier. That nobody is listed twice is checked on every call. The awards that are made final are the
  ones that the director sent.
- The game or a director can always close an open season. Once the time to ask is over, only an
  undecided incident or a waiting request is an obstacle to its awards. Reading the awards shows a
  player or the game no obstacle.
- A player's reason or statement is only handed out to that player's accounts and to staff, and no
  route has another way to read one.
- The lists of requests and of notices show a player only their own, show the game no request,
  objection or ruling, and refuse an account that has no role.
- Each request that a match shows is about that very match, and has the same player, status and
  incident as in the list of requests. Staff are shown every request that either of its players filed
  about it, a player is shown their own and no other, and the game is shown none.
- A request is `declined` just when its match stands, its incident is closed or was confirmed without
  that match, and no undecided incident of its season has confirmed it.
- Trying to object to another player's notice is refused in the same way whether or not they've
  objected.

**Only tested:**
- That the rating table and the points for each outcome match Elo's formula. The replay in the proofs
  uses the same ones.
- That the list of notices shows a player, and the game, every notice that they should get, with its
  deadline. The proofs only say that the notice exists.
- That the other lists leave nothing out from page to page, the standings only while they don't change,
  and what a search by season or status finds.
- That the search for a fault finds every match that overlaps it, and the order of a match's requests.
- That an approval gives no more notices than it has to.
- That a sound report, request, confirmation, approval, link or award is accepted, and which of
  several obstacles or refusals is given.
- The status of a season, or of a request that isn't declined, and that a notice shows its ruling and
  all that's left over.
- What an effect shows as its `left_over`, and whom it then `needs`.
- That notices which an earlier release saved keep their objections and rulings.
- That only a later admin removes an admin, and that their tokens and a restart then get them nothing.
- Who may read the ladder, incidents and accounts.
- That no other reply lets another player or the game tell who has asked or objected, and that an
  account which loses a player's role can't get their records by repeating a write.
- Races, crashes and the largest sizes. slow/largest_season.sh fills a whole season.
- An incident that's approved 40 times. One with a thousand prize moves may take no more approvals
  after about 400, and then has to be rejected and opened again.
