# Annulling Ranked Matches

When a game server falters, players ask for their ranked matches to be thrown out. This HTTP service
lets a game's staff review those requests. It replays the season without the matches, and shows every
rating, division and prize that would change. The matches are only annulled once someone senior enough
has approved that, and anyone who would lose a prize has had a chance to object.

## Try it
Build the server and start it, with a name and a password for its first admin:

    stet build
    ADMIN_NAME=root ADMIN_PASSWORD='a long password' tmp/main

It listens on `HOST` and `PORT` (127.0.0.1:8080), and keeps its data in the folder `DATA` (data/).

Paste the next three blocks into bash, in another terminal. They need curl and jq, and a server with no
data yet. A line that starts with `#>` shows an answer. First, the admin gives everyone a role:

```sh
call() { curl -s -X "$2" "127.0.0.1:8080$3" -H "Authorization: Bearer $1" ${4:+--json} ${4:+"$4"}; }
enter() { curl -s "127.0.0.1:8080/$1" --json '{"name":"'$2'","password":"a long password"}'; }
member() {  # signs someone up, gives them a role and prints their token
  joined=$(enter join $1)
  call $admin PUT /members/$(echo "$joined" | jq -r .id)/role '{"role":'"$2"'}' >/dev/null
  echo "$joined" | jq -r .token
}

admin=$(enter login root | jq -r .token)
game=$(member game '"game"') sam=$(member sam '"support"') eve=$(member eve '"engineer"')
dee=$(member dee '{"approver":"director"}') bob=$(member bob '{"player":"bob"}')
```

The admin creates a season, the game reports three matches, and Bob asks about the one that he lost:

```sh
call $admin PUT /seasons/winter '{"prize_places":1,"objection_hours":1,
  "divisions":[{"name":"silver","from":0},{"name":"gold","from":1520}]}' | jq -r .status
#> open
call $game POST /seasons/winter/matches '{"matches":[
  {"id":"m1","server":"eu","began":"2027-01-05T10:00:00Z","ended":"2027-01-05T10:20:00Z",
   "player":"ann","opponent":"bob","outcome":"win"},
  {"id":"m2","server":"eu","began":"2027-01-05T11:00:00Z","ended":"2027-01-05T11:20:00Z",
   "player":"ann","opponent":"cy","outcome":"win"},
  {"id":"m3","server":"eu","began":"2027-01-05T12:00:00Z","ended":"2027-01-05T12:20:00Z",
   "player":"bob","opponent":"cy","outcome":"draw"}]}' | jq -c .
#> {"added":3,"repeated":0}
call $bob POST /requests '{"season":"winter","match_id":"m1","reason":"It froze"}' | jq -r .status
#> waiting
```

Now staff review it:

```sh
# Support finds the requests about matches that overlapped the fault, and groups them.
fault='server=eu&began=2027-01-05T10:10:00Z&ended=2027-01-05T10:15:00Z'
asked=$(call $sam GET "/seasons/winter/matches?$fault" |
  jq -c '{requests: [.items[].requests[] | select(.status == "waiting") | .id]}')
incident=/incidents/$(call $sam POST /incidents '{"season":"winter","summary":"Lag"}' | jq -r .id)
call $sam POST $incident/requests "$asked" | jq -c '{status, requests}'
#> {"status":"open","requests":1}

# An engineer confirms the fault and its matches.
call $eve POST $incident/confirmation '{"matches":["m1"],
  "fault":{"server":"eu","began":"2027-01-05T10:10:00Z","ended":"2027-01-05T10:15:00Z"}}' | jq -r .status
#> confirmed

# Without m1, Ann would drop to silver but keep her prize.
call $dee GET $incident/effect | jq -c '{needs, obstacle}, (.changes | {prizes}, .divisions[], .ratings[])'
#> {"needs":"manager","obstacle":"unapproved"}
#> {"prizes":[]}
#> {"player":"ann","before":"gold","after":"silver"}
#> {"player":"ann","before":1531,"after":1516}
#> {"player":"bob","before":1484,"after":1499}

# Dee approves by repeating the prize moves, and support annuls the match.
call $dee POST $incident/approvals '{"prizes":[]}' | jq -r '.approvals[].seniority'
#> director
call $sam POST $incident/annulment | jq -r .status
#> annulled
call $bob GET /requests | jq -r '.items[].status'
#> granted
call $bob GET /seasons/winter/standings/bob | jq -c '{place, rating}'
#> {"place":2,"rating":1499}

# Play ends, but players may ask about their matches for another hour.
call $game POST /seasons/winter/closing | jq -r .status
#> closed
call $dee GET /seasons/winter/awards | jq -c '{awards, obstacle}'
#> {"awards":[{"player":"ann","prize":1}],"obstacle":"request_period"}
```

### An hour later
This last part has to wait for the season's `objection_hours`, and any sooner the award is refused
with `request_period`. Staff check that nothing is undecided, and a director makes the awards final:

```sh
call $sam GET '/requests?season=winter&status=waiting' | jq -c .items
#> []
call $sam GET '/incidents?season=winter&status=undecided' | jq -c .items
#> []
awards=$(call $dee GET /seasons/winter/awards | jq -c '{awards}')
call $dee POST /seasons/winter/awards "$awards" | jq -r '.error // .status'
#> final
```

## How it works
NOTES.md has the finer rules.

### Roles
Anyone may sign up, but an account can do nothing until an admin gives it a role. The roles are a
player, the game's own backend, support, an engineer and an approver, who is a lead, a manager or a
director. Support, engineers and approvers are the *staff*. The game may also link an account to a
player, if that account has no role, has had none removed and isn't an admin's.

A player's requests and objections are shown only to them and to staff. The game sees notices, so that
it can pass them on, but it sees no request, objection or ruling.

### Seasons and prizes
A season is created with its divisions, its prizes and its `objection_hours`, and those terms never
change. Each of its `prize_places` has a different prize, unless `prize_tiers` groups them. That list
has the last place of each tier, and ends at `prize_places`. With `"prize_tiers":[1,3,10]`, first place
has prize 1, second and third have prize 2, and the rest of the top ten have prize 3.

A *prize move* is any change in a player's prize. Dropping to a lower tier counts as losing a prize, and
moving within a tier is no prize move.

### A review
1. A player files a *request* about one of their matches.
2. Support opens an *incident* for the fault, and groups the requests under it.
3. An engineer confirms which matches overlapped the fault.
4. An approver reads the incident's *effect*, and approves it by repeating its prize moves. If new
   matches change those, it has to be approved again.
5. The approval gives a *notice* to each player who would lose a prize, and they have `objection_hours`
   to object. A director rules on each objection, even if its player no longer stands to lose.
   Upholding one rejects the incident.
6. Once the effect shows no `obstacle`, support or an approver annuls the matches. Until then, staff
   may reject the incident instead. Either decision is final.

| If the annulment would change | Its approver is at least |
|-|-|
| Only ratings, of up to 100 players | a lead |
| More ratings, or anyone's division | a manager |
| Anyone's prize | a director |

### An objection follows its match
An objection holds up every incident that shares a match with its own, even one that would cost the
player nothing. While its own incident is undecided, a director rules on it there, and the others show
the obstacle `objection_elsewhere`.

If its own incident is rejected and it wasn't overruled, the objection is *left over*. A director then
has to overrule it for each of the others, in one of two ways:
- **If the incident would cost the player a prize,** the obstacle stays until a director rules on the
  notice that it gave them. That notice shows the objection in its `left_over`. If the player hasn't
  objected again, the ruling has to wait for the deadline (`objection_period`).
- **If not,** the effect shows the objection in its `left_over`, and a director overrules it by
  approving with its `notice` id. The player gets no notice. To side with them, reject the incident.

### The end of a season
The game or a director *closes* a season when its play ends. It then takes no new match, but players
may ask for another `objection_hours`, until its `requests_until`. After that, a director makes the
season `final` by repeating its awards, once every incident is annulled or rejected and no request is
`waiting`. Only staff are shown the first thing in the way, which is `season_open`, `request_period`,
`incidents_undecided` or `requests_waiting`.

## What staff should know
- **A wide annulment may have to wait for the closing.** While play goes on, an approval lapses
  whenever a new match changes any prize move. Once the season is closed, only another annulment can
  change those.
- **A closing is for good, and so are the awards.** Have the game send its last reports first, since a
  match that comes later is refused, whenever it was played. Pay prizes once the season is `final`.
- **An outage or a wrong clock at a closing can't be made up for.** The time to ask is fixed by the
  clock at the closing, and runs even while the service is down. A slow clock shortens it, and a fast
  one holds up the awards, so check the clock first.
- **The search for a fault's matches has every request about them.** Follow `next` to its last page.
  It also lists those that are under another incident, and grouping one moves it, so look at its
  `status` and `incident` first.
- **Every request has to be answered before the awards.** To decline one that's `waiting`, group it
  under an incident, and reject that. It stays `in_review` while another undecided incident has
  confirmed its match.
- **If players couldn't object, reject the incident and open it again.** The service sends nothing, so
  the game has to read `GET /notices` and pass them on. Deadlines go by the clock, even while the
  service is down or its disk is full, and a new incident gives everyone the full time.
- **Read a notice's `left_over` before you rule on it.** A notice takes one ruling, so settle the player's
  objections to other incidents first. If that's too late, reject the blocked incident and open it again.
- **The 100 ratings are counted for each incident.** So a lead could approve a wider fault that's split
  into several. But a match that a player has objected over always waits for a director.
- **The game is trusted to link accounts.** It could sign up an account and link it to any player. That
  account could read their requests and objections, ask in their name, and use up their one objection
  to a notice. It can't link an admin's account, or one whose role the admin removed.
- **The admin is trusted to give roles.** They could give any role to accounts of their own, so one
  person could confirm, approve, overrule and annul, report matches, or act as any player.
- **Give roles by id.** Anyone may sign up under a name that looks like another's, so get the id from
  the person, and don't pick a name from `GET /members`.

## Routes
| Route | Who | What it does |
|-|-|-|
| `POST /join`, `/login` | anyone | Signs up or logs in, with a `name` and `password` |
| `POST /logout` | any account | Ends that login |
| `GET /members` | admin | Lists accounts, with their `role` and whether each is an `admin` |
| `PUT`, `DELETE /members/:id/role` | admin, or the game to link a player | Sets or removes a `role` |
| `PUT /seasons/:id` | admin | Creates a season |
| `GET /seasons` | any role | Lists seasons, with their `status`, `requests_until` and `awarded` |
| `GET /seasons/:id/standings`, `…/standings/:player` | any role | Shows places, ratings, divisions and prizes |
| `POST /seasons/:id/matches` | game | Rates `matches`, in order |
| `GET /seasons/:id/matches/:match_id` | any role | Shows a match, with its `requests` |
| `GET /seasons/:id/matches?server=&began=&ended=` | staff | Finds the matches that overlap a fault, with their `requests` |
| `POST /seasons/:id/closing` | game, director | Ends play |
| `GET /seasons/:id/awards` | any role | Shows the `awards` as the standings are now, best place first |
| `POST /seasons/:id/awards` | director | Makes the `awards` final |
| `POST /requests` | player | Asks to annul a match, with a `season`, `match_id` and `reason` |
| `GET /requests?season=&status=&incident=` | staff, player | Lists requests |
| `POST /incidents` | support | Opens an incident, with a `season` and `summary` |
| `GET /incidents?season=&status=` | staff | Lists incidents |
| `GET /incidents/:id` | staff | Shows who took each step, and when |
| `POST /incidents/:id/requests` | support | Groups `requests` under the incident |
| `POST /incidents/:id/confirmation` | engineer | Names the `fault` and its `matches` |
| `GET /incidents/:id/effect` | staff | Shows what the annulment would do, or what it did |
| `POST /incidents/:id/approvals` | approver | Approves, with `prizes` and any `left_over` |
| `POST /incidents/:id/annulment` | support, approver | Annuls the matches |
| `POST /incidents/:id/rejection` | staff | Rejects the incident, with a `reason` |
| `GET /notices?incident=` | staff, game, player | Lists who would lose a prize, and their deadlines |
| `POST /notices/:id/objection` | its player | Objects, with a `statement` |
| `POST /notices/:id/ruling` | director | Gives a `verdict`, `upheld` or `overruled`, and a `reason` |
| `GET /healthz` | anyone | Says whether the server is ready |

- **Lists** are `{"items": […], "next": …}`, and take `?limit=` (up to 1,000) and `?from=`, which is the
  last page's `next`. If the standings change between two pages, a player can be on both or on neither.
- **Errors** are `{"error": code, "message": …}`. An annulment or an award that has an obstacle answers
  409, with the obstacle as its code.
- **Statuses.** A season is `open`, `closed` or `final`. A request is `waiting`, `in_review`, `granted` or
  `declined`. An incident is `open`, `confirmed`, `annulled` or `rejected`, and `status=undecided` finds
  the first two.
- **A match's** `outcome` is `win`, `draw` or `loss`, for its `player`. Its `requests` are those that the
  caller may see, with its `player`'s first. Each has an `id`, `player`, `status` and `incident`.
- **Each item of a `left_over`** has a `notice` id, a `statement` and any `ruling`. In an effect, it also
  has its `player`.
- **An approval** repeats the effect's `changes.prizes` as `prizes`, and the `notice` ids of the effect's
  `left_over` as `left_over`, which may be left out if there are none. These lists, and the awards, may
  be sent in any order.

## Looking after the server
### Upgrading
Back up the data before an upgrade, since an earlier release may not open it afterward. After one:
- Repeat any role removals that early releases made. They left no record, so until then the game can
  link those accounts again.
- If an earlier release removed an admin's role, they're still an admin. Follow the steps for a leaked
  password, below.
- If an earlier release approved a loss that had gone away and come back, its player got no new notice.
  To give them one, reject the incident and open it again.

### If an admin's password leaks
A new `ADMIN_PASSWORD` alone changes nothing, since each `ADMIN_NAME` is only used once.
1. Restart with a new `ADMIN_NAME`, which no account has, and a new `ADMIN_PASSWORD`. Log in with them,
   and call `GET /members`. If either fails, someone has taken that name, so try another.
2. Call `DELETE /members/:id/role` on the stolen account. That ends its admin's rights at once and for
   good, even for tokens that it holds, and it then shows `"admin":false`. Only a later admin can do
   that, and admins whom earlier releases added can't remove each other, so don't skip step 1.
3. Go through `GET /members` again. Remove any role that the thief gave, and put back any that they
   changed or removed.
4. Go through the seasons and the incidents, since what the thief's accounts did stays done. Their
   approvals lapse with their roles, but their confirmations and rulings don't, so reject any undecided
   incident that has one. An objection that they overruled on its own notice stays overruled.

### Limits
A season holds up to 500,000 matches and 50,000 players. At that size an effect takes about a second,
and an annulment two to three, during which other writes wait. They also wait for an approval, and for
an annulment that's refused, so watch the effect's `obstacle` instead of retrying. And they wait
for an award, which takes about 1.5 s if 400,000 requests were granted without being grouped.

An effect's `left_over` isn't paged. With 13,000 of the longest objections it takes under 2 s, and an
approval's body of 1 MiB has room for over 20,000 ids. An incident with a thousand prize moves may take
no more approvals after about 400, and then has to be rejected and opened again.

## What's proved, and what's only tested
In short, it's proved that no route can do any of these:
- Leave a rating different from a fresh replay of the remaining matches.
- Annul a match without an engineer's confirmation, and a senior enough approval of just the prize
  moves that it makes.
- Annul away a player's prize before their time to object is over, or annul a match over an objection
  that no director has overruled.
- Forge or rewrite a step of a review, or change the standings of a final season.

The Elo formula, the HTTP layer, paging and searching, removing an admin, and behavior under races,
crashes and load are only tested. `stet prove` checks the proofs, and `stet test --scripts` runs the tests.

The lists below say exactly how far that goes. The proofs assume that the server library and its store
work as documented, and go by the machine's clock. They don't rule out a call that panics or hits a
limit, and data that's already saved isn't checked again.

### Proved for every route
These cover any route that's added later too. They're about what's saved. That it's just what the caller
sent, such as a report's matches in their order, is only tested, unless the next list says otherwise.
- **Ratings.** Every rating equals a fresh replay of the season's remaining matches, in the order in
  which they were saved. Only the game reports a match, and it's never removed or rewritten.
- **Annulments.** An annulment throws out just its incident's confirmed matches. Only an engineer
  confirms them, and each overlapped the fault. It records, for good, just the ratings, divisions and
  prizes that it changed.
- **Approvals.** An annulment's latest approval is for exactly the prize moves that it makes. The
  approver was and still is senior enough, and isn't the account that confirmed the incident.
- **Notices.** Everyone whom an annulment costs a prize has a notice of that loss from its incident, and
  none that's still open. An approval with a loss that the one before it lacked leaves a notice of it
  open. A notice allows the season's full time, and is never shortened or removed.
- **Objections.** Before a match is annulled, a director has overruled every objection over it. That's
  done on the objection's own notice or, once it's left over, on a notice from the annulling incident.
  Only if its player loses no prize can the latest approval name a left-over one instead, and then its
  approver was and still is a director.
- **Rulings.** Only its own player objects to a notice, before the deadline and before any ruling. Only
  a director rules, and `upheld` rejects the incident. A notice with no objection is only ruled on after
  its deadline, and only if its player has one left over. No objection or ruling is ever altered.
- **Requests.** A request is only filed by its own player, about a match that they played. It's never
  removed or changed, except that support groups it under an undecided incident of the same season.
- **Incidents.** An incident and its approvals are never removed or rewritten. Each step is signed by the
  account that took it, which had the role for it. Once it's annulled or rejected, only its count of
  requests can change, since support may still regroup them.
- **Roles.** Only an admin gives, changes or removes a role, apart from the game's links to players, and
  every removal is recorded for good. The game can only link an account that has no role, has had none
  removed and isn't an admin's. No account that exists is made an admin, so a removed one stays out.
- **Seasons.** Only an admin creates a season, and its terms never change. Only the game or a director
  closes it, for good, and it then gains no match. Its deadline for requests is the full
  `objection_hours` later and never moves, and from then on it gains no request.
- **Awards.** Only a director makes a season final, for good. By then the time to ask is over, each
  incident is annulled or rejected, and no request is waiting. It gains no incident or request
  afterward, and its standings never change.

These are also checked before each change is saved, apart from the fresh replay and what an annulment
records, which would be too slow, and that no account is made an admin. That removing another admin's
role ends their rights is checked on every change, but isn't proved.

### Proved of the functions that routes call
That each route passes them its own caller and inputs, and sends their answer, is only tested.
- The effect that's shown before an annulment is the change from today's standings to a fresh replay
  without the confirmed matches.
- An approval records the prize moves and the left-over objections that its approver sent, and leaves
  everyone who would lose a prize with a notice.
- While a notice's incident is undecided and it has no ruling, its player's first objection is accepted
  if it's in time, and is saved as they wrote it. A director can then rule on it, or after the deadline
  on an objection that's left over, and that's saved as they gave it.
- Support or an approver can annul once the rules above on approval, notice and objections are met.
  Nothing else holds an annulment up.
- What a notice shows as an objection is the statement that was saved as one. Each item of its
  `left_over` really is that player's left-over objection, and is shown with its own ruling.
- The standings list players by rating, then wins, then id, and show the same ratings and divisions
  that an effect goes by. The place and prize that they show rest on a count that's only tested.
- The awards show everyone whose place has a prize, and nobody else, in order and each with their
  tier. That nobody is listed twice is checked on every call. The awards that are made final are the
  ones that the director sent.
- The game or a director can always close an open season. Once the time to ask is over, only an
  undecided incident or a waiting request is an obstacle to its awards. Reading the awards shows a
  player or the game no obstacle.
- A player's reason or statement is only handed out to that player's accounts and to staff, and no
  route has another way to read one.
- The lists of requests and of notices show a player only their own, show the game no request,
  objection or ruling, and refuse an account that has no role.
- Each request that a match shows is about that very match, and has the same player, status and
  incident as in the list of requests. Staff are shown every request that either of its players filed
  about it, a player is shown their own and no other, and the game is shown none.
- A request is `declined` just when its match stands, its incident is closed or was confirmed without
  that match, and no undecided incident of its season has confirmed it.
- Trying to object to another player's notice is refused in the same way whether or not they've
  objected.

### Only tested
- That the rating table and the points for each outcome match Elo's formula. The replay in the proofs
  uses the same ones.
- That the list of notices shows a player, and the game, every notice that they should get, with its
  deadline. The proofs only say that the notice exists.
- That the other lists leave nothing out from page to page, the standings only while they don't change,
  and what a search by season or status finds.
- That the search for a fault finds every match that overlaps it, and the order of a match's requests.
- That an approval gives no more notices than it has to.
- That a sound report, request, confirmation, approval, link or award is accepted, and which of
  several obstacles or refusals is given.
- The status of a season, or of a request that isn't declined, and that a notice shows its ruling and
  all that's left over.
- What an effect shows as its `left_over`, and whom it then `needs`.
- That notices which an earlier release saved keep their objections and rulings.
- That only a later admin removes an admin, and that their tokens and a restart then get them nothing.
- Who may read the ladder, incidents and accounts.
- That no other reply lets another player or the game tell who has asked or objected, and that an
  account which loses a player's role can't get their records by repeating a write.
- Races, crashes, the largest sizes and an incident that's approved 40 times. slow/largest_season.sh
  fills a whole season.
