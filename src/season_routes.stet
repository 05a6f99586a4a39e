// Seasons, their matches, their standings and their awards.
import error
import json { Json }
import server/http { Created, Reply, Request, Response, SignedIn, Staff }
import server/verbs { Verbs }
import ./access { Viewer }
import ./awards { Award, Obstacle }
import ./closing { Status }
import ./incident { Fault, Signature }
import ./ladder { Entry, Match }
import ./names { MatchId, Name, PlayerId, SeasonId }
import ./paging { Page, PageSize, Wanted }
import ./rating { Standing }
import ./request_routes { Summary }
import ./season { Season }
import ./season_end
import ./state { State, database }

pub fn add_routes(edit router: http.Router<Text>) {
  // allow(mass-assignment): the admin sets all of a season's terms.
  router.write("PUT /seasons/:id", create)
  router.read("GET /seasons", list)
  router.read("GET /seasons/:id/standings", list_standings)
  router.read("GET /seasons/:id/standings/:player", show_standing)
  router.read("GET /seasons/:id/matches", list_overlapping)
  router.read("GET /seasons/:id/matches/:match_id", show_match)
  router.write("POST /seasons/:id/closing", close)
  router.with(http.Options { max_body: 1 << 20 }, group => {
    group.write("POST /seasons/:id/matches", report_matches)
  })

  // These may look at every request that was granted without being grouped.
  router.with(http.Options { max_body: 1 << 20, cpu: 30s }, group => {
    group.read("GET /seasons/:id/awards", show_awards)
    group.write("POST /seasons/:id/awards", award)
  })
}

data SeasonView {
  id: Text,
  terms: Season,
  status: Status,
  requests_until: Moment?,
  awarded: Signature?,
}

SeasonView is Json { writes_null = true }

fn view(state: State, id: Str) -> SeasonView {
  closed = state.closings.get(id)
  SeasonView {
    id,
    terms: state.terms(id),
    status: state.season_status(id),
    requests_until: closed?.requests_until,
    awarded: closed?.awarded,
  }
}

fn create(admin: Staff<Text>, request: Request, id: SeasonId, terms: Season) -> Response {
  database.write(request, admin, (state, _) => {
    if state.seasons.has(id) {
      fail error.conflict("That season exists, and its terms can't change.", code: "season_exists")
    }

    state.seasons.insert(id, terms)
    Created(view(state, id)).respond()
  })
}

fn list(caller: SignedIn<Text>, request: Request, wanted: Wanted) -> Page<SeasonView> {
  database.read(request, state => {
    access.permit(state, caller.id, :see_ladder)
    Page(state.seasons.all().page(wanted.from, wanted.limit, (id, _) => view(state, id)))
  })
}

fn close(caller: SignedIn<Text>, request: Request, id: SeasonId) -> Response {
  database.write(request, caller, (state, tx) => {
    season_end.close(edit state, access.signature(tx), id)
    http.json_of(200, view(state, id))
  })
}

type Batch = List<Match> where 1 <= it.size <= 1_000
data Report is Json { matches: Batch }
data Receipt is Json { added: Int = 0, repeated: Int = 0 }

fn report_matches(
  caller: SignedIn<Text>,
  request: Request,
  id: SeasonId,
  report: Report,
) -> Response {
  database.write(request, caller, (state, tx) => {
    access.permit(state, tx.user_id, :report_matches)
    _ = error.found(state.seasons.get(id))
    http.json_of(200, record_all(edit state, id, report.matches))
  })
}

fn record_all(edit state: State, id: Str, matches: [Match]) -> Receipt {
  claim every key: (Text, Int) {
    if state.closings.has(key.0) {
      state.ladder.history.row(key) == (old state).ladder.history.row(key)
    }
  }

  if state.closings.has(id) and matches.any(played => state.ladder.find(id, played.id) is none) {
    fail closing.season_closed()
  }

  var receipt = Receipt {}
  for at, played in matches {
    invariant if state.closings.has(id) { identical(state.ladder, (old state).ladder) }

    match state.ladder.record(id, played) {
      :added => receipt.added += 1
      :repeated => receipt.repeated += 1
      :id_taken =>
        fail error.conflict("matches[{at}] has a different match's id.", code: "id_taken")
      :season_full =>
        fail error.conflict("The season has no room for matches[{at}].", code: "season_full")
    }
  }

  receipt
}

data MatchView { number: Int, played: Match, annulled_by: Text?, requests: List<Summary> }
MatchView is Json { writes_null = true }

fn match_view(state: State, viewer: Viewer, id: Str, number: Int, entry: Entry) -> MatchView {
  MatchView {
    number,
    played: entry.played,
    annulled_by: entry.annulled_by,
    requests: request_routes.about_match(state, viewer, id, number, entry),
  }
}

fn show_match(
  caller: SignedIn<Text>,
  request: Request,
  id: SeasonId,
  match_id: MatchId,
) -> MatchView {
  database.read(request, state => {
    access.permit(state, caller.id, :see_ladder)
    (number, entry) = error.found(state.ladder.find(id, match_id))
    match_view(state, access.viewer(state, caller.id), id, number, entry)
  })
}

data During is http.Query {
  server: Name,
  began: Moment,
  ended: Moment,
  from: Text = "",
  limit: PageSize = paging.usual_size,
}

// The matches that an engineer could confirm for a fault.
fn list_overlapping(
  caller: SignedIn<Text>,
  request: Request,
  id: SeasonId,
  during: During,
) -> Page<MatchView> {
  database.read(request, state => {
    access.permit(state, caller.id, :review)
    _ = error.found(state.seasons.get(id))
    if during.began >= during.ended { fail error.bad_request("began must be before ended.") }
    fault = Fault { server: during.server, began: during.began, ended: during.ended }
    viewer = access.viewer(state, caller.id)
    Page(
      state.ladder.history.all().under(id).page(during.from, during.limit, ((_, number), entry) => {
        if not fault.overlaps(entry.played) { return none }
        match_view(state, viewer, id, number, entry)
      })
    )
  })
}

data StandingView {
  player: Text,
  place: Int,
  rating: Int,
  wins: Int,
  division: Text?,
  has_prize: Bool,
  prize: Int?,
}

StandingView is Json { writes_null = true }

fn standing_view(
  state: State,
  id: Str,
  terms: Season,
  player: Str,
  standing: Standing,
) -> StandingView {
  // It shows the rating, division and prize that an effect goes by, if `place` counts right.
  spec placed = state.ladder.placed(id, player)
  claim if placed?.standing == standing {
    result.player == player
      and result.rating == standing.rating
      and result.division == terms.division_of(placed)
  }

  claim if placed?.place == state.ladder.place(id, player, standing) {
    result.place == placed?.place
      and result.prize == terms.prize_of(placed)
      and result.has_prize == (result.prize is not none)
  }

  place = state.ladder.place(id, player, standing)
  StandingView {
    player,
    place,
    rating: standing.rating,
    wins: standing.wins,
    division: terms.division(standing.rating),
    has_prize: place <= terms.prize_places,
    prize: terms.prize(place),
  }
}

fn list_standings(
  caller: SignedIn<Text>,
  request: Request,
  id: SeasonId,
  wanted: Wanted,
) -> Page<StandingView> {
  database.read(request, state => {
    access.permit(state, caller.id, :see_ladder)
    terms = error.found(state.seasons.get(id))
    ranked = state.ladder.ranking(id)
    Page(ranked.page(wanted.from, wanted.limit, ((_, player), standing) => {
      standing_view(state, id, terms, player, standing)
    }))
  })
}

fn show_standing(
  caller: SignedIn<Text>,
  request: Request,
  id: SeasonId,
  player: PlayerId,
) -> StandingView {
  database.read(request, state => {
    access.permit(state, caller.id, :see_ladder)
    terms = error.found(state.seasons.get(id))
    standing = error.found(state.ladder.standings.get((id, player)))
    standing_view(state, id, terms, player, standing)
  })
}

// An obstacle can give away that someone has asked, so it's left out for all but staff.
data AwardsView { status: Status, awards: List<Award>, obstacle: Obstacle?? }
AwardsView is Json { writes_null = true }

fn show_awards(caller: SignedIn<Text>, request: Request, id: SeasonId) -> AwardsView {
  now = Clock.now()
  database.read(request, state => awards_view(state, caller.id, id, now))
}

fn awards_view(state: State, member: Str, id: Str, now: Moment) -> AwardsView {
  claim if succeeds {
    state.seasons.row(id) is some(terms)
      and awards.are_prizes_of(result.awards, state.ladder, id, terms)
  }

  claim if succeeds and state.roles.row(member) is some(:player(_) | :game) {
    result.obstacle is none
  }

  access.permit(state, member, :see_ladder)
  terms = error.found(state.seasons.get(id))
  is_staff = state.allows(member, :review)
  AwardsView {
    status: state.season_status(id),
    awards: awards.winners(state.ladder, id, terms),
    obstacle: if is_staff { some(awards.obstacle(state, id, now)) } else { none },
  }
}

data Agreement is Json { awards: List<Award> }

fn award(caller: SignedIn<Text>, request: Request, id: SeasonId, sent: Agreement) -> Response {
  database.write(request, caller, (state, tx) => {
    season_end.award(edit state, access.signature(tx), id, sent.awards)
    http.json_of(200, view(state, id))
  })
}
