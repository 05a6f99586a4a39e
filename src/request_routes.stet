// Players' requests to have a match thrown out.
import error
import json { Json }
import server/http { Created, Reply, Request, Response, SignedIn }
import server/private_rows { Private }
import server/verbs { Verbs }
import ./access { Viewer }
import ./ladder { Entry }
import ./match_request { MatchRequest }
import ./names { MatchId, Remark, SeasonId }
import ./paging { Page, PageSize }
import ./request_status { Status, status_of }
import ./state { State, database }

pub fn add_routes(edit router: http.Router<Text>) {
  router.write("POST /requests", create)
  router.read("GET /requests", list)
}

data RequestView {
  id: Text,
  season: Text,
  match_id: Text,
  player: Text,
  filed: Moment,
  reason: Text?,
  incident: Text?,
  status: Status,
}

RequestView is Json { writes_null = true }

fn view(state: State, viewer: Viewer, id: Str, asked: MatchRequest) -> RequestView {
  entry = state.ladder.entry(asked.season, asked.match_number)
  RequestView {
    id,
    season: asked.season,
    match_id: entry.played.id,
    player: asked.player,
    filed: asked.filed,
    reason: viewer.read(asked.reason),
    incident: asked.incident,
    status: status_of(state, asked, entry),
  }
}

// A request, as its match shows it.
pub data Summary { id: Text, player: Text, status: Status, incident: Text? }
pub Summary is Json { writes_null = true }

spec fn Summary.agrees_with(self, listed: RequestView) -> Bool {
  @player == listed.player and @status == listed.status and @incident == listed.incident
}

// The requests about a match that the viewer may read. `entry` is the match with that number.
pub fn about_match(
  state: State,
  viewer: Viewer,
  season: Str,
  number: Int,
  entry: Entry,
) -> List<Summary> {
  // Each is about that very match, and is just as the list of requests has it.
  claim if state.ladder.history.row((season, number)) == entry {
    every item in result {
      state.requests.row(item.id) is some(asked)
        and asked.season == season
        and asked.match_number == number
        and item.agrees_with(view(state, viewer, item.id, asked))
    }
  }

  // A player is only shown their own, and the game is shown none.
  claim if viewer.player() is some(own) {
    every item in result { item.player == own }
  }

  claim if viewer.is_game() { result.is_empty() }

  // Staff are shown every request that either of its players filed, and a player is shown theirs.
  claim every id: Text {
    if state.requests.row(id) is some(asked)
        and asked.season == season
        and asked.match_number == number
        and entry.played.involves(asked.player)
        and (viewer.is_staff() or viewer.player() == asked.player) {
      any item in result { item.id == id }
    }
  }

  filed_by(state, viewer, (season, number, entry.played.player), entry)
    + filed_by(state, viewer, (season, number, entry.played.opponent), entry)
}

// One player's request about a match, if they've filed one and the viewer may read it.
fn filed_by(
  state: State,
  viewer: Viewer,
  subject: (Text, Int, Text),
  entry: Entry,
) -> List<Summary> {
  if not viewer.may_read(subject.2) { return [] }
  state.requests.all_with_key(it => it.subject, subject).keys().map(id => {
    // A search does this for every match, so it doesn't copy the reason.
    state.requests.read(id, asked => Summary {
      id,
      player: asked.player,
      status: status_of(state, asked, entry),
      incident: asked.incident,
    }) else panic("an index only has the ids of rows")
  })
}

data NewRequest is Json { season: SeasonId, match_id: MatchId, reason: Remark }

fn create(caller: SignedIn<Text>, request: Request, new: NewRequest) -> Response {
  database.write(request, caller, (state, tx) => {
    viewer = access.viewer(state, tx.user_id)
    player = viewer.player() else fail access.not_allowed()
    if not state.takes_requests(new.season, tx.now) {
      fail error.conflict("The time to ask about that season has passed.", code: "too_late")
    }

    (match_number, entry) = error.found(state.ladder.find(new.season, new.match_id))
    if not entry.played.involves(player) {
      fail error.forbidden("You didn't play in that match.", code: "not_your_match")
    }

    if entry.annulled_by is not none {
      fail error.conflict("That match has been annulled.", code: "already_annulled")
    }

    id = tx.new_id()
    reason = Private<Remark>(player, new.reason)
    asked = MatchRequest { season: new.season, match_number, player, filed: tx.now, reason }
    if state.requests.has_conflict(id, asked) {
      fail error.conflict("You've already asked about that match.", code: "already_requested")
    }

    state.requests.insert(id, asked)
    Created(view(state, viewer, id, asked)).respond()
  })
}

data Search is http.Query {
  season: Text? = none,
  status: Status? = none,
  incident: Text? = none,
  from: Text = "",
  limit: PageSize = paging.usual_size,
}

fn list(caller: SignedIn<Text>, request: Request, search: Search) -> Page<RequestView> {
  database.read(request, state => page_for(state, caller.id, search))
}

fn page_for(state: State, member: Str, search: Search) -> Page<RequestView> {
  // A player is only shown their own, and nobody else but staff is shown any.
  claim fails == (state.roles.row(member) is none | some(:game))
  claim if succeeds and state.roles.row(member) is some(:player(own)) {
    every item in result.items { item.player == own }
  }

  viewer = access.viewer(state, member)
  Page(match viewer.scope(:review) {
    :own(player) => {
      rows = state.requests.all_with_key(it => it.player, player)
      rows.page(search.from, search.limit, (id, row) => search.show(state, viewer, id, row))
    }
    :everyone => {
      rows = state.requests.all()
      rows.page(search.from, search.limit, (id, row) => search.show(state, viewer, id, row))
    }
  })
}

// Returns none for a request that's another player's, or that the search leaves out.
fn Search.show(self, state: State, viewer: Viewer, id: Str, asked: MatchRequest) -> RequestView? {
  claim if result is some(shown) and viewer.player() is some(own) { shown.player == own }

  if viewer.is_rival_of(asked.player) { return none }
  if @season is some(season) and asked.season != season { return none }
  found = view(state, viewer, id, asked)
  if @status is some(status) and found.status != status { return none }
  if @incident is not none and found.incident != @incident { return none }
  found
}
