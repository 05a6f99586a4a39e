// The routes for notices, objections and rulings.
import error
import json { Json }
import server/http { Request, Response, SignedIn }
import server/private_rows { Private }
import server/verbs { Verbs }
import ./access { Viewer }
import ./disputes
import ./effect { PrizeMove }
import ./incident { Status }
import ./left_over_view
import ./names { Remark }
import ./notice { Notice, Ruling, Verdict }
import ./objections
import ./paging { Page, PageSize }
import ./state { State, database }

pub fn add_routes(edit router: http.Router<Text>) {
  router.read("GET /notices", list)
  router.write("POST /notices/:id/objection", object)
  router.write("POST /notices/:id/ruling", rule_on)
}

data NoticeView is Json {
  id: Text,
  season: Text,
  incident: Text,
  incident_status: Status,
  loss: PrizeMove,
  issued: Moment,
  deadline: Moment,
  objection: ObjectionView?,
  ruling: Ruling?,
  left_over: List<left_over_view.OnNotice>?,
}

data ObjectionView { at: Moment, statement: Remark, ruling: Ruling? }

fn view(state: State, viewer: Viewer, id: Str, given: Notice) -> NoticeView {
  // Nothing is shown as a player's objection but the words that they saved as one.
  claim if result.objection is some(shown) { objects_with(given, shown.statement) }
  claim if result.left_over is some(items) {
    every item in items {
      disputes.is_left_over(state, item.notice, given.incident, given.loss.player)
        and state.notices.row(item.notice) is some(other)
        and objects_with(other, item.statement)
        and item.ruling == other.ruling
    }
  }

  // A list calls this for every notice, so it doesn't copy the incident.
  (season, incident_status) = state.incidents.read(given.incident, it => (it.season, it.status()))
    else panic("a stored id names an incident, and none is removed")

  NoticeView {
    id,
    season,
    incident: given.incident,
    incident_status,
    loss: given.loss,
    issued: given.issued,
    deadline: given.deadline,
    objection: objection_view(viewer, given),
    ruling: if viewer.may_read(given.loss.player) { given.ruling } else { none },
    left_over: left_over_on(state, viewer, given),
  }
}

spec fn objects_with(given: Notice, words: Remark) -> Bool {
  given.objection?.statement is some(saved) and saved == Private<Remark>(saved.owner, words)
}

spec fn NoticeView.hides_dispute(self) -> Bool {
  @objection is none and @ruling is none and @left_over is none
}

fn objection_view(viewer: Viewer, given: Notice) -> ObjectionView? {
  objection = try given.objection
  statement = try viewer.read(objection.statement)
  ObjectionView { at: objection.at, statement, ruling: given.ruling }
}

fn left_over_on(state: State, viewer: Viewer, given: Notice) -> List<left_over_view.OnNotice>? {
  if not viewer.may_read(given.loss.player) { return none }
  ids = disputes.left_over_of_player(state, given.incident, given.loss.player)
  left_over_view.on_notice(state, viewer, ids)
}

data Search is http.Query {
  incident: Text? = none,
  from: Text = "",
  limit: PageSize = paging.usual_size,
}

// Returns none for a notice that's another player's, or that the search leaves out.
fn Search.show(self, state: State, viewer: Viewer, id: Str, given: Notice) -> NoticeView? {
  claim if result is some(shown) and viewer.player() is some(own) { shown.loss.player == own }
  claim if result is some(shown) and viewer.is_game() { shown.hides_dispute() }

  if viewer.is_rival_of(given.loss.player) { return none }
  if @incident is some(wanted) and given.incident != wanted { return none }
  view(state, viewer, id, given)
}

fn list(caller: SignedIn<Text>, request: Request, search: Search) -> Page<NoticeView> {
  database.read(request, state => page_for(state, caller.id, search))
}

fn page_for(state: State, member: Str, search: Search) -> Page<NoticeView> {
  // A player is only shown their own, and the game is shown no objection or ruling.
  claim fails == (state.roles.row(member) is none)
  claim if succeeds and state.roles.row(member) is some(:player(own)) {
    every item in result.items { item.loss.player == own }
  }

  claim if succeeds and state.roles.row(member) is some(:game) {
    every item in result.items { item.hides_dispute() }
  }

  viewer = access.viewer(state, member)
  Page(match viewer.scope(:see_notices) {
    :own(player) => {
      rows = state.notices.all_with_key(it => it.player, player)
      rows.page(search.from, search.limit, (id, row) => search.show(state, viewer, id, row))
    }
    :everyone => {
      rows = state.notices.all()
      rows.page(search.from, search.limit, (id, row) => search.show(state, viewer, id, row))
    }
  })
}

fn reply_with(state: State, viewer: Viewer, id: Str) -> Response {
  http.json_of(200, view(state, viewer, id, error.found(state.notices.get(id))))
}

data NewObjection is Json { statement: Remark }

fn object(caller: SignedIn<Text>, request: Request, id: Str, new: NewObjection) -> Response {
  database.write(request, caller, (state, tx) => {
    viewer = access.viewer(state, tx.user_id)
    objections.object(edit state, viewer, tx.now, id, new.statement)
    reply_with(state, viewer, id)
  })
}

data NewRuling is Json { verdict: Verdict, reason: Remark }

fn rule_on(caller: SignedIn<Text>, request: Request, id: Str, new: NewRuling) -> Response {
  database.write(request, caller, (state, tx) => {
    objections.rule_on(edit state, access.signature(tx), id, new.verdict, new.reason)
    reply_with(state, access.viewer(state, tx.user_id), id)
  })
}
