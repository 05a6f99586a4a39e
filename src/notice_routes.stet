// The routes for notices, objections and rulings.
import error
import json { Json }
import server/http { Request, Response, SignedIn }
import server/verbs { Verbs }
import ./access { Viewer }
import ./effect { PrizeMove }
import ./incident { Status }
import ./names { Remark }
import ./notice { Notice, Ruling, Verdict }
import ./objections
import ./paging { Page, PageSize }
import ./state { State, database }

pub fn add_routes(edit router: http.Router<Text>) {
  router.read("GET /notices", list)
  router.write("POST /notices/:id/objection", object)
  router.write("POST /notices/:id/ruling", rule_on)
}

data NoticeView is Json {
  id: Text,
  season: Text,
  incident: Text,
  incident_status: Status,
  loss: PrizeMove,
  issued: Moment,
  deadline: Moment,
  objection: ObjectionView?,
}

data ObjectionView { at: Moment, statement: Text, ruling: Ruling? }

fn view(state: State, viewer: Viewer, id: Str) -> NoticeView {
  given = error.found(state.notices.get(id))
  cause = state.incident(given.incident)
  NoticeView {
    id,
    season: cause.season,
    incident: given.incident,
    incident_status: cause.status(),
    loss: given.loss,
    issued: given.issued,
    deadline: given.deadline,
    objection: objection_view(viewer, given),
  }
}

fn objection_view(viewer: Viewer, given: Notice) -> ObjectionView? {
  objection = try given.objection
  statement = try viewer.read(objection.statement)
  ObjectionView { at: objection.at, statement, ruling: objection.ruling }
}

data Search is http.Query {
  incident: Text? = none,
  from: Text = "",
  limit: PageSize = paging.usual_size,
}

fn Search.keep(self, take found: NoticeView) -> NoticeView? {
  if @incident is some(id) and found.incident != id { none } else { found }
}

fn list(caller: SignedIn<Text>, request: Request, search: Search) -> Page<NoticeView> {
  database.read(request, state => {
    viewer = access.viewer(state, caller.id)
    Page(match viewer.scope(:see_notices) {
      :own(player) => {
        rows = state.notices.all_with_key(it => it.player, player)
        rows.page(search.from, search.limit, (id, _) => search.keep(view(state, viewer, id)))
      }
      :everyone => {
        rows = state.notices.all()
        rows.page(search.from, search.limit, (id, _) => search.keep(view(state, viewer, id)))
      }
    })
  })
}

data NewObjection is Json { statement: Remark }

fn object(caller: SignedIn<Text>, request: Request, id: Str, new: NewObjection) -> Response {
  database.write(request, caller, (state, tx) => {
    viewer = access.viewer(state, tx.user_id)
    objections.object(edit state, viewer, tx.now, id, new.statement)
    http.json_of(200, view(state, viewer, id))
  })
}

data NewRuling is Json { verdict: Verdict, reason: Remark }

fn rule_on(caller: SignedIn<Text>, request: Request, id: Str, new: NewRuling) -> Response {
  database.write(request, caller, (state, tx) => {
    ruling = Ruling { signed: access.signature(tx), verdict: new.verdict, reason: new.reason }
    objections.rule_on(edit state, id, ruling)
    http.json_of(200, view(state, access.viewer(state, tx.user_id), id))
  })
}
