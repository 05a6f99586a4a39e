// The routes by which staff review an incident. review.stet has the steps themselves.
import error
import json { Json }
import server/http { Request, Response, SignedIn }
import server/verbs { Verbs }
import ./access { signature }
import ./effect { Effect, PrizeMove }
import ./incident { Approval, Fault, Incident, Signature, Status }
import ./left_over_view
import ./names { MatchId, Remark, SeasonId }
import ./paging { Page, PageSize }
import ./readiness { Obstacle }
import ./review
import ./role { Seniority }
import ./state { State, database }

pub fn add_routes(edit router: http.Router<Text>) {
  router.write("POST /incidents", open)
  router.read("GET /incidents", list)
  router.read("GET /incidents/:id", show)
  router.write("POST /incidents/:id/requests", group_requests)
  router.write("POST /incidents/:id/rejection", reject)

  // These take long lists, or replay a season.
  router.with(http.Options { max_body: 1 << 20, cpu: 30s }, group => {
    group.write("POST /incidents/:id/confirmation", confirm)
    group.read("GET /incidents/:id/effect", show_effect)
    group.write("POST /incidents/:id/approvals", approve)
    group.write("POST /incidents/:id/annulment", annul)
  })
}

data Heading is Json { id: Text, season: Text, summary: Text, status: Status }

type WantedStatus = open | confirmed | annulled | rejected | undecided

table covers(wanted: WantedStatus, status: Status) -> Bool {
  :open or :undecided      | :open      => true
  :confirmed or :undecided | :confirmed => true
  :annulled                | :annulled  => true
  :rejected                | :rejected  => true
  _                        | _          => false
}

data Search is http.Query {
  season: Text? = none,
  status: WantedStatus? = none,
  from: Text = "",
  limit: PageSize = paging.usual_size,
}

fn list(caller: SignedIn<Text>, request: Request, search: Search) -> Page<Heading> {
  database.read(request, state => {
    access.permit(state, caller.id, :review)
    Page(state.incidents.all().page(search.from, search.limit, (id, found) => {
      if search.season is some(season) and found.season != season { return none }
      if search.status is some(wanted) and not covers(wanted, found.status()) { return none }
      Heading { id, season: found.season, summary: found.summary, status: found.status() }
    }))
  })
}

data IncidentView is Json {
  id: Text,
  season: Text,
  summary: Text,
  status: Status,
  opened: Signature,
  requests: Int,
  confirmation: ConfirmationView?,
  approvals: List<Approval>,
  closed: EndingView?,
}

data ConfirmationView { signed: Signature, fault: Fault, matches: List<MatchId> }
data EndingView { signed: Signature, reason: Text? }

fn view(state: State, id: Str) -> IncidentView {
  found = error.found(state.incidents.get(id))
  IncidentView {
    id,
    season: found.season,
    summary: found.summary,
    status: found.status(),
    opened: found.opened,
    requests: state.requests.count_by(it => it.incident, id),
    confirmation: found.confirmation.map(it => ConfirmationView {
      signed: it.signed,
      fault: it.fault,
      matches: it.matches.map(number => state.ladder.entry(found.season, number).played.id),
    }),
    approvals: found.approvals,
    closed: match found.ending {
      some(:annulled(signed)) => EndingView { signed, reason: none }
      some(:rejected(signed, reason)) => EndingView { signed, reason }
      none => none
    },
  }
}

fn show(caller: SignedIn<Text>, request: Request, id: Str) -> IncidentView {
  database.read(request, state => {
    access.permit(state, caller.id, :review)
    view(state, id)
  })
}

data NewIncident is Json { season: SeasonId, summary: Remark }

fn open(caller: SignedIn<Text>, request: Request, new: NewIncident) -> Response {
  database.write(request, caller, (state, tx) => {
    id = tx.new_id()
    review.open(edit state, signature(tx), id, new.season, new.summary)
    http.json_of(201, view(state, id))
  })
}

type RequestIds = List<Text> where 1 <= it.size <= 1_000
data Grouping is Json { requests: RequestIds }

fn group_requests(caller: SignedIn<Text>, request: Request, id: Str, sent: Grouping) -> Response {
  database.write(request, caller, (state, tx) => {
    review.group(edit state, signature(tx), id, sent.requests)
    http.json_of(200, view(state, id))
  })
}

type MatchIds = List<MatchId> where 1 <= it.size <= 10_000
data Findings is Json { fault: Fault, matches: MatchIds }

fn confirm(caller: SignedIn<Text>, request: Request, id: Str, sent: Findings) -> Response {
  database.write(request, caller, (state, tx) => {
    review.confirm(edit state, signature(tx), id, sent.fault, sent.matches)
    http.json_of(200, view(state, id))
  })
}

data EffectView {
  needs: Seniority,
  obstacle: Obstacle?,
  changes: Effect,
  left_over: List<left_over_view.InEffect>,
}

EffectView is Json { writes_null = true }

// Shows what the annulment would do now, or what it did.
fn show_effect(caller: SignedIn<Text>, request: Request, id: Str) -> EffectView {
  now = Clock.now()
  database.read(request, state => {
    access.permit(state, caller.id, :review)
    if state.effects.get(id) is some(done) {
      return EffectView { needs: done.needs(), obstacle: none, changes: done, left_over: [] }
    }

    changes = review.preview(state, state.undecided(id))
    assessed = readiness.assess(state, id, changes, now)
    viewer = access.viewer(state, caller.id)
    left_over = left_over_view.in_effect(state, viewer, assessed.for_approver)
    EffectView { needs: assessed.needs, obstacle: assessed.obstacle, changes, left_over }
  })
}

data Agreement is Json { prizes: List<PrizeMove>, left_over: List<Text> = [] }

fn approve(caller: SignedIn<Text>, request: Request, id: Str, sent: Agreement) -> Response {
  database.write(request, caller, (state, tx) => {
    review.approve(edit state, edit tx, id, sent.prizes, sent.left_over)
    http.json_of(200, view(state, id))
  })
}

fn annul(caller: SignedIn<Text>, request: Request, id: Str) -> Response {
  database.write(request, caller, (state, tx) => {
    review.annul(edit state, signature(tx), id)
    http.json_of(200, view(state, id))
  })
}

data Rejection is Json { reason: Remark }

fn reject(caller: SignedIn<Text>, request: Request, id: Str, sent: Rejection) -> Response {
  database.write(request, caller, (state, tx) => {
    review.reject(edit state, signature(tx), id, sent.reason)
    http.json_of(200, view(state, id))
  })
}
