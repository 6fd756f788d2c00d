// The routes by which owners get notice of a site, and have their say.
import format
import json { Json }
import time { Date }
import server/http { Request, Response, SignedIn }
import server/saved_state { Tx }
import server/verbs { Verbs }
import ./access
import ./breakdown { Breakdown, breakdown_of }
import ./calendar
import ./cases { Action, Case, Entry, Notice, Stage, Statement }
import ./forecast { forecast_for }
import ./limits
import ./markets { Proposal }
import ./objections
import ./replies { Listing, Paging, listing }
import ./review
import ./silence { silence_in }
import ./sites { Plan, Site, Status }
import ./state { State, database }

pub fn add_routes(edit router: http.Router<Text>) {
  router.with(limits.city_sized, group => group.write("POST /sites/:id/notices", serve_notices))
  router.read("GET /sites/:id/cases", list_for_site)
  router.read("GET /cases", list_own)
  router.read("GET /cases/:id", show)
  router.read("GET /cases/:id/neighborhoods", show_neighborhoods)

  // allow(mass-assignment): an Action is just the part of an entry that its sender chooses.
  router.write("POST /cases/:id/actions", act)
  router.read("GET /appeals", list_appeals)
}

// What an owner may know of the site.
pub data SiteSummary { id: Text, plan: Plan, status: Status }

pub data CaseReply is Json {
  id: Text,
  site: SiteSummary,
  notice: Frozen<Notice>,
  stage: Stage,
  history: Frozen<List<Entry>>,
}

fn reply_of(id: Str, case: Case, site: Site) -> CaseReply {
  summary = SiteSummary { id: case.site, plan: site.plan, status: site.status }
  CaseReply { id, site: summary, notice: case.notice, stage: case.stage, history: case.history }
}

data Served is Json { served: List<CaseReply> }

fn serve_notices(caller: SignedIn<Text>, request: Request, id: Str) -> Response {
  forecast = forecast_for(request, caller, id)
  database.write(request, caller, (state, tx) => {
    site = access.site(state, access.writer_for(state, tx), id)
    served = review.serve_notices(edit state, edit tx, id, site, forecast)
    http.json_of(200, Served {
      served: served.map(((case_id, case)) => reply_of(case_id, case, site)),
    })
  })
}

fn list_for_site(
  caller: SignedIn<Text>,
  request: Request,
  id: Str,
  paging: Paging,
) -> Listing<CaseReply> {
  database.read(request, state => site_cases_for(state, caller, id, paging))
}

pub fn site_cases_for(
  state: State,
  caller: SignedIn<Text>,
  id: Str,
  paging: Paging,
) -> Listing<CaseReply> {
  site = access.site(state, access.viewer_for(state, caller), id)
  rows = state.cases.all_with_key(it => it.site, id)
  listing(rows.page(paging.from, paging.limit, (case_id, case) => reply_of(case_id, case, site)))
}

// Newest first, so that a new notice isn't missed behind old ones.
fn list_own(caller: SignedIn<Text>, request: Request, paging: Paging) -> Listing<CaseReply> {
  database.read(request, state => cases_for(state, caller, paging))
}

fn cases_for(state: State, caller: SignedIn<Text>, paging: Paging) -> Listing<CaseReply> {
  claim every item in result.items {
    state.cases.row(item.id) is some(case)
      and case.notice.impact.contract.owner == caller.id
      and (item.notice, item.stage, item.history) == (case.notice, case.stage, case.history)
  }

  rows = state.cases.all_with_key(it => it.owner, caller.id).reversed()
  page = rows.page(paging.from, paging.limit, (id, case) => (id, case))
  prove every (id, case) in page.items { state.cases.row(id) == case and case.owner() == caller.id }
  Listing {
    items: page.items.map(((id, case)) => reply_of(id, case, state.site_of(case))),
    next: page.next,
  }
}

pub data CaseDetail is Json { case: format.Flat<CaseReply>, earlier_objections: List<Text> }

fn show(caller: SignedIn<Text>, id: Str) -> CaseDetail { case_for(database.state(), caller, id) }

pub fn case_for(state: State, caller: SignedIn<Text>, id: Str) -> CaseDetail {
  (case, _) = access.case(state, access.viewer_for(state, caller), id)
  CaseDetail {
    case: format.Flat(reply_of(id, case, state.site_of(case))),
    earlier_objections: objections.of_case(state, case),
  }
}

fn show_neighborhoods(caller: SignedIn<Text>, request: Request, id: Str) -> Breakdown {
  day = calendar.day_of(Clock.now())
  database.read(request, state => neighborhoods_for(state, caller, id, day))
}

pub fn neighborhoods_for(state: State, caller: SignedIn<Text>, id: Str, day: Date) -> Breakdown {
  (case, party) = access.case(state, access.viewer_for(state, caller), id)
  site = state.site_of(case)
  site.check_under_review()
  access.check_sees_store_on(state, case, party, day)
  breakdown_of(state, Proposal { id: case.site, plan: site.plan, day }, case.store(), case.owner())
}

pub data NewEntry is Json { action: format.Flat<Action>, statement: Statement = "" }

fn act(caller: SignedIn<Text>, request: Request, id: Str, new: NewEntry) -> Response {
  database.write(request, caller, (state, tx) => http.json_of(200, act_on(edit state, tx, id, new)))
}

pub fn act_on(edit state: State, tx: Tx, id: Str, new: NewEntry) -> CaseReply {
  (found, party) = access.case(state, access.writer_for(state, tx), id)
  site = state.site_of(found)
  site.check_under_review()
  var case = found
  entry = Entry {
    by: tx.user_id,
    party,
    at: tx.now,
    did: new.action.value,
    statement: new.statement,
  }

  earlier = objections.of_cases(state, [found])
  case.record(entry, silence_in(found, calendar.day_of(tx.now), earlier, site.plan.replaces))

  state.cases.put(id, case)
  reply_of(id, case, site)
}

fn list_appeals(caller: SignedIn<Text>, request: Request, paging: Paging) -> Listing<CaseReply> {
  database.read(request, state => appeals_for(state, caller, paging))
}

// The appeals that the caller could rule on, oldest case first.
pub fn appeals_for(state: State, caller: SignedIn<Text>, paging: Paging) -> Listing<CaseReply> {
  viewer = access.viewer_for(state, caller)
  viewer.permit(:rule)
  rows = state.cases.all_with_key(it => it.appealed, true)
  listing(rows.page(paging.from, paging.limit, (id, case) => {
    site = state.site_of(case)
    if site.status is not :under_review or viewer.party_to(case, site) != :panel { return none }
    reply_of(id, case, site)
  }))
}
