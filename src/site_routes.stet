// The routes by which developers propose sites, and headquarters decides on them.
import json { Json }
import time { Date }
import server/http { Created, Reply, Request, Response, SignedIn }
import server/verbs { Verbs }
import ./access
import ./calendar
import ./cases { Statement }
import ./decision_file { DecisionFile, file_of }
import ./estimate { Estimate, estimate_of }
import ./forecast { forecast_for }
import ./limits
import ./markets { Proposal }
import ./moves
import ./replies { Listing, Paging, WithId, listing, with_id }
import ./review { Verdict }
import ./sites { Plan, Site }
import ./state { State, database }

pub fn add_routes(edit router: http.Router<Text>) {
  // allow(mass-assignment): a Plan is just the part of a site that its developer chooses.
  router.write("POST /sites", propose)
  router.read("GET /sites", list)
  router.read("GET /sites/:id", show)
  router.write("POST /sites/:id/withdraw", withdraw)
  router.with(limits.city_sized, group => {
    group.read("GET /sites/:id/estimate", show_estimate)
    group.write("POST /sites/:id/decision", decide)
    group.with(limits.file_stream, slow => slow.stream("GET /sites/:id/file", send_file))
  })
}

fn propose(caller: SignedIn<Text>, request: Request, plan: Plan) -> Response {
  database.write(request, caller, (state, tx) => {
    access.writer_for(state, tx).permit(:propose)
    moves.check_plan(state, plan)
    (id, site) = (state.new_shop_id(edit tx), Site(plan, tx.user_id, tx.now))
    state.sites.insert(id, site)
    Created(with_id(id, site)).respond()
  })
}

fn list(caller: SignedIn<Text>, request: Request, paging: Paging) -> Listing<WithId<Site>> {
  database.read(request, state => sites_for(state, caller, paging))
}

pub fn sites_for(state: State, caller: SignedIn<Text>, paging: Paging) -> Listing<WithId<Site>> {
  viewer = access.viewer_for(state, caller)
  listing(
    if viewer.may(:decide) {
      state.sites.all().page(paging.from, paging.limit, (id, site) => with_id(id, site))
    } else {
      viewer.permit(:propose)
      own = state.sites.all_with_key(it => it.developer, viewer.id)
      own.page(paging.from, paging.limit, (id, site) => with_id(id, site))
    }
  )
}

fn show(caller: SignedIn<Text>, id: Str) -> WithId<Site> {
  with_id(id, site_for(database.state(), caller, id))
}

pub fn site_for(state: State, caller: SignedIn<Text>, id: Str) -> Site {
  access.site(state, access.viewer_for(state, caller), id)
}

fn show_estimate(caller: SignedIn<Text>, request: Request, id: Str) -> Estimate {
  claim if succeeds {
    any estimate_of(state, proposal) returned estimate {
      estimate == result
        and proposal.id == id
        and state.sites.row(id) is some(site)
        and site.plan == proposal.plan
        and site.status == :under_review
        and any Clock.now() returned now { proposal.day == calendar.day_of(now) }
    }
  }

  day = calendar.day_of(Clock.now())
  database.read(request, state => estimate_for(state, caller, id, day))
}

pub fn estimate_for(state: State, caller: SignedIn<Text>, id: Str, day: Date) -> Estimate {
  site = site_for(state, caller, id)
  site.check_under_review()
  estimate_of(state, Proposal { id, plan: site.plan, day })
}

// It's a stream, since a file can be too large for one reply's memory.
fn send_file(caller: SignedIn<Text>, edit out: http.Stream, request: Request, id: Str) {
  claim before DecisionFile.write_json(sent, _) {
    any file_of(state, site_id, site, day) returned file {
      identical(file, sent)
        and site_id == id
        and state.sites.row(id) == site
        and any Clock.now() returned now { day == calendar.day_of(now) }
    }
  }

  day = calendar.day_of(Clock.now())
  file = database.read(request, state => file_for(state, caller, id, day))
  out.send_with(http.json(200, ""), to => file.write_json(chunk => to.add(chunk)))
}

// This checks who is asking. It's apart from the route so that src/privacy.stet can call it.
pub fn file_for(state: State, caller: SignedIn<Text>, id: Str, day: Date) -> DecisionFile {
  file_of(state, id, site_for(state, caller, id), day)
}

fn withdraw(caller: SignedIn<Text>, request: Request, id: Str) -> Response {
  database.write(request, caller, (state, tx) => {
    var site = access.site(state, access.writer_for(state, tx), id)
    moves.check_withdrawal(state, id, site)
    site.move_to(:withdrawn, tx.user_id, tx.now)
    state.sites.put(id, site)
    http.json_of(200, with_id(id, site))
  })
}

data NewDecision is Json { verdict: Verdict, statement: Statement = "" }

fn decide(caller: SignedIn<Text>, request: Request, id: Str, new: NewDecision) -> Response {
  forecast = forecast_for(request, caller, id)
  database.write(request, caller, (state, tx) => {
    access.writer_for(state, tx).permit(:decide)
    site = review.decide(edit state, edit tx, id, new.verdict, new.statement, forecast)
    http.json_of(200, with_id(id, site))
  })
}
