// The rules on how a site goes from its proposal to its opening, and who takes it there.
import server/saved_state { Tx }
import /src/access { Viewer }
import /src/sites { Site, may_follow }
import /src/state { State }

pub fn enforce(before: State, after: State, writer: Viewer, edit tx: Tx) {
  var kept = tx.keeps_rule(
    "a site keeps its plan and history, and only moves forward",
    sites_only_go_forward(before, after),
  )
  proved require kept

  kept = tx.keeps_rule(
    "only the chain proposes a site, or moves it on",
    chain_handles_sites(before, after, writer),
  )
  proved require kept

  counted_once = opened_sites_are_stores(before, after)
  tx.guard_rule("a site is a store just when it has opened", counted_once)
  if not tx.skips_proof {
    proved require if before.keeps_shops_apart() { counted_once }
  }

  tx.guard_rule(
    "a developer has at most 10,000 sites",
    is_within_quota(before, after, tx.user_id),
    message: "You have too many sites.",
  )
}

fn sites_only_go_forward(before: State, after: State) -> Bool {
  after.sites.all_changes(before.sites, (_, earlier, later) => match (earlier, later) {
    (_, none) => false
    (none, some(new)) => new.status == :under_review
    (some(was), some(new)) => new.plan == was.plan
      and new.developer == was.developer
      and may_follow(was.status, new.status)
      and adds_one(was.history, new.history)
  })
}

pub fn adds_one<T: Equal>(earlier: [T], later: [T]) -> Bool {
  later.size == earlier.size + 1 and later[..earlier.size] == earlier
}

fn chain_handles_sites(before: State, after: State, writer: Viewer) -> Bool {
  after.sites.all_changes(before.sites, (_, _, later) => {
    later is some(site) and speaks_for_chain(writer, site)
  })
}

// This doesn't ask `Viewer.handles`, so that the rules would notice a slip there.
pub fn speaks_for_chain(writer: Viewer, site: Site) -> Bool {
  writer.may(:decide) or (writer.may(:propose) and site.developer == writer.id)
}

fn opened_sites_are_stores(before: State, after: State) -> Bool {
  after.stores.all_changes(before.stores, (id, _, _) => is_one_shop(after, id))
    and after.sites.all_changes(before.sites, (id, _, _) => is_one_shop(after, id))
}

fn is_one_shop(state: State, id: Str) -> Bool {
  site = state.sites.get(id) else return true
  state.stores.has(id) == (site.status == :opened and site.plan.replaces is none)
}

fn is_within_quota(before: State, after: State, developer: Str) -> Bool {
  count = after.sites.count_by(it => it.developer, developer)
  count <= 10_000 or count <= before.sites.count_by(it => it.developer, developer)
}
