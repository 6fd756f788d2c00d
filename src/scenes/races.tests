// Requests that race or are repeated, and a server or a disk that fails.
import tasks
import server/scenarios { day, move_clock }
import /src/main { with_server }
import ./shared/bodies { LatLng, neighborhood_json, store_json }
import ./shared/steps {
  act, appoint, approve, earlier_objections, id_of, log_in, post_move, propose, propose_move,
  serve_notice, withdraw,
}
import ./shared/towns { Town, set_up_town }

with scenarios

test "when two administrators each take away the other's role, one is left" {
  with_server(() => {
    first = log_in("admin")
    both = [first, appoint(first, "kei", "administrator")]
    paths = both.map(person => "/people/{id_of(person)}/role")
    replies = simulate(
      only: [],
      () => tasks.map_index(2, i => both[i].put(paths[1 - i], `{"role":"member"}`)),
    )

    expect replies.map(reply => reply.status()).sorted() == [200, 403]
    expect both.map(it => it.get("/me").text_at("role")).sorted() == ["administrator", "member"]
  })
}

test "of two moves of one store and its closing, all at once, only one is saved" {
  with_server(() => {
    Town { hq, dev, store, .. } = set_up_town()
    replies = simulate(only: [], () => tasks.map_index(3, i => if i == 0 {
      hq.put(store, `{"closed_on":"2030-01-01"}`)
    } else {
      post_move(dev, store, floor_m2: 100)
    }))

    statuses = replies.map(reply => reply.status()).sorted()
    expect statuses == [200, 400, 400] or statuses == [201, 409, 409]
  })
}

test "when a move's withdrawal races an approval that needs it, only one of them counts" {
  with_server(() => {
    Town { hq, dev, ann, store, .. } = set_up_town()
    move = propose_move(dev, store, floor_m2: 100, LatLng(35.508, 139.5))
    _ = act(ann, serve_notice(dev, move), "consent")
    expect approve(hq, move).status() == 200

    // It takes half of Ann's sales if she stays.
    site = propose(dev, "Station", floor_m2: 100)
    (withdrawal, approval) =
      simulate(only: [], () => tasks.all(() => withdraw(dev, move), () => approve(hq, site)))
    expect [withdrawal.status(), approval.status()].sorted() == [200, 409]
  })
}

test "of two small sites approved at once, only one gets through without the owner's say" {
  with_server(() => {
    Town { hq, dev, .. } = set_up_town()
    sites = [propose(dev, "First", floor_m2: 6), propose(dev, "Second", floor_m2: 6)]
    statuses = simulate(only: [], () => tasks.map_index(2, i => approve(hq, sites[i]).status()))
    expect statuses.sorted() == [200, 409]
  })
}

test "when a late appeal races an approval, only one of them counts" {
  with_server(() => {
    Town { dev, .. } = set_up_town()
    site = propose(dev, "Station", floor_m2: 25)
    case = serve_notice(dev, site)
    move_clock(day * 31)
    (hq, ann) = (log_in("admin"), log_in("ann"))
    replies = simulate(only: [], () => tasks.map_index(2, i => if i == 0 {
      act(ann, case, "appeal")
    } else {
      approve(hq, site)
    }))

    expect replies.map(reply => reply.status()).sorted() == [200, 409]
    expect (hq.get(site).text_at("status") == "approved")
      == (hq.get(case).text_at("stage.name") == "notified")
  })
}

test "when an appeal races the approval of the same plan, the file says which came first" {
  with_server(() => {
    Town { dev, .. } = set_up_town()
    (first, second) = (propose(dev, "First", floor_m2: 25), propose(dev, "Second", floor_m2: 25))
    (case, _) = (serve_notice(dev, first), serve_notice(dev, second))
    move_clock(day * 31)
    (hq, ann) = (log_in("admin"), log_in("ann"))
    (appeal, approval) =
      simulate(only: [], () => tasks.all(() => act(ann, case, "appeal"), () => approve(hq, second)))

    expect appeal.status() == 200
    if approval.status() == 200 {
      expect approval.text_at("history.1.at") <= appeal.text_at("history.0.at")
      expect earlier_objections(hq.get("{second}/file")) == []
    } else {
      expect approval.text_at("error") == "blocked"
      expect earlier_objections(hq.get("{second}/file")) == [case]
    }
  })
}

test "a notice that races a change to the map is refused, or tells of the loss as it's saved" {
  with_server(() => {
    Town { hq, dev, ann, .. } = set_up_town()
    site = propose(dev, "Station", floor_m2: 25)
    (added, notices) = simulate(
      only: [],
      () => tasks.all(
        () => hq.post("/stores", store_json("Recent", opened_on: "2025-01-01")),
        () => dev.post("{site}/notices", ""),
      ),
    )

    if notices.status() == 409 {
      expect notices.text_at("error") == "map_changed"
        and ann.get("/cases").int_at("items.size") == 0
    } else {
      // Ids are in the order that changes were saved.
      was_added_first = added.text_at("id") < notices.text_at("served.0.id")
      expect notices.int_at("served.0.notice.impact.sales.today_yen")
        == if was_added_first { 500_000 } else { 1_000_000 }
    }
  })
}

test "a change in another town doesn't get a decision refused" {
  with_server(() => {
    Town { hq, dev, .. } = set_up_town()
    site = propose(dev, "Kiosk", floor_m2: 1)
    (added, decided) = simulate(
      only: [],
      () => tasks.all(
        () => hq.post("/neighborhoods", neighborhood_json(center: LatLng(35.6, 139.5))),
        () => approve(hq, site),
      ),
    )

    expect added.status() == 201 and decided.status() == 200
  })
}

test "a repeated notice or decision gets its first reply, even once the review is over" {
  with_server(() => {
    Town { hq, dev, ann, .. } = set_up_town()
    site = propose(dev, "Station", floor_m2: 25)
    (server, decider) =
      (dev.with_header("idempotency-key", "1"), hq.with_header("idempotency-key", "2"))
    case = serve_notice(server, site)
    _ = act(ann, case, "consent")
    decided = approve(decider, site)
    expect decided.status() == 200 and approve(decider, site).body == decided.body
    expect serve_notice(server, site) == case
  })
}

// This runs many times, with a crash, a power loss or a bad disk at each write and sync in turn.
test "whatever fails, an acknowledged appeal is kept, and a retry doesn't record it twice" {
  with_server(() => {
    Town { hq, dev, ann, .. } = set_up_town()
    site = propose(dev, "Station", floor_m2: 25)
    case = serve_notice(dev, site)
    keyed = ann.with_header("idempotency-key", "appeal")
    reply = simulate(() => act(keyed, case, "appeal"))
    if reply.end is :status(200) { expect ann.get(case).text_at("stage.name") == "appealed" }

    expect act(keyed, case, "appeal").status() == 200
    expect ann.get(case).int_at("history.size") == 1
    expect approve(hq, site).text_at("error") == "blocked"
  })
}
