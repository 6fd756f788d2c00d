// Accounts, their roles and their passwords.
import server/scenarios { anonymous }
import /src/access { Role }
import /src/main { with_server }
import ./shared/bodies { NewContract, contracts_json, store_json }
import ./shared/steps {
  act, appoint, approve, contract_for, log_in, newest_case, propose, reject, restart, serve_notice,
  serve_notices, set_role, sign_up,
}
import ./shared/towns { Town, set_up_town }

with scenarios

test "headquarters gives and takes away roles, but not its own" {
  with_server(() => {
    admin = log_in("admin")
    (hq, ann) = (appoint(admin, "hq", "headquarters"), sign_up("ann"))
    expect set_role(ann, ann, "developer").status() == 403
    expect ann.get("/people").status() == 403
    expect hq.get("/people").text_at("items.2.role") == "member"

    expect set_role(hq, ann, "developer").text_at("role") == "developer"
    expect ann.get("/neighborhoods").status() == 200
    expect set_role(hq, ann, "member").status() == 200
    expect ann.get("/neighborhoods").status() == 403

    expect set_role(hq, hq, "panel").status() == 403
    expect set_role(hq, ann, "administrator").status() == 403
    expect hq.put("/people/nobody/role", `{"role":"panel"}`).status() == 404
  })
}

test "an administrator takes away another's access, from their next request" {
  with_server(() => {
    Town { hq: first, dev, .. } = set_up_town()
    (kei, hq) = (appoint(first, "kei", "administrator"), appoint(first, "hq", "headquarters"))
    file = "{propose(dev, "Station", floor_m2: 25)}/file"
    for refused in [set_role(kei, kei, "member"), set_role(hq, kei, "member")] {
      expect refused.status() == 403 and refused.text_at("error") == "outranked"
    }

    expect first.get(file).status() == 200
    expect set_role(kei, first, "member").status() == 200
    expect first.get("/people").status() == 403 and first.get(file).status() == 404

    restart()
    expect first.get("/me").text_at("role") == "member"
    expect log_in("admin").get("/people").status() == 403
  })
}

test "each role can be taken away by someone, and nobody changes their own" {
  (own, theirs) = (each(Role.all), each(Role.all))
  with_server(() => {
    admin = log_in("admin")
    (kei, mio) = (appoint(admin, "kei", own.name), appoint(admin, "mio", theirs.name))
    for new in Role.all {
      is_allowed = own is :administrator
        or (own is :headquarters
          and theirs is not :headquarters | :administrator
          and new is not :administrator)
      expect set_role(kei, kei, new.name).status() == 403
      expect set_role(kei, mio, new.name).status() == if is_allowed { 200 } else { 403 }
      expect mio.get("/me").text_at("role") == if is_allowed { new.name } else { theirs.name }
      expect set_role(admin, mio, theirs.name).status() == 200
    }
  })
}

test "a new password ends the old sessions" {
  with_server(() => {
    ann = sign_up("ann")
    changed =
      ann.put("/me/password", `{"old_password":"ann password","new_password":"another one"}`)
    expect ann.get("/me").status() == 401
    expect anonymous().with_login(changed).get("/me").text_at("name") == "ann"
  })
}

// ## An owner's role gives them nothing

test "an owner can't use any role to read or end another owner's case" {
  role = each("panel", "developer", "headquarters")
  with_server(() => {
    Town { hq, dev, ann, judge, store } = set_up_town()
    (site, bo) = (propose(dev, "Station", floor_m2: 100), appoint(hq, "bo", role))
    bos_site = if role == "developer" { propose(bo, "Bo's own", floor_m2: 100) } else { site }
    bos_store = hq.post("/stores", store_json("Next door", [contract_for(bo)])).text_at("id")
    expect serve_notices(dev, site).size == 2
    case = newest_case(ann)
    expect act(ann, case, "appeal").status() == 200

    // Bo's case outlasts his contract, and so does his interest in the site.
    for has_contract in [true, false] {
      contracts: List<NewContract> = if has_contract { [contract_for(bo)] } else { [] }
      expect hq.put("/stores/{bos_store}", store_json("Next door", contracts)).status() == 200
      expect bo.get(case).status() == 404 and act(bo, case, "uphold").status() == 404
      expect bo.get("/appeals").text_at("error") == "is_owner"
      expect bo.get(store).status() == 404
      for part in ["estimate", "cases", "file"] {
        expect bo.get("{bos_site}/{part}").status() == 404
      }

      expect reject(bo, site).status() == 403
    }

    bos_case = newest_case(bo)
    expect act(bo, bos_case, "consent").status() == 200
    expect act(judge, case, "dismiss").status() == 200
  })
}

test "an owner at headquarters can't choose who sits on the panel" {
  with_server(() => {
    Town { hq, dev, ann, judge, .. } = set_up_town()
    case = serve_notice(dev, propose(dev, "Station", floor_m2: 25))
    _ = act(ann, case, "appeal")
    (bo, alias) = (appoint(hq, "bo", "headquarters"), sign_up("alias"))
    expect hq.post("/stores", store_json("Next door", [contract_for(bo)])).status() == 201

    expect set_role(bo, alias, "panel").status() == 403
    expect set_role(bo, judge, "member").status() == 403
    expect bo.get("/people").text_at("error") == "is_owner"
    expect alias.get(case).status() == 404 and judge.get(case).status() == 200
  })
}

test "a contract suspends its owner's role before any notice, until it's corrected" {
  with_server(() => {
    Town { hq, dev, ann, judge, .. } = set_up_town()
    case = serve_notice(dev, propose(dev, "Station", floor_m2: 25))
    _ = act(ann, case, "appeal")
    keyed = judge.with_header("idempotency-key", "ruling")
    expect act(keyed, case, "dismiss").status() == 200

    id = hq.post("/stores", store_json("Next door", [contract_for(judge)])).text_at("id")
    expect judge.get(case).status() == 404
    expect act(keyed, case, "dismiss").text_at("error") == "already_done"
    expect hq.put("/stores/{id}", store_json("Next door")).status() == 200
    expect judge.get(case).status() == 200
  })
}

test "no contract makes an administrator an owner, so someone can always correct one" {
  with_server(() => {
    Town { hq: admin, dev, store, .. } = set_up_town()
    (deputy, site) = (appoint(admin, "deputy", "headquarters"), propose(dev, "Kiosk", floor_m2: 1))
    expect approve(admin, site).status() == 200
    contracts: List<NewContract> = [contract_for(admin)]
    for sender in [admin, deputy] {
      expect sender.put(store, store_json("Corner", contracts)).status() == 400
      expect sender.post("/stores", store_json("Next door", contracts)).status() == 400
      expect sender.post("{site}/opening", contracts_json(contracts)).status() == 400
    }

    expect deputy.put(store, store_json("Corner", [contract_for(deputy)])).status() == 200
    expect deputy.put(store, store_json("Corner")).text_at("error") == "is_owner"
    expect admin.put(store, store_json("Corner")).status() == 200
    expect deputy.get("/neighborhoods").status() == 200
  })
}

test "an owner who is made an administrator gains nothing, and keeps their contract" {
  with_server(() => {
    Town { hq, ann, store, .. } = set_up_town()
    expect set_role(hq, ann, "administrator").status() == 200
    expect ann.get("/people").text_at("error") == "is_owner"
    expect hq.put(store, store_json("Corner", [contract_for(ann, threshold_percent: 5)])).status()
      == 200
  })
}
