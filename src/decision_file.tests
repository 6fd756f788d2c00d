import tasks
import ./cases { Entry }
import ./decision { Decision }
import ./geo { Position }
import ./impact { Neighbor }
import ./samples { date, loss_of }
import ./sites { Plan }

const plan = Plan {
  name: "Station",
  position: Position { latitude: 35.0, longitude: 139.0 },
  floor_m2: 1,
}

const site = Site(plan, "dev", Moment.epoch())

// The parts of a site's record that grow with its city, its rounds of notices or its negotiations.
type Part = notices | histories | estimate

// A decided site with 100 cases, whose record has some 40 MB in that part.
fn with_large(part: Part) -> State {
  var state = State {}, large = loss_of(10)
  large.recent_openings = List.filled(600, Neighbor { id: "other", name: "店".repeat(200) })
  for at in 0..100 {
    var case =
      Case("site", if part is :notices { large } else { loss_of(10) }, "dev", Moment.epoch())
    for _ in 0..if part is :histories { 35 } else { 1 } {
      did: cases.Action = :offer(cases.Payment { yen: 1 })
      statement = if part is :histories { "店".repeat(4_000) } else { "" }
      case.record(Entry { by: "ann", party: :owner, at: Moment.epoch(), did, statement }, :in_time)
    }

    state.cases.put("{at}", case)
  }

  impacts = List.filled(100, if part is :estimate { large } else { loss_of(10) })
  estimate = Estimate { as_of: date("1970-01-01"), site_sales_yen: 0, neighborhoods: [], impacts }
  state.sites.put("site", site)
  state.decisions.put("site", Decision { statement: "", estimate: Frozen.of(estimate) })
  state
}

// Serving notice and deciding read a site's cases just as its file does.
test "a site's record is read in little memory, however large it has grown" {
  state = with_large(each(Part.all))
  size = tasks.isolated(limits: tasks.Limits { memory: 4 << 20 }, () => {
    var sent = 0
    file_of(state, "site", site, date("1970-01-01")).write_json(chunk => sent += chunk.size)
    sent
  })

  expect size > 35_000_000
}

test "a file that's sent in pieces is the same JSON as one that's written whole" (
  file: DecisionFile,
) {
  var sent = List<u8>()
  file.write_json(chunk => sent.extend(chunk))
  expect sent == json.encode(file).bytes
}
