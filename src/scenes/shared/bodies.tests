// The bodies of requests. A test names what it sets, and leaves the rest to the defaults. These
// don't use the server's own types, so they can hold values that it has to refuse.
import json { Json }

pub data LatLng is Json { latitude: F64, longitude: F64 }

pub fn LatLng.new(latitude: F64, longitude: F64) -> LatLng { LatLng { latitude, longitude } }

pub const here = LatLng(35.5, 139.5)

pub fn neighborhood_json(
  name: Str = "Honcho",
  center: LatLng = here,
  spending_yen: Int = 1_000,
) -> Text {
  json.object().put("name", name).put("center", center).put("spending_yen", spending_yen).finish()
}

pub data NewContract is Json { owner: Text, starts_on: Text, ends_on: Text, threshold_percent: Int }

// By default, the store opened too long ago to be one of Ann's recent openings.
pub fn store_json(
  name: Str,
  contracts: List<NewContract> = [],
  position: LatLng = here,
  floor_m2: Int = 100,
  operator: Str = "chain",
  opened_on: Str = "2015-01-01",
  closed_on: Str? = none,
) -> Text {
  var body = json.object()
    .put("name", name)
    .put("position", position)
    .put("floor_m2", floor_m2)
    .put("operator", operator)
  if closed_on is some(day) { body = body.put("closed_on", day) }
  body.put("opened_on", opened_on).put("contracts", contracts).finish()
}

// For a site's opening, or a correction of just a store's contracts.
pub fn contracts_json(contracts: List<NewContract>) -> Text {
  json.object().put("contracts", contracts).finish()
}

// For a correction of just a store's position.
pub fn position_json(position: LatLng) -> Text { json.object().put("position", position).finish() }

pub fn plan_json(name: Str, floor_m2: Int, position: LatLng, replaces: Str? = none) -> Text {
  var body = json.object().put("name", name).put("position", position).put("floor_m2", floor_m2)
  if replaces is some(store) { body = body.put("replaces", store) }
  body.finish()
}

pub fn without_field(body: Str, name: Str) -> Text {
  fields = json.parse(body)
  rest = fields.root().entries().filter(it => it.name != name)
  "\{{rest.map(it => "{json.quote(it.name)}:{it.value.json()}").join(",")}}"
}
