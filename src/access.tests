import ./samples { need }

fn survey(text: Str) -> Survey { json.decode_strict<Survey>(text) }

test "a measurement right at the limit meets a need, and one just past it doesn't" {
  door = need("door_width_mm", :at_least(850))
  expect survey(`{"measurements":{"door_width_mm":850}}`).fit(door) == :met
  expect survey(`{"measurements":{"door_width_mm":849.99}}`).fit(door) == :not_met

  ramp = need("ramp_percent", :at_most(8.33))
  expect survey(`{"measurements":{"ramp_percent":8.33}}`).fit(ramp) == :met
  expect survey(`{"measurements":{"ramp_percent":8.34}}`).fit(ramp) == :not_met
}

test "a facility has to be stated" {
  step_free = need("step_free", :provided)
  expect survey(`{"facilities":{"step_free":true}}`).fit(step_free) == :met
  expect survey(`{"facilities":{"step_free":false}}`).fit(step_free) == :not_met
  expect survey(`{"facilities":{"step_free":null}}`).fit(step_free) == :unknown
  expect survey(`{"measurements":{"step_free":1}}`).fit(step_free) == :unknown
}

test "a measurement that's missing, null or in another unit is unknown, and not zero" {
  text = each(`{}`, `{"measurements":{"step_mm":null}}`, `{"measurements":{"step_cm":1}}`)
  expect survey(text).fit(need("step_mm", :at_most(15))) == :unknown
}

test "a substitute has to meet every need" {
  needs = [need("door_width_mm", :at_least(850)), need("hoist", :provided)]
  expect survey(`{"measurements":{"door_width_mm":900},"facilities":{"hoist":true}}`).suits(needs)
  expect not survey(`{"measurements":{"door_width_mm":900}}`).suits(needs)
  expect survey(`{}`).suits([])
}

test "a negative or repeated measurement is refused" {
  expect survey(`{"measurements":{"step_mm":-1}}`) fails json.Error { .. }
  expect survey(`{"measurements":{"step_mm":90,"step_mm":0}}`) fails json.Error { .. }
}
