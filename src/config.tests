const sample_file: [u8] = embed "../clocks.json"

const three = `{"name":"a","error_us":1},{"name":"b","error_us":1},{"name":"c","error_us":1}`

// Returns why the config is refused, or "" if it isn't.
fn refusal(fields: Str, clocks: Str = three) -> Text {
  _ = json.decode_strict<Config>("\{{fields},\"clocks\":[{clocks}]}") catch e { return "{e}" }
  ""
}

test "the sample file is valid, and takes the defaults" {
  config = json.decode_strict<Config>(sample_file)
  expect config.poll_ms == 1000
  expect config.limits() == Limits { max_faulty: 2, max_drift_ppm: 200, max_age_us: 10_000_000 }
  expect config.clocks[4].faults[0].effect == :jump_us(1_000_000)
}

test "the limits have to be stated, and have to leave a majority of right clocks" {
  expect refusal(`"max_faulty":1,"max_drift_ppm":0`) == ""
  expect refusal(`"max_faulty":1`).contains("max_drift_ppm")
  expect refusal(`"max_drift_ppm":0`).contains("max_faulty")
  four = three + `,{"name":"d","error_us":1}`
  expect refusal(`"max_faulty":2,"max_drift_ppm":0`, four).contains("less than half")
}

test "samples can't expire before the next poll" {
  poll = each(`"poll_ms":0`, `"poll_ms":10000`)
  expect refusal(`"max_faulty":1,"max_drift_ppm":0,` + poll).contains("poll_ms")
}

test "a bad list of clocks is refused with the reason" {
  (clocks, reason) = each(
    ("", "1 to 32 clocks"),
    (three + `,{"name":"a","error_us":1}`, "same name"),
    (`{"name":"a,b","error_us":1}`, "letters, digits"),
    (`{"name":"a","error_us":-1}`, "error_us"),
    (`{"name":"a","error_us":1,"faults":[{"effect":"silent","from_s":2,"until_s":2}]}`, "after"),
  )
  expect refusal(`"max_faulty":0,"max_drift_ppm":0`, clocks).contains(reason)
}

test "the drift may be up to a tenth, and there may be up to 32 clocks" {
  expect refusal(`"max_faulty":1,"max_drift_ppm":100000`) == ""
  expect refusal(`"max_faulty":1,"max_drift_ppm":` + each("100001", "-1")).contains("max_drift_ppm")
  clocks = List.filled_by(33, i => "\{\"name\":\"c{i}\",\"error_us\":1}")
  expect refusal(`"max_faulty":15,"max_drift_ppm":0`, clocks[..32].join(",")) == ""
  expect refusal(`"max_faulty":15,"max_drift_ppm":0`, clocks.join(",")).contains("1 to 32 clocks")
}
