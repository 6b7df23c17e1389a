import ./call { given_up_reason }

// Single quotes stand for double ones.
fn accepts_call(fields: Str) -> Bool {
  line = "\{'type':'call','timeout_ms':1,{fields}}".replace("'", `"`)
  _ = decode<FromClient>(line) catch _ { return false }
  true
}

fn accepts_conditions(conditions: Str) -> Bool {
  accepts_call("'id':'a','function':'add','conditions':[{conditions}]")
}

fn accepts_worker(fields: Str) -> Bool {
  line = "\{'type':'register',{fields}}".replace("'", `"`)
  _ = decode<FromWorker>(line) catch _ { return false }
  true
}

// It has fewer characters than bytes, and the limits are in bytes.
fn name(bytes: Int) -> Text { "'{"é".repeat(bytes / 2)}{"x".repeat(bytes % 2)}'" }

fn items(count: Int, item: fn(Int) -> Text) -> Text { List.filled_by(count, item).join(",") }

fn one_of(label: Str, values: Str) -> Text {
  "\{'test':'one_of','label':{label},'values':[{values}]}"
}

fn expect_range(least: Int, most: Int, accepts: fn(Int) -> Bool) {
  expect accepts(least) and accepts(most)
  expect not accepts(most + 1)
  expect least == 0 or not accepts(least - 1)
}

test "a call is accepted up to each of its limits, and not past it" {
  expect_range(1, 256, n => accepts_call("'id':{name(n)},'function':'add'"))
  expect_range(1, 256, n => accepts_call("'id':'a','function':{name(n)}"))
  expect_range(1, 256, n => accepts_conditions(one_of(name(n), "'eu'")))
  expect_range(1, 256, n => accepts_conditions(one_of("'region'", name(n))))
  expect_range(0, 100, n => accepts_call("'id':'a','function':'add','max_retries':{n}"))
  expect_range(0, 100, n => accepts_conditions(items(n, _ => one_of("'region'", "'eu'"))))
  expect_range(1, 100, n => accepts_conditions(one_of("'region'", items(n, i => "'{i}'"))))
}

test "a worker is accepted up to each of its limits, and not past it" {
  plain = "'functions':['add'],'slots':1"
  expect_range(1, 256, n => accepts_worker("'functions':[{name(n)}],'slots':1"))
  expect_range(1, 1000, n => accepts_worker("'functions':[{items(n, i => "'{i}'")}],'slots':1"))
  expect_range(1, 100_000, n => accepts_worker("'functions':['add'],'slots':{n}"))
  expect_range(1, 256, n => accepts_worker("{plain},'labels':\{{name(n)}:'eu'}"))
  expect_range(1, 256, n => accepts_worker("{plain},'labels':\{'region':{name(n)}}"))
  expect_range(0, 100, n => accepts_worker("{plain},'labels':\{{items(n, i => "'{i}':'x'")}}"))
}

type Piece = Int where 0 <= it <= 5

test "the first look at a line agrees with the decoder" (pieces: [Piece; 2], has_mark: Bool) {
  spellings: List<Text> = ["", "a", "é", `\ud83d`, `\ude00`, `\u0000`]
  text = pieces.map(piece => spellings[piece]).join("")
  start = if has_mark { "\u{feff}\{" } else { "\{" }

  call = "{start}'type':'call','id':'{text}','function':'add','timeout_ms':1}".replace("'", `"`)
  message = decode<FromClient>(call) catch _ { FromClient.ping }
  expect tag_of_call(call) == if message is :call(request) { some(request.id) } else { none }

  // A registration is known for one whatever else it has, so that its own fault is reported.
  for field in ["functions", "id"] {
    expect is_registration("{start}'type':'register','{field}':['{text}']}".replace("'", `"`))
  }
}

test "a line from the broker is at most 2 KiB longer than the longest that it accepts" {
  escaped = "\u{1}".repeat(256)  // Each of these bytes is written as six.
  value = json.encode_raw("x".repeat(1 << 20))
  most = Int.max_value()
  job = Job { job: CallId(most), function: escaped, args: value, timeout_ms: most, attempt: most }
  answer = Answer { id: escaped, status: :canceled, attempts: 1 << 56, value }
  for line in [
    encode(ToWorker.run(job)),
    encode(ToClient.progress(Progress { id: escaped, value })),
    encode(ToClient.answer(answer)),
    encode(ToClient.answer(Answer { ..answer, reason: given_up_reason })),
  ] {
    expect line.size <= (1 << 20) + 2048
  }
}

test report_start {
  `{"type":"progress","job":12,"value":NaN}` => some(:progress(CallId(12)))
  `{"type":"done","job":12}}`                => some(:ending(CallId(12)))
  `{"type":"done","job":12 "value":1}`       => some(:ending(CallId(12)))
  `{"type":"done","job":12,"job":13}`        => some(:ending(CallId(12)))
  `{"j\u006fb":12,"type":"canceled"`         => some(:ending(CallId(12)))
  `{"type":"done","job":12`                  => none
  `{"type":"done","job":12.5,"value":1}`     => none
  `{"type":"done","job":12e1,"value":1}`     => none
  `{"type":"done","job":"12","value":1}`     => none
  `{"type":"done","job":18446744073709551628}` => none
  `{"type":"done","job":1{"type":"done","job":2}` => none
  `{"type":"done","value":{"job":12}}`       => none
  `{"type":"done","value":NaN,"job":12}`     => none
  `{"value":{"type":"done","job":12}}`       => none
  `{"type":"ping","job":12}`                 => none
  `{"type":"retire","job":12}`               => none
  `{"job":12,"type":"done\"x"}`              => none
  `{"job":12,"type":"done`                   => none
  `x{"type":"done","job":12}`                => none
  ""                                         => none
}

test "the reason that a report is refused is short, however long its names are" {
  long = "\u{7f}".repeat(400_000)
  rest = each("'{long}':1", "'value':\{'{long}':1,'{long}':2}")
  line = "\{'type':'done','job':1,{rest}}".replace("'", `"`)
  _ = decode<FromWorker>(line) catch fault {
    expect fault.reason.size <= 1024
    return
  }

  panic("it was accepted")
}
