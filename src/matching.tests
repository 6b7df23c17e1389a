// Asks a worker in the EU, which offers add, whether it suits a call.
fn suits(function: Name, conditions: Str) -> Bool {
  offer = Offer { functions: Set.of(["add"]), labels: Map.of_pairs([("region", "eu")]), slots: 1 }
  offer.suits(Need { function, conditions: json.decode_strict("[{conditions}]") })
}

test "a worker has to offer the function" {
  expect suits("add", "")
  expect not suits("Add", "")
}

test "one_of needs the label, and none_of doesn't" {
  expect suits("add", `{"test":"one_of","label":"region","values":["us","eu"]}`)
  expect not suits("add", `{"test":"one_of","label":"region","values":["us"]}`)
  expect not suits("add", `{"test":"one_of","label":"gpu","values":["eu"]}`)
  expect suits("add", `{"test":"none_of","label":"region","values":["us"]}`)
  expect not suits("add", `{"test":"none_of","label":"region","values":["us","eu"]}`)
  expect suits("add", `{"test":"none_of","label":"gpu","values":["eu"]}`)
}

test "a worker has to meet every condition" {
  expect suits("add", `{"test":"present","label":"region"},{"test":"absent","label":"gpu"}`)
  expect not suits("add", `{"test":"present","label":"region"},{"test":"present","label":"gpu"}`)
  expect not suits("add", `{"test":"absent","label":"region"},{"test":"absent","label":"gpu"}`)
}
