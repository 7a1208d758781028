import variants { Design, Value }
import ./helpers { flags, optionals }
import ./orders { order, values_for }

// The rules that each of these fields needs the one before it.
fn in_stages(names: Str) -> List<Text> {
  stages = names.words().list()
  List.filled_by(stages.size - 1, at => "if {stages[at + 1]} then {stages[at]}")
}

fn declared_cases(design: Design) -> List<Text> {
  design.description.declarations().lines().filter_map(line => "{try line.strip_prefix("  | ")}")
}

fn names_of(design: Design) -> List<Text> {
  design.description.variants.flat_map(variant => variant.cases.map(case => case.name))
}

fn shipping_design() -> Design {
  fields = flags("paid shipped") + optionals("tracking")
  Design.new("Order", fields, ["tracking exactly when shipped", "if shipped then paid"])
}

test "the case that holds the shipped orders is called shipped" {
  expect names_of(shipping_design()) == ["plain", "shipped"]
  expect declared_cases(shipping_design()) == ["plain(paid: Bool)", "shipped(tracking: Text)"]
}

test "both converters go by a case's name" {
  design = shipping_design()
  shipped = order("paid shipped", "tracking")
  expect design.to_new(shipped) == Value { cases: ["shipped"], values: shipped.values }
  expect design.to_old(design.to_new(shipped)) == shipped

  paid = order("paid", "")
  expect design.to_new(paid) == Value<Text> { cases: ["plain"], flags: paid.flags }

  misnamed = Value { cases: ["paid"], values: values_for("tracking") }
  expect design.to_old(misnamed) fails :unknown_case("state", "paid")
}

test "a stage is named for itself, whichever way the flags are declared" {
  fields = flags(each("paid shipped delivered returned", "returned delivered shipped paid"))
  design = Design.new("Order", fields, in_stages("paid shipped delivered returned"))
  expect declared_cases(design) == ["plain(paid: Bool)", "shipped", "delivered(returned: Bool)"]
}

test "the approved documents are called approved" {
  stages = "submitted reviewed approved published archived"
  expect declared_cases(Design.new("Document", flags(stages), in_stages(stages)))
    == ["plain", "submitted(reviewed: Bool)", "approved", "published(archived: Bool)"]
}

test "optional fields name their stages too" {
  stages = "queued_at started_at finished_at archived_at"
  expect names_of(Design.new("Job", optionals(stages), in_stages(stages)))
    == ["plain", "started_at", "finished_at"]
}

test "a flag names a case before the optional field that comes with it" {
  fields = each(
    flags("active verified") + optionals("verified_at"),
    optionals("verified_at") + flags("active verified"),
  )

  rules: List<Text> = ["if verified then active", "verified_at exactly when verified"]
  expect declared_cases(Design.new("Account", fields, rules))
    == ["plain(active: Bool)", "verified(verified_at: Text)"]
}

test "of fields that bring each other, the first names the case" {
  rules: List<Text> = ["street exactly when city", "city exactly when zip"]
  expect names_of(Design.new("Address", optionals("street city zip"), rules)) == ["plain", "street"]
}

test "fields that don't bring each other are all in the name" {
  fields = flags("password passkey") + optionals("totp")
  expect names_of(Design.new("Login", fields, ["at least 2 of (password, passkey, totp)"]))
    == ["password_passkey", "password_totp", "passkey_totp"]
}

test "a case isn't called none or some, which wouldn't compile" {
  design = Design.new("Access", flags("none some all"), ["exactly one of (none, some, all)"])
  expect names_of(design) == ["none_2", "some_2", "all"]
  expect design.to_new(order("none", "")).cases == ["none_2"]
}
