const orders = """
  \{
    "key": ["shop", "id"],
    "cutoff_column": "at",
    "columns": [
      \{"name": "id", "kind": "decimal"},
      \{"name": "total", "kind": "decimal", "places": 2, "warehouse_name": "TOTAL"},
      \{"name": "at", "kind": "time"},
      \{"name": "shop", "kind": "text", "trim": true}
    ],
    "warehouse": \{"separator": "|", "missing": ["NULL"], "ignore": ["loaded"]}
  }
  """

test "the key's columns come first, and what's left out has its default" {
  rules = parse(orders)
  expect rules.source
    == Dialect { separator: ',', missing: [""], ignore: [], names: ["shop", "id", "total", "at"] }
  expect rules.warehouse == Dialect {
    separator: '|',
    missing: ["NULL"],
    ignore: ["loaded"],
    names: ["shop", "id", "TOTAL", "at"],
  }

  expect rules.key_width == 2 and rules.cutoff_column == 3 and rules.day_column == 3
  expect rules.columns[0].kind == :text(values.TextRules { trim: true })
  expect rules.columns[1].kind == :decimal(none)
  expect rules.columns[2].kind == :decimal(values.Precision { places: 2, rounding: :half_up })
}

test "each option reaches its column" {
  wanted = values.TextRules {
    trim: each(false, true),
    fold_case: each(false, true),
    nfc: each(false, true),
  }

  rounding = each(decimals.Rounding.all)
  rules = parse(
    orders
      .replace(
        `"trim": true`,
        "\"trim\": {wanted.trim}, \"fold_case\": {wanted.fold_case}, \"nfc\": {wanted.nfc}",
      )
      .replace(`"places": 2`, "\"places\": 3, \"rounding\": \"{rounding.name}\"")
  )

  expect rules.columns[0].kind == :text(wanted)
  expect rules.columns[2].kind == :decimal(values.Precision { places: 3, rounding })
}

test "the day's column may differ from the cutoff's" {
  rules = parse(
    orders.replace(
      `"columns": [`,
      `"day_column": "made", "columns": [{"name": "made", "kind": "time"},`,
    )
  )
  expect rules.day_column == 2 and rules.cutoff_column == 4
}

fn expect_refusal(good: Str, bad: Str, reason: Str) {
  _ = parse(orders.replace(good, bad)) catch e {
    expect e.message.contains(reason)
    return
  }

  panic("the rules were accepted with {bad}")
}

test "a mistake in the rules is refused, with its reason" {
  expect_refusal(`"trim"`, `"trimm"`, "trimm")
  expect_refusal(`"places": 2`, `"places": -1`, "places")
  expect_refusal(`["shop", "id"]`, `[]`, "at least one column")
  expect_refusal(`["shop", "id"]`, `["id", "id"]`, `"id" is listed twice`)
  expect_refusal(`["shop", "id"]`, `["sku"]`, `"sku" isn't one of the columns`)
  expect_refusal(`"name": "total"`, `"name": "id"`, `"id" is listed twice`)
  expect_refusal(`["loaded"]`, `["TOTAL"]`, `"TOTAL" is listed twice`)
  expect_refusal(`"cutoff_column": "at"`, `"day_column": "id"`, "of kind time")
  expect_refusal(`"places": 2`, `"trim": true`, "isn't text")
  expect_refusal(`"trim": true`, `"places": 2`, "isn't a decimal")
  expect_refusal(`"places": 2`, `"rounding": "down"`, "no places")
  expect_refusal(`"|"`, `"||"`, "one ASCII character")
  expect_refusal(`"NULL"`, `"a|b"`, "no unquoted cell")
}
