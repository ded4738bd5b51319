import ./samples { blue, medium, red, saved_after, small, stocked_tee, surcharge, tee }

// Returns why the T-shirt's file is refused after this replacement in its compact JSON.
fn fault_after(old_text: Str, new_text: Str) -> Text? {
  product = saved_after(stocked_tee(), [
    :add_exclusion([small, blue]),
    surcharge([red], 0),
    surcharge([blue], 0),
  ])
  written = json.encode(Catalog { products: [product] })
  expect written.contains(old_text)
  _ = decode(written.replace(old_text, new_text)) catch e { return e.reason }
  none
}

test "a catalog reads back as it was written" {
  product = saved_after(stocked_tee(), [
    :rename_value(1, 0, `Rosé "pâle"`),
    :set_own_price([medium, red], 19.99),
    surcharge([blue], -1.50),
    :merge_values(0, 0, 1),
    :move_merged_stock,
  ])
  catalog = Catalog { products: [product] }
  expect decode(encode(catalog)) == catalog
}

test "another program may change the stock" {
  expect fault_after(`"stock":5`, each(`"stock":4`, `"stock":-5`)) is none
}

test "a file that isn't a catalog is refused" {
  expect decode(each("", `{}`, "[]", "shopping list", `{"products":[],"more":1}`)) fails Damaged {
    ..,
  }
}

test "a field that's out of range is refused" {
  expect fault_after(`"stock":5`, `"stock":-9223372036854775809`) is not none
  expect fault_after(`20.00`, `-20.00`) is not none
  expect fault_after(`"prefix":"TEE"`, `"prefix":"T-E"`) is not none
}

test "a product that contradicts itself is refused" {
  expect fault_after("TEE-002", "TEE-009") == "in TEE, TEE-009 is where TEE-002 should be"
  for given in [-1, 0, 3, 5] {
    expect fault_after(`"codes_given":4`, `"codes_given":` + "{given}")
      == "in TEE, the number of codes given out is {given}, but it lists 4"
  }

  expect fault_after(`"id":2`, `"id":1`) == "in TEE, two values have the id 1"
  expect fault_after(`"next_id":5`, `"next_id":4`) == "in TEE, the id 4 isn't below next_id"
  expect fault_after(`{"id":1,"name":"S"},{"id":2,"name":"M"}`, "")
    == "in TEE, the option Size has no values"
  expect fault_after("[[1,4]]", each("[[1,2]]", "[[4,1]]", "[[1,1]]", "[[9]]"))
    == "in TEE, an exclusion doesn't fit the options"
  expect fault_after(`"values":[]`, `"values":[9]`)
    == "in TEE, a price rule doesn't fit the options"
  expect fault_after("[2,4]", each("[4,2]", "[2]", "[1,4]"))
    == "in TEE, TEE-004 isn't a combination that's made"
  expect fault_after("[2,4]", "[2,3]") == "in TEE, TEE-004 repeats another variant"
  expect fault_after(`"stock":5`, `"stock":9223372036854775807`)
    == "in TEE, there's too much stock to add up"
}

test "two products can't share a prefix" {
  expect decode(encode(Catalog { products: [tee(), tee()] })) fails Damaged {
    reason: "TEE is listed twice",
  }
}

test "a surcharge has to fit the options, and differ from the others" {
  expect fault_after("[3]", each("[9]", "[3,4]", "[3,1]", "[3,3]"))
    == "in TEE, a surcharge doesn't fit the options"
  expect fault_after("[3]", "[4]") == "in TEE, two surcharges apply to the same values"
  expect fault_after("[3]", each("[]", "[1,4]")) is none
}

// This is what the editor wrote before there were surcharges, less its spaces.
const plain_mug = `{"products":[{"prefix":"MUG","form":{"name":"Mug","options":[],"exclusions":[],`
  + `"rules":[{"values":[],"price":8.00}],"next_id":1},"codes_given":1,"variants":[{"code":"MUG-001",`
  + `"description":"Mug","status":{"on_sale":{"values":[],"price":8.00,"has_own_price":false,`
  + `"stock":0}}}]}]}`

test "a product with no surcharges is written as it always was" {
  found =
    decode(each(plain_mug, plain_mug.replace(`"codes_given"`, `"surcharges":[],"codes_given"`)))
  with_one = saved_after(found.products[0], [surcharge([], 1)])
  for product in [
    saved_after(found.products[0], []),
    saved_after(with_one, [:remove_surcharge(0)]),
  ] {
    expect json.encode(Catalog { products: [product] }) == plain_mug
  }
}
