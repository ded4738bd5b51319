// The catalog as JSON. Other programs and people may edit the file, so whatever the editor relies
// on is checked as it's read.
part catalog_format_proofs

import json
import ./catalog { Catalog, Product, is_countable }
import ./combination { Combination, Pattern, ValueId }
import ./form { Form }

pub data Damaged { reason: Text }

pub fn encode(catalog: Catalog) -> List<u8> {
  claim is_utf8(result) and json.means_as_saved(result, catalog)

  (json.pretty(json.encode(catalog)) + "\n").into_bytes()
}

pub fn decode(contents: [u8]) -> Catalog {
  claim if succeeds {
    is_sound(result) and json.means_as_saved(json.unmarked(contents), result)
  }

  claim every catalog: Catalog {
    if is_sound(catalog) and is_utf8(contents) and json.means_as_saved(contents, catalog) {
      succeeds and result == catalog
    }
  }

  found = json.decode_saved<Catalog>(contents) catch e { fail Damaged { reason: "{e}" } }
  var prefixes = Set<Text>()
  for at, product in found.products {
    invariant every prefix: Text {
      prefixes.has(prefix) == any earlier in 0..at { found.products[earlier].prefix == prefix }
    }

    invariant found.products[..at].all_distinct(each => each.prefix)

    if not prefixes.add(product.prefix) {
      fail Damaged { reason: "{product.prefix} is listed twice" }
    }

    if product_fault(product) is some(fault) {
      fail Damaged { reason: "in {product.prefix}, {fault}" }
    }
  }

  found
}

// Returns why a file with this product in it would be refused.
pub fn product_fault(product: Product) -> Text? {
  claim (result is none) == is_sound_product(product)

  form_fault(product.form) else surcharge_fault(product) else variant_fault(product)
}

fn form_fault(form: Form) -> Text? {
  claim (result is none) == is_sound_form(form)

  var ids = Set<ValueId>()
  for at, option in form.options {
    invariant every id: ValueId {
      ids.has(id) == any earlier in 0..at { form.options[earlier].has_id(id) }
    }

    if option.values.is_empty() { return "the option {option.name} has no values" }
    for done, value in option.values {
      invariant every id: ValueId {
        ids.has(id)
          == ((any earlier in 0..at { form.options[earlier].has_id(id) })
            or any earlier in 0..done { option.values[earlier].id == id })
      }

      if not ids.add(value.id) { return "two values have the id {value.id}" }
      if value.id >= form.next_id { return "the id {value.id} isn't below next_id" }
    }
  }

  if not form.exclusions.all(pattern => is_pattern(form, pattern)) {
    return "an exclusion doesn't fit the options"
  }

  if not form.rules.all(rule => is_pattern(form, rule.values)) {
    return "a price rule doesn't fit the options"
  }

  none
}

fn surcharge_fault(product: Product) -> Text? {
  claim (result is none) == has_sound_surcharges(product)

  var seen = Set<Pattern>()
  for at, surcharge in product.surcharges {
    invariant every values: Pattern {
      seen.has(values) == any earlier in 0..at { product.surcharges[earlier].values == values }
    }

    if not is_pattern(product.form, surcharge.values) {
      return "a surcharge doesn't fit the options"
    }

    if not seen.add(surcharge.values) { return "two surcharges apply to the same values" }
  }

  none
}

// There are as many options with a value here as there are ids, so each id is a different option's.
fn is_pattern(form: Form, ids: [ValueId]) -> Bool {
  ids.is_sorted() and form.options.count(option => option.find_in(ids) is not none) == ids.size
}

fn variant_fault(product: Product) -> Text? {
  claim (result is none) == has_sound_variants(product)

  listed = product.variants.size
  if product.codes_given is some(given) and given != listed {
    return "the number of codes given out is {given}, but it lists {listed}"
  }

  var on_sale = Set<List<ValueId>>()
  for position, variant in product.variants {
    invariant every values: Combination {
      on_sale.has(values) == any earlier in 0..position { product.variants[earlier].sells(values) }
    }

    if variant.code != product.code_at(position) {
      return "{variant.code} is where {product.code_at(position)} should be"
    }

    :on_sale(listing) = variant.status else continue
    if not listing.values.is_sorted() or not product.form.makes(listing.values) {
      return "{variant.code} isn't a combination that's made"
    }

    if not on_sale.add(listing.values) { return "{variant.code} repeats another variant" }
  }

  if not has_countable_stock(product) { return "there's too much stock to add up" }
  none
}

fn has_countable_stock(product: Product) -> Bool {
  claim result == stock_fits(product)

  is_countable(product.variants.map(variant => variant.stock()))
}
