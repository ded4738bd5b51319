// What the checks on the catalog file stand for.
part of catalog_format

// Whatever passes the checks can be read again, and reads back just as it was written.
pub proof fn reads_back(catalog: Catalog) {
  require is_sound(catalog)
  claim decode(encode(catalog)) == catalog
}

pub spec fn is_sound(catalog: Catalog) -> Bool {
  catalog.products.all_distinct(product => product.prefix)
    and every product in catalog.products { is_sound_product(product) }
}

pub spec fn is_sound_product(product: Product) -> Bool {
  is_sound_form(product.form) and has_sound_surcharges(product) and has_sound_variants(product)
}

spec fn is_sound_form(form: Form) -> Bool {
  form.has_distinct_ids()
    and (every option in form.options {
      option.values.size > 0 and every value in option.values { value.id < form.next_id }
    })
    and (every pattern in form.exclusions { is_pattern(form, pattern) })
    and every rule in form.rules { is_pattern(form, rule.values) }
}

spec fn has_sound_surcharges(product: Product) -> Bool {
  product.surcharges.all_distinct(surcharge => surcharge.values)
    and every surcharge in product.surcharges { is_pattern(product.form, surcharge.values) }
}

// Each code that was given out is at its position, and each variant on sale is a different
// combination that's made.
spec fn has_sound_variants(product: Product) -> Bool {
  (product.codes_given is none or product.codes_given == product.variants.size)
    and stock_fits(product)
    and every position, variant in product.variants {
      variant.code == product.code_at(position)
        and if variant.status is :on_sale(listing) {
          listing.values.is_sorted()
            and product.form.makes(listing.values)
            and every earlier in 0..position { not product.variants[earlier].sells(listing.values) }
        }
    }
}

spec fn stock_fits(product: Product) -> Bool {
  product.variants.sum(variant => max(variant.stock(), 0)) <= Int.max_value()
    and product.variants.sum(variant => min(variant.stock(), 0)) >= Int.min_value()
}
