// Products and helpers that several modules' tests share.
import ./catalog { Product, Stock }
import ./draft { Draft, Edit }
import ./pricing { Money, Rule, Surcharge }
import ./review { publish }

// The ids of the T-shirt's values.
pub const small = 1
pub const medium = 2
pub const red = 3
pub const blue = 4

// Returns the draft that these edits make of a saved product.
pub fn edited(product: Product, changes: List<Edit>) -> Draft {
  var draft = Draft.new(product)
  for change in changes { draft.apply(change) }
  draft
}

pub fn saved_after(product: Product, changes: List<Edit>) -> Product {
  publish(edited(product, changes))
}

pub fn surcharge(values: List<Size>, amount: Money) -> Edit {
  :add_surcharge(Surcharge { values, amount })
}

// TEE-001 to TEE-004 are S / Red, S / Blue, M / Red and M / Blue.
pub fn tee() -> Product {
  saved_after(Product.blank("TEE"), [
    :rename_product("T-shirt"),
    :add_option("Size", ["S", "M"], 0),
    :add_option("Color", ["Red", "Blue"], 0),
    :add_rule(Rule { values: [], price: 20 }),
  ])
}

// The T-shirt, with 5 of TEE-001, none of TEE-002, 7 of TEE-003 and 1 of TEE-004.
pub fn stocked_tee() -> Product {
  saved_after(tee(), [:count_stock(0, 5), :count_stock(2, 7), :count_stock(3, 1)])
}

// TEE-001 to TEE-003 are S, M and L, with no stock.
pub fn three_sizes() -> Product {
  saved_after(Product.blank("TEE"), [
    :rename_product("Tee"),
    :add_option("Size", ["S", "M", "L"], 0),
    :add_rule(Rule { values: [], price: 20 }),
  ])
}

// TEE-001 to TEE-006 are S, M and XXL, each in Red and then Black. The ids above aren't its own.
pub fn unstocked_six_tees() -> Product {
  saved_after(Product.blank("TEE"), [
    :rename_product("Tee"),
    :add_option("Size", ["S", "M", "XXL"], 0),
    :add_option("Color", ["Red", "Black"], 0),
    :add_rule(Rule { values: [], price: 20 }),
  ])
}

// The same, with 5 of TEE-001 and 8 of TEE-003.
pub fn six_tees() -> Product {
  saved_after(unstocked_six_tees(), [:count_stock(0, 5), :count_stock(2, 8)])
}

// The same again, but TEE-004 owes 4.
pub fn owing_tees() -> Product { restocked(six_tees(), 3, -4) }

// Returns the product after another program has changed one variant's figure, if that's on sale.
pub fn restocked(take product: Product, position: Size, units: Stock) -> Product {
  if edit product.variants[position].status is :on_sale(listing) { listing.stock = units }
  product
}

pub fn stocks(product: Product) -> List<Int> { product.variants.map(variant => variant.stock()) }

// Has a line for each variant, such as "TEE-001 S / Red 20.00".
pub fn summary(product: Product) -> List<Text> {
  product.variants.map(variant => match variant.status {
    :on_sale(listing) => "{variant.code} {variant.description} {listing.price}"
    :retired(_) => "{variant.code} retired"
  })
}
