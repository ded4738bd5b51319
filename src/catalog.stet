// What the catalog holds: products, and every variant that each has ever had.
import json { Json }
import ./combination { Combination, ValueId }
import ./form { Form }
import ./pricing { Price, Surcharge }

// The start of a product's stock codes. It has no hyphen, so two products' codes can't be confused.
pub type Prefix = Text where is_prefix(it), "must be capital letters and digits"

fn is_prefix(text: Str) -> Bool {
  not text.is_empty() and text.bytes.all(byte => byte is 'A'..='Z' | '0'..='9')
}

// A figure below 0 is units owed. Only another program makes one, since staff type a `Count`.
pub type Stock = Int
pub type Count = Int where it >= 0

// Where units are owed, there's room for a delivery of more than an Int holds.
pub type Delivery = u64 where it >= 1

pub data Listing { values: Combination, price: Price, has_own_price: Bool, stock: Stock }

// What became of the stock that a variant had when it retired.
pub data Retirement { written_off: Stock? = none, moved: Move? = none }
pub data Move { units: Stock, to: Text }

pub type Status = on_sale(Listing) | retired(Retirement)
pub data Variant { code: Text, description: Text, status: Status }

// A variant's code comes from its position in `variants`. That list only grows, and a retired
// variant stays in it, which is what keeps its code from being used again.
pub data Product {
  prefix: Prefix,
  form: Form,
  // These are beside the form so that the file can leave them out when there are none. In the form,
  // that would leave out its other empty lists too.
  surcharges: List<Surcharge> = [],
  // The list's size when it was saved, which shows up a cut by hand. Older files don't have it.
  codes_given: Int? = none,
  variants: List<Variant>,
}

pub Product is Json { omits_defaults = true }

pub data Catalog { products: List<Product> }
pub Catalog is Json { is_saved = true }

pub fn Variant.stock(self) -> Stock {
  if @status is :on_sale(listing) { listing.stock } else { 0 }
}

pub spec fn Variant.sells(self, values: [ValueId]) -> Bool {
  @status is :on_sale(listing) and listing.values == values
}

// Any of a product's stock may be moved into one variant, so all that's on hand has to fit in an
// Int, and so has all that's owed.
pub fn is_countable(stocks: [Stock]) -> Bool {
  claim result
    == (stocks.sum(stock => max(stock, 0)) <= Int.max_value()
      and stocks.sum(stock => min(stock, 0)) >= Int.min_value())

  var on_hand = 0, owed = 0
  for stock in stocks {
    on_hand = on_hand.checked_add(max(stock, 0)) else return false
    owed = owed.checked_add(min(stock, 0)) else return false
  }

  true
}

// A product that has never been saved.
pub fn Product.blank(take prefix: Prefix) -> Product {
  Product { prefix, form: Form {}, variants: [] }
}

pub fn Product.is_blank(self) -> Bool { self == Product.blank(@prefix) }

// A product that has only gained its number of codes is still the one that a draft began from.
pub fn Product.is_same_version(self, other: Product) -> Bool {
  claim result == (other == Product { ..self, codes_given: other.codes_given })

  @prefix == other.prefix
    and @form == other.form
    and @surcharges == other.surcharges
    and @variants == other.variants
}

pub spec fn Product.differs_only_in_stock(self, other: Product) -> Bool {
  @prefix == other.prefix
    and @form == other.form
    and @surcharges == other.surcharges
    and @variants.size == other.variants.size
    and every position, variant in @variants {
      variant.differs_only_in_stock(other.variants[position])
    }
}

spec fn Variant.differs_only_in_stock(self, other: Variant) -> Bool {
  :on_sale(listing) = @status else return self == other
  other.status is :on_sale(theirs)
    and other == Variant { ..self, status: :on_sale(Listing { ..listing, stock: theirs.stock }) }
}

pub fn Product.without_stock(self) -> Product {
  var product = copy self
  for edit variant in product.variants {
    if edit variant.status is :on_sale(listing) { listing.stock = 0 }
  }

  product
}

pub fn Product.code_at(self, position: Size) -> Text { "{@prefix}-{(position + 1).zero_pad(3)}" }

pub fn Catalog.has(self, prefix: Str) -> Bool { @products.any(product => product.prefix == prefix) }

pub proof fn codes_differ(product: Product, first: Size, second: Size) {
  claim if first != second { product.code_at(first) != product.code_at(second) }
}

pub proof fn products_share_no_code(one: Product, other: Product, first: Size, second: Size) {
  claim if one.prefix != other.prefix { one.code_at(first) != other.code_at(second) }

  // A code's first hyphen is where its prefix ends.
  prove one.code_at(first).bytes.find('-') == one.prefix.size
}

// Returns a blank product if none has this prefix.
pub fn Catalog.product(self, prefix: Prefix) -> Product {
  @products.first_where(product => product.prefix == prefix) else Product.blank(prefix)
}

pub fn Catalog.put(edit self, take product: Product) {
  match @products.find_where(other => other.prefix == product.prefix) {
    some(at) => @products[at] = product
    none => @products.push(product)
  }
}

expect Product.blank("TEE").code_at(0) == "TEE-001"
expect Product.blank("TEE").code_at(999) == "TEE-1000"
