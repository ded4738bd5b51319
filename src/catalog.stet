// What the catalog holds: products, and every variant that each has ever had.
import ./combination { Combination }
import ./form { Form }
import ./pricing { Price }

// The start of a product's stock codes. It has no hyphen, so two products' codes can't be confused.
pub type Prefix = Text where is_prefix(it), "must be capital letters and digits"

fn is_prefix(text: Str) -> Bool {
  not text.is_empty() and text.bytes.all(byte => byte is 'A'..='Z' | '0'..='9')
}

pub data Listing { values: Combination, price: Price, has_own_price: Bool }
pub type Status = on_sale(Listing) | retired
pub data Variant { code: Text, description: Text, status: Status }

// A variant's code comes from its position in `variants`. That list only grows, and a retired
// variant stays in it, which is what keeps its code from being used again.
pub data Product { prefix: Prefix, form: Form, variants: List<Variant> }

// A product that has never been saved.
pub fn Product.blank(take prefix: Prefix) -> Product {
  Product { prefix, form: Form {}, variants: [] }
}

pub fn Product.code_at(self, position: Size) -> Text { "{@prefix}-{(position + 1).zero_pad(3)}" }

expect Product.blank("TEE").code_at(0) == "TEE-001"
expect Product.blank("TEE").code_at(999) == "TEE-1000"
