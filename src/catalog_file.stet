// Reads and writes the catalog file, which other people and programs may be changing too.
import io
import ./catalog { Catalog, Product, Variant }
import ./catalog_format { decode, encode, is_sound, is_sound_product, product_fault }
import ./draft { Draft }
import ./review { publish }

// How long a save waits for another one, while the screen stands still.
const time_to_wait = 5s

// The file no longer has the product that the draft began from. This is what it holds now.
pub data Outdated { catalog: Catalog }

// The product would fail the checks that the file is read with. Only a bug can make one.
pub data Unsound { fault: Text }

// The file has gone since this run read or wrote it.
pub data Missing {}

// A save failed after it began to write this product. If only its last sync failed, the file has
// it.
pub data WriteFailed { product: Product, error: io.Error }

// What the file shows of such a save.
pub type Aftermath = as_it_was | has_the_save(Catalog) | unknown

// No file means a new catalog, but only until this run has read or written one.
pub type CatalogFile { pub readonly path: Path, pub readonly has_existed: Bool = false }

pub fn CatalogFile.new(take path: Path) -> CatalogFile { CatalogFile { path } }

pub fn CatalogFile.load(edit self) -> Catalog {
  claim @has_existed == (old @has_existed or io.read returned _)
  claim if succeeds and old @has_existed { io.read returned _ }

  contents = io.read(@path) catch io.Error { reason: :missing, .. } {
    return catalog_in(none, @has_existed)
  }

  @has_existed = true
  decode(contents)
}

// Saves the draft's product, and leaves the others as they are in the file. Returns the catalog
// that it wrote.
pub fn CatalogFile.save(edit self, draft: Draft) -> Catalog {
  claim before io.update(written_to, _, _, _) {
    written_to == old @path and publish(draft) returned _
  }

  claim before updated(_, has_existed, _, _, _) {
    if old @has_existed { has_existed }
  }

  claim before updated(_, _, began_from, product, has_deliveries) {
    began_from == draft.saved.value
      and publish(draft) returned product
      and has_deliveries == any holding in draft.holdings { holding.delivered != 0 }
  }

  claim if succeeds { io.update returned _ and last updated returned result }
  claim if succeeds or old @has_existed { @has_existed }
  claim never uses files except [io.update]

  product = publish(draft)
  has_deliveries = draft.has_deliveries()
  var catalog = Catalog { products: [] }, began_writing = false
  io.update(@path, wait: time_to_wait, contents => {
    // These are the bytes that the file has, and the bytes that replace them.
    claim if succeeds {
      result == encode(catalog)
        and catalog == updated(contents, @has_existed, draft.saved.value, product, has_deliveries)
        and is_sound(catalog)  // So it can be read again, as `reads_back` proves.
    }

    if contents is not none { @has_existed = true }
    began_writing = false  // This runs again if the file changes meanwhile.
    catalog = updated(contents, @has_existed, draft.saved.value, product, has_deliveries)
    began_writing = true
    encode(catalog)
  }) catch io.Error(error) {
    if began_writing { fail WriteFailed { product, error } }

    // The whole folder may have gone.
    if @has_existed and error.reason is :missing { fail Missing {} }
    fail error
  }

  @has_existed = true
  catalog
}

// Reads the file again, after a failure to write `product` in place of `began_from`.
pub fn CatalogFile.aftermath(edit self, began_from: Product, product: Product) -> Aftermath {
  require began_from.prefix == product.prefix and not product.is_blank()

  // The answer goes by what the file has, and a save that's there is never denied.
  claim if last CatalogFile.load returned found {
    match result {
      :has_the_save(catalog) => catalog == found and found.products.has(product)
      :as_it_was => not found.products.has(product) and has_version(found, began_from)
      :unknown => not found.products.has(product) and not has_version(found, began_from)
    }
  } else {
    result is :unknown
  }

  catalog = @load() catch _ { return :unknown }
  current = catalog.product(product.prefix)
  if current == product { return :has_the_save(catalog) }
  if current.is_same_version(began_from) { :as_it_was } else { :unknown }
}

// Returns the catalog that a file with these contents should be given.
fn updated(
  contents: [u8]?,
  has_existed: Bool,
  began_from: Product,
  product: Product,
  has_deliveries: Bool,
) -> Catalog {
  require began_from.prefix == product.prefix

  // Nobody's save is overwritten, and nothing else stops a sound product.
  claim if catalog_in(contents, has_existed) returns found {
    is_current =
      has_version(found, began_from) or (not has_deliveries and has_version(found, product))
    succeeds == (is_current and is_sound_product(product))
  } else {
    fails
  }

  claim if succeeds {
    changes_only(catalog_in(contents, has_existed), result, product) and is_sound(result)
  }

  claim if fails Outdated(outdated) { outdated.catalog == catalog_in(contents, has_existed) }

  // One unsound product would lock staff out of the whole catalog.
  if product_fault(product) is some(fault) { fail Unsound { fault } }

  var catalog = catalog_in(contents, has_existed)

  // A save that was reported as failed may have reached the file, and can be tried again. But a
  // figure that matches a delivery's is somebody else's change, to which the delivery is still due.
  current = catalog.product(product.prefix)
  is_repeat = not has_deliveries and current.is_same_version(product)
  if not current.is_same_version(began_from) and not is_repeat { fail Outdated { catalog } }

  catalog.put(product)
  catalog
}

fn catalog_in(contents: [u8]?, has_existed: Bool) -> Catalog {
  // Neither a damaged file nor one that has gone is taken for an empty one.
  claim match contents {
    none => if has_existed { fails Missing } else { succeeds and result.products.is_empty() }
    some(bytes) => if decode(bytes) returns found { succeeds and result == found } else { fails }
  }

  if contents is some(bytes) { return decode(bytes) }
  if has_existed { fail Missing {} }
  Catalog { products: [] }
}

// Whichever variants are cut from a product that's been saved, it no longer passes the checks that
// the file is read with. So a cut can't free a code.
pub proof fn a_cut_is_noticed(draft: Draft, left: List<Variant>) {
  claim if publish(draft) returns product {
    left.size >= product.variants.size
      or not is_sound_product(Product { ..product, variants: left })
  }
}

// The catalog has this under its prefix. A product that has never been saved has nothing.
spec fn has_version(catalog: Catalog, product: Product) -> Bool {
  if catalog.products.any(other => other.prefix == product.prefix) {
    catalog.products.any(other => other.is_same_version(product))
  } else {
    Product.blank(product.prefix).is_same_version(product)
  }
}

// The product takes the place of the one with its prefix, or else goes last. The others stay.
spec fn changes_only(before: Catalog, after: Catalog, product: Product) -> Bool {
  if before.products.all(other => other.prefix != product.prefix) {
    return after.products == before.products + [product]
  }

  after.products.size == before.products.size and every at, other in before.products {
    after.products[at] == if other.prefix == product.prefix { product } else { other }
  }
}
