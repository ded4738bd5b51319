// Reads and writes the catalog file, which other people and programs may be changing too.
import io
import ./catalog { Catalog }
import ./catalog_format { decode, encode }
import ./draft { Draft }
import ./review { publish }

// How long a save waits for another one, while the screen stands still.
const time_to_wait = 5s

// The file no longer has the product that the draft began from. This is what it holds now.
pub data Outdated { catalog: Catalog }

// A missing file is an empty catalog.
pub fn load(path: Path) -> Catalog {
  contents = io.read(path) catch io.Error { reason: :missing, .. } {
    return Catalog { products: [] }
  }

  decode(contents)
}

// Saves the draft's product, and leaves the others as they are in the file. Returns the catalog
// that it wrote.
pub fn save(path: Path, draft: Draft) -> Catalog {
  claim before io.update { publish(draft) returned _ }

  product = publish(draft)
  var catalog = Catalog { products: [] }
  io.update(path, wait: time_to_wait, contents => {
    catalog = if contents is some(bytes) { decode(bytes) } else { Catalog { products: [] } }

    // A save that was reported as failed may have reached the file, and can be tried again.
    current = catalog.product(product.prefix)
    if current != draft.saved.value and current != product { fail Outdated { catalog } }
    catalog.put(product)
    encode(catalog)
  })

  catalog
}
