import system { FakeDisk }
import tasks
import ./catalog { Product }
import ./catalog_format { Damaged }
import ./driver { file }
import ./pricing { Rule }
import ./review { Unsettled }
import ./samples { blue, edited, medium, saved_after, stocked_tee, stocks, summary }

with Fs, Disk, FileInfo, FileControl = FakeDisk.new()

// Each of these stands for a separate run of the program.
fn load(path: Path) -> Catalog {
  var fresh = CatalogFile.new(path)
  fresh.load()
}

fn save(path: Path, draft: Draft) -> Catalog {
  var fresh = CatalogFile.new(path)
  fresh.save(draft)
}

fn start_with_tee() { io.save(file, encode(Catalog { products: [stocked_tee()] })) }

fn mug_draft() -> Draft {
  edited(Product.blank("MUG"), [:rename_product("Mug"), :add_rule(Rule { values: [], price: 8 })])
}

fn adding_size(name: Str) -> Draft { edited(stocked_tee(), [:add_values(0, [name])]) }

test "the first save makes the file" {
  expect load(file).products.is_empty()
  expect save(file, mug_draft()) == load(file)
  expect summary(load(file).product("MUG")) == ["MUG-001 Mug 8.00"]
}

test "the file is missing if its whole folder has been moved" {
  io.make_folders("shop")
  var in_shop = CatalogFile.new("shop/catalog.json")
  _ = in_shop.save(mug_draft())
  io.rename("shop", "old shop")
  expect in_shop.load() fails Missing {}
  expect in_shop.save(mug_draft()) fails Missing {}
  expect not io.exists("shop")
}

test "a draft with a problem isn't saved" {
  start_with_tee()
  expect save(file, edited(stocked_tee(), [:remove_value(0, 0)])) fails Unsettled { problems: 1 }
  expect load(file).products == [stocked_tee()]
}

test "a file that's been damaged is left alone" {
  io.save(file, "shopping list")
  expect save(file, mug_draft()) fails Damaged { .. }
  expect io.read_text(file) == "shopping list"
}

test "a product that the file couldn't be read with isn't saved" {
  start_with_tee()
  draft = edited(stocked_tee(), [:add_exclusion([99])])
  expect save(file, draft) fails Unsound { fault: "an exclusion doesn't fit the options" }
  expect load(file).products == [stocked_tee()]
}

test "a save can be repeated" {
  start_with_tee()
  expect save(file, adding_size("L")) == save(file, adding_size("L"))
}

// Returns the T-shirt with TEE-004 retired, and writes it without the variant at this position.
fn write_with_cut(position: Size, codes_given: Int?) -> Product {
  retired = saved_after(stocked_tee(), [:add_exclusion([medium, blue]), :decide(3, :write_off)])
  product = Product { ..retired, codes_given }
  var cut = copy product
  _ = cut.variants.remove(position)
  io.save(file, encode(Catalog { products: [cut] }))
  product
}

test "a variant that's cut by hand is noticed, and the file is left alone" {
  product = write_with_cut(each(0..4), 4)
  cut = io.read(file)
  expect load(file) fails Damaged { .. }
  expect save(file, edited(product, [:add_values(0, ["L"])])) fails Damaged { .. }
  expect io.read(file) == cut
}

test "in an older file, a cut from before the end of the list is noticed" {
  _ = write_with_cut(each(0..3), none)
  expect load(file) fails Damaged { .. }
}

// README.md gives this limit.
test "in an older file, a cut from the end is noticed only by a draft that began before it" {
  product = write_with_cut(3, none)
  expect save(file, edited(product, [:add_values(0, ["L"])])) fails Outdated { .. }

  later = edited(load(file).product("TEE"), [:add_values(0, ["L"])])
  expect summary(save(file, later).product("TEE"))[3] == "TEE-004 L / Red 20.00"
}

fn is_saved(draft: Draft) -> Bool {
  _ = save(file, draft) catch Outdated(_) { return false }
  true
}

test "of three people who save at once, only one can give out a product's next code" {
  start_with_tee()
  drafts = [adding_size("L"), adding_size("XL"), mug_draft()]
  var saved = List<Bool>()
  simulate(only: [], () => saved = tasks.map(drafts, draft => is_saved(draft)))
  expect saved[0] != saved[1] and saved[2]
  expect load(file).products == [publish(drafts[if saved[0] { 0 } else { 1 }]), publish(drafts[2])]
}

// Books a delivery of TEE-001, and catches up with the file until that's saved.
fn book(units: u64) -> Bool {
  var draft = edited(stocked_tee(), [:deliver(0, units)])
  while not is_saved(draft) {
    draft = draft.with_stock_of(load(file).product("TEE")) else return false
  }

  true
}

test "of three people who book deliveries at once, each adds theirs" {
  start_with_tee()
  deliveries: List<u64> = [12, 12, 24]
  simulate(only: [], () => expect tasks.map(deliveries, units => book(units)) == [true, true, true])
  expect stocks(load(file).product("TEE")) == [53, 0, 7, 1]
}

test "a power cut leaves the old catalog or the new one, and the new one after a success" {
  start_with_tee()
  draft = adding_size("L")
  Disk.power_loss_after = each(0..12)
  succeeded = is_saved(draft) catch io.Error(_) | WriteFailed(_) { false }
  Disk.restart(each(0..10))
  products = load(file).products
  expect products == [publish(draft)] or (products == [stocked_tee()] and not succeeded)
}
