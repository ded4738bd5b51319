// The state of the whole program: the catalog's products, and the one that's open.
import io
import ./catalog { Catalog, Prefix, Product }
import ./catalog_file { CatalogFile, Missing }
import ./catalog_format { Damaged }
import ./dialog { read_prefix }
import ./draft { Draft }
import ./editor { Editor }
import ./form { clean_name }
import ./saving
import ./wording { Refused, explained }

// A new product is asked for its name, and then for its prefix.
pub data NewProduct { name: Text? = none, typed: Text = "", error: Text = "" }

pub data App {
  file: CatalogFile,
  catalog: Frozen<Catalog>,
  selected: Size = 0,
  notice: Text = "",
  new_product: NewProduct? = none,
  editor: Editor? = none,
}

pub fn App.new(take path: Path) -> App {
  var file = CatalogFile.new(path)
  App { catalog: Frozen.of(read_catalog(edit file)), file }
}

fn read_catalog(edit file: CatalogFile) -> Catalog {
  file.load() catch e {
    reason = match e {
      io.Error(error) => "{error}"
      Damaged(damage) => damage.reason
      Missing(_) => "the file is missing."
    }

    fail Refused { reason: "Can't read the catalog: {reason}" }
  }
}

// Reads the file again first, since the list may have been on the screen for hours.
pub fn App.open_selected(edit self) {
  prefix = @catalog.products[@selected].prefix
  if not @reload() { return }

  if @catalog.has(prefix) {
    @editor = Editor.new(Draft.new(@catalog.product(prefix)))
  } else {
    @notice = "{prefix} is no longer in the catalog."
  }
}

// Returns false, and says why in the notice, if the file can't be read.
fn App.reload(edit self) -> Bool {
  @catalog = Frozen.of(read_catalog(edit @file) catch refused {
    @notice = refused.reason
    return false
  })

  true
}

// If a save is in doubt, the list has to show what became of it.
pub fn App.close(edit self) {
  if @editor?.doubt is not none { _ = @reload() }
  @editor = none
}

// Writes the product that's open to the file. If that can't be done, the edits are kept.
pub fn App.save(edit self) {
  claim before CatalogFile.save(file, draft) {
    file == old @file and old @editor is some(shown) and identical(draft, shown.draft.value)
  }

  edit editor = @editor else return
  ending = saving.attempt(edit @file, edit @catalog, editor.draft.value)
  saving.conclude(edit editor, ending)
}

// Takes the answer to whichever question the new product is at.
pub fn App.answer_new_product(edit self) {
  edit asked = @new_product else return
  name = asked.name else {
    cleaned = explained(() => clean_name(asked.typed, []))
    asked = NewProduct { name: cleaned, typed: suggested_prefix(cleaned) }
    return
  }

  var draft = Draft.new(Product.blank(free_prefix(@catalog.value, asked.typed)))
  explained(() => draft.apply(:rename_product(name)))
  @editor = Editor.new(draft)
  @new_product = none
}

fn suggested_prefix(name: Str) -> Text {
  letters = name.upper_ascii().bytes.filter(byte => byte.is_letter() or byte.is_digit())
  letters.first_items(3).utf8_lossy()
}

fn free_prefix(catalog: Catalog, typed: Str) -> Prefix {
  prefix = read_prefix(typed)
  if catalog.has(prefix) {
    fail Refused { reason: "Another product's codes begin with {prefix}." }
  }

  prefix
}
