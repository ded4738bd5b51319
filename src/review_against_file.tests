// Edits a product by drawn keys, and compares the review page with what each save then writes. The
// rows that it expects come from the file alone, but for the marks on dropped counts, which aren't
// saved. src/dropped_counts.tests checks which counts those are.
import system { FakeDisk }
import ./catalog { Product, Retirement, Variant }
import ./draft { Draft }
import ./driver {
  Driver, clear, down, escape, go_to, restock, right, saved_products, write_catalog,
}
import ./samples { restocked, stocked_tee }

with Fs, Disk, FileInfo, FileControl = FakeDisk.new()

type Pick = Size where it < 8
type Figure = Int where -4 <= it < 8

type Typing =
  | rename(row: Pick)
  | add_value(row: Pick)
  | add_option(inherited: Pick)
  | move_down(row: Pick)
  | merge(row: Pick, kept: Pick)
  | delete(row: Pick)
  | exclude(row: Pick)
  | include
  | add_rule(value: Pick, price: Pick)
  | add_surcharge(value: Pick, amount: Figure)
  | delete_price(row: Pick)
  | own_price(row: Pick, price: Pick)
  | count(row: Pick, units: Pick)
  | deliver(row: Pick, units: Pick)
  | write_off(row: Pick)
  | move_stock(row: Pick, target: Pick)
  | undo

type Action = edit_by(Typing) | restock(variant: Pick, units: Figure) | settle_and_save(Pick) | save
type Actions = List<Action> where it.size <= 12

// On some rows these keys do something else, or nothing, but they never save or close.
fn keys_for(typing: Typing, name: Str) -> Text {
  match typing {
    :rename(row) => "{go_to(1, row)}r{clear}{name}\r"
    :add_value(row) => "{go_to(1, row + 1)}a{name}\r"
    :add_option(inherited) => "1o{name}\r{name}y,{name}z\r{down.repeat(inherited % 2)}\r"
    :move_down(row) => "{go_to(1, row)}]"
    :merge(row, kept) => "{go_to(1, row + 2)}m{down.repeat(kept % 2)}\r"
    :delete(row) => "{go_to(1, row + 1)}d\r"
    :exclude(row) => "{go_to(4, row)}x"
    :include => "2d"
    :add_rule(value, price) => "3a{down.repeat(value % 2)}{right.repeat(value / 2)}\r{price}\r"
    :add_surcharge(value, amount) =>
      "3+{down.repeat(value % 2)}{right.repeat(value / 2)}\r{amount * 7}\r"
    :delete_price(row) => "{go_to(3, row)}d"
    :own_price(row, price) => "{go_to(4, row)}p{clear}{price}.5\r"
    :count(row, units) => "{go_to(4, row)}c{units}\r"
    :deliver(row, units) => "{go_to(4, row)}c+{units}\r"
    :write_off(row) => "{go_to(5, row)}w"
    :move_stock(row, target) => "{go_to(5, row)}m{down.repeat(target)}\r"
    :undo => "u"
  }
}

// Keeps the product small enough for every row of its review to be on the screen.
fn Driver.has_room_for(self, typing: Typing) -> Bool {
  editor = @app.editor else panic("a product is open")
  form = editor.draft.form
  typing is not :add_value(_) | :add_option(_)
    or (form.combination_count() <= 8 and form.options.size <= 3)
}

fn rows_on(screen: Str) -> List<Text> {
  verbs = ["continues", "appears", "retires"]
  screen.lines().filter(line => verbs.any(verb => line.starts_with(verb))).map(line => copy line)
}

fn Driver.settle(edit self, pick: Pick) {
  while rows_on(@press("5")).find_where(row => row.contains("!")) is some(row) {
    screen = @press(go_to(5, row))
    keys = if screen.contains("p own price") {
      "p{clear}99\r"
    } else if screen.contains("m move stock") and (pick + row) % 3 != 0 {
      "m{down.repeat(pick)}\r"
    } else {
      "w"
    }

    expect @press(keys) != screen
  }
}

fn change_text(before: Str, after: Str) -> Text {
  if before == after { after } else { "{before} → {after}" }
}

fn retiring_stock(in_file: Int, retirement: Retirement) -> Text {
  if retirement.moved is some(move) {
    return "{change_text("{in_file}", "{move.units}")} to {move.to}"
  }

  units = retirement.written_off else return "0"
  "{change_text("{in_file}", "{units}")} written off"
}

// Returns the row that says what a save did to a variant. One that had already retired has none.
fn row_for(before: Variant?, after: Variant) -> Text? {
  name = "{after.code} {after.description}"
  was = before else {
    :on_sale(now) = after.status else panic("a new variant is on sale")
    return "appears {name} {now.price} {now.stock}"
  }

  :on_sale(listing) = was.status else {
    expect after == was
    return none
  }

  match after.status {
    :retired(retirement) => "retires {name} {retiring_stock(listing.stock, retirement)}"
    :on_sale(now) => {
      renamed = if was.description == after.description { "" } else { " (was {was.description})" }
      price = change_text("{listing.price}", "{now.price}")
      "continues {name}{renamed} {price} {change_text("{listing.stock}", "{now.stock}")}"
    }
  }
}

fn expect_shown(screen: Str, draft: Draft, before: Product, after: Product) {
  var rows = List<Text>()
  for position, variant in after.variants {
    row = row_for(before.variants.get(position), variant) else continue
    mark = draft.dropped_count(position).map(count => " (count of {count} dropped)") else ""
    rows.push(row + mark)
  }

  expect rows_on(screen).sorted() == rows.sorted()

  [continuing, appearing, retiring] = ["continues", "appears", "retires"].map(
    verb => rows.count(row => row.starts_with(verb))
  ) else panic("there are three")
  expect screen.lines().has("{continuing} continuing, {appearing} appearing, {retiring} retiring")
  expect screen.starts_with("{after.form.name} (TEE)")
}

// `last_read` is the product as the file had it when the editor last looked.
fn Driver.save_and_compare(edit self, edit last_read: Product) {
  shown = @press("5")
  draft = copy @app.editor?.draft else panic("a product is open")
  before = saved_products()[0]
  reply = @press("s\r")
  after = saved_products()[0]
  if shown.contains("!") {
    expect reply.contains("still to settle") and after == before
    return
  }

  if reply.contains("Saved to") {
    expect before == last_read or before == after
    expect_shown(shown, draft.value, last_read, after)
  } else {
    expect reply.contains("the stock in the file has changed")
    expect before != last_read and after == before
  }

  last_read = after
}

fn expect_saved_as_shown(actions: Actions, last: Pick) {
  var driver = Driver.editing(stocked_tee()), last_read = stocked_tee()
  driver.session.resize((120, 50))

  // The first of the two last saves may find that the stock has changed.
  for at, action in actions + [:settle_and_save(last), :settle_and_save(last)] {
    before = saved_products()[0]
    match action {
      :edit_by(typing) => if driver.has_room_for(typing) {
        driver.press(keys_for(typing, "V{at}"))
        if driver.app.editor?.dialog is not none { driver.press(escape) }
        expect saved_products() == [before]
      }
      :restock(variant, units) =>
        write_catalog([restocked(before, variant % before.variants.size, units)])
      :settle_and_save(pick) => {
        driver.settle(pick)
        driver.save_and_compare(edit last_read)
      }
      :save => driver.save_and_compare(edit last_read)
    }
  }

  expect not driver.press("").contains("not saved")
}

test "what's saved is what the review page showed" (actions: Actions, last: Pick) {
  expect_saved_as_shown(actions, last)
}

test "a row that's marked with a dropped count is saved as it's shown" {
  expect_saved_as_shown([:edit_by(:count(0, 1)), :restock(0, 0)], 0)
}
