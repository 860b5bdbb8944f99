// The logbook that's kept in this browser, and the dialog that shows it.
import fields
import storage
import extra/data_table
import widgets/dialog
import ./report { Award }
import ./rules/fleet { ShipNumber }
import ./rules/logbook { Entry, Logbook }
import ./rules/units { Length }
import ./words

live saved = storage.slot("logbook", Logbook(), from_text: logbook.salvage)

// This reads the same text strictly, to tell whether any of it was left out.
live intact = storage.slot("logbook", Logbook(), from_text: logbook.from_saved)

pub live book = @saved.value

pub fn record(ship: ShipNumber, entry: Entry) {
  // Damaged text is set aside first, since a result that isn't the ship's best writes nothing.
  if @intact.is_unreadable { @intact.set(@book) }
  @saved.change(it => it.record(ship, entry))
}

data Row { number: ShipNumber, name: Text, stars: Int, is_flooded: Bool, distance: Length }
Row is fields.Fields

pub view LogbookDialog(on.choose: ShipNumber, on.close) {
  live rows = @book.best.map((number, entry) => Row {
    number,
    name: fleet.name_of(number),
    stars: entry.verdict.stars,
    is_flooded: entry.is_flooded,
    distance: entry.offset.abs(),
  })

  live columns = [
    data_table.column("number", "No.", width: 64),
    data_table.column("name", "Ship"),
    data_table.column("stars", "Best", width: 148),
    data_table.column("distance", "Off by", width: 116, numeric: true),
  ]
  live table = data_table.table(
    @rows,
    row => "{row.number}",
    @columns,
    default_sort: "number",
    is_paged: false,
  )

  <dialog.Dialog aria-label="Logbook" class="reading" on.close={on.close()}>
    <h2>"Logbook"</h2>
    if @intact.is_unreadable {
      <p class="damage">
        if @rows.is_empty() {
          "Your saved logbook couldn't be read, so your next docking starts a new one."
        } else {
          "Part of this logbook couldn't be read, and has been left out."
        }
      </p>
    }
    if @rows.is_empty() {
      <p>
        "There's nothing here yet. Pump a dock dry, and your best docking of that ship is written down."
      </p>
    } else {
      <p>
        "{@book.stars().with_noun("star", "stars")} from {@rows.size.with_noun("ship", "ships")}. Choose one to dock her again."
      </p>
      <data_table.Table table={@table} label="Ships" cards={false} style.max-height="50vh">
        view cell(row, field) {
          match field {
            "name" => <button class="link" on.click={on.choose(row.number)}>{row.name}</button>
            "stars" => <Award stars={row.stars} is_flooded={row.is_flooded}/>
            "distance" => "{words.distance(row.distance)}"
            else => "{row.number}"
          }
        }
      </data_table.Table>
    }
    <footer>
      <button on.click={on.choose(ShipNumber(1 + Random.below(fleet.fleet_size)))}>
        "Any ship"
      </button>
      <button class="primary" autofocus on.click={on.close()}>"Close"</button>
    </footer>
  </dialog.Dialog>
}
