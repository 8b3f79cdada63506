// Every year in a table, for finding the best and the worst.
import fields
import extra/data_table
import ../rules/weather { first_year }
import ../rules/year { Year }
import ../shapes/shell { band_width }
import ../story/telling { slant_words }

pub data Entry { date: Int, keeper: Text, food: Int, slept: Text, width: F64, slant: Int }
pub Entry is fields.Fields

fn entry_for(year: Year) -> Entry {
  Entry {
    date: year.date,
    keeper: year.keeper.first_name,
    food: year.meals.total(),
    slept: year.sleep().name,
    width: band_width(year.band),
    slant: year.steepness,
  }
}

pub view Daybook(years: List<Year>, ring: Int, on.touch: Int) {
  live columns = [
    data_table.column("date", "Year"),
    data_table.column("keeper", "Keeper"),
    data_table.column("slept", "Slept"),
    data_table.column("food", "Food", numeric: true),
    data_table.column("width", "Band", numeric: true),
    data_table.column("slant", "Slant", numeric: true, cell_class: "wrap"),
  ]
  live table =
    data_table.table(years.map(entry_for), entry => "{entry.date}", @columns, is_paged: false)

  <data_table.Table
    table={@table}
    label="Daybook"
    class="daybook light"
    cards={false}
    empty="Nothing is written yet. Live a year first."
  >
    view cell(entry, field) {
      its_ring = entry.date - first_year + 1
      match field {
        "date" => <button
          class="link row-link"
          aria-current={if its_ring == ring { "true" } else { none }}
          on.click={on.touch(its_ring)}
        >
          "{entry.date}"
        </button>
        "food" => "{entry.food}/30"
        "width" => "{entry.width.to_fixed(2)} mm"
        "slant" => "{entry.slant}, {slant_words(entry.slant)}"
        else => "{@table.cell_text(entry, field)}"
      }
    }
  </data_table.Table>
}
