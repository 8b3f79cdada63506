// Every year in a table, for finding the best and the worst.
import fields
import extra/data_table
import ../rules/weather { first_year }
import ../rules/year { Year }
import ../shapes/shell { band_width }

pub data Entry { date: Int, keeper: Text, food: Int, slept: Text, width: F64, slant: Int }
pub Entry is fields.Fields

fn entry_for(year: Year) -> Entry {
  Entry {
    date: year.date,
    keeper: year.keeper.first_name,
    food: year.meals.total(),
    slept: year.sleep().name,
    width: band_width(year.band),
    slant: year.steepness,
  }
}

pub view Daybook(years: List<Year>, ring: Int, on.touch: Int) {
  live columns = [
    data_table.column("date", "Year", width: 68),
    data_table.column("keeper", "Keeper", width: 90),
    data_table.column("slept", "Slept", width: 80),
    data_table.column("food", "Food", width: 72, numeric: true),
    data_table.column("width", "Band", width: 88, numeric: true),
    data_table.column("slant", "Slant", width: 72, numeric: true),
  ]
  live table =
    data_table.table(years.map(entry_for), entry => "{entry.date}", @columns, is_paged: false)

  <data_table.Table
    table={@table}
    label="Daybook"
    class="daybook light"
    cards={false}
    empty="Nothing is written yet. Live a year first."
  >
    view cell(entry, field) {
      its_ring = entry.date - first_year + 1
      match field {
        "date" => <button
          class="link row-link"
          aria-current={if its_ring == ring { "true" } else { none }}
          on.click={on.touch(its_ring)}
        >
          "{entry.date}"
        </button>
        "food" => "{entry.food}/30"
        "width" => "{entry.width.to_fixed(2)} mm"
        else => "{@table.cell_text(entry, field)}"
      }
    }
  </data_table.Table>
}
