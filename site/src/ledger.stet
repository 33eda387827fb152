// Every price change in the days that a chapter shows, each with the rival that caused it.
import fields
import extra/data_table { DataTable, column }
import widgets/dialog
import ./amounts { lira_text }
import ./history { History }
import ./wording { cause_text, day_text, name_of }

// The table sorts by the numbers, and searches the words that they're shown as.
data Entry {
  day: Int,
  day_shown: Text,
  shop: Text,
  from: Int,
  from_shown: Text,
  to: Int,
  to_shown: Text,
  rival: Text,
  why: Text,
}

Entry is fields.Fields

fn entries(history: History, last_day: Size) -> List<Entry> {
  var found = List<Entry>()
  for day in 1..=last_day {
    for shop, turn in history.day(day).changes {
      change = turn else continue
      found.push(Entry {
        day,
        day_shown: day_text(day),
        shop: name_of(shop),
        from: change.from,
        from_shown: lira_text(change.from),
        to: change.to,
        to_shown: lira_text(change.to),
        rival: name_of(change.rival),
        why: cause_text(change),
      })
    }
  }

  found
}

pub view Ledger(history: History, last_day: Size, on.close) {
  live rows = entries(history, last_day)
  live columns = [
    column("day", "When", also_shows: ["day_shown"]),
    column("shop", "Shop", filter: true),
    column("from", "From", numeric: true, searchable: false, also_shows: ["from_shown"]),
    column("to", "To", numeric: true, searchable: false, also_shows: ["to_shown"]),
    column("rival", "Caused by", filter: true),
    column("why", "How", sortable: false),
  ]
  live table = data_table.table(@rows, entry => "{entry.day} {entry.shop}", @columns)

  <dialog.Dialog class="ledger" aria-label="Ledger" on.close={on.close()}>
    <header>
      <h2>
        "{@rows.size.with_noun("price change", "price changes")} in {last_day.with_commas()} days"
      </h2>
      <button type="button" on.click={on.close()}>"Close"</button>
    </header>
    <DataTable table={@table} label="Price changes" empty="Nobody has changed a price.">
      view cell(entry, field) {
        match field {
          "day" => "{entry.day_shown}"
          "from" => "{entry.from_shown}"
          "to" => "{entry.to_shown}"
          else => "{@table.cell_text(entry, field)}"
        }
      }
    </DataTable>
  </dialog.Dialog>
}
