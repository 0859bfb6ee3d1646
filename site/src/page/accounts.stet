// A table of where every drop has gone.
import fields
import extra/data_table
import widgets/dialog
import ../colony/census { Account }

data Line {
  syrup: Text,
  poured: Text,
  in_puddles: Text,
  in_ants: Text,
  in_jars: Text,
  digested: Text,
}

Line is fields.Fields

fn line_of(account: Account) -> Line {
  Line {
    syrup: account.dye.label,
    poured: account.poured.with_commas(),
    in_puddles: account.drops.in_puddles.with_commas(),
    in_ants: account.drops.in_ants.with_commas(),
    in_jars: account.drops.in_jars.with_commas(),
    digested: account.drops.digested.with_commas(),
  }
}

pub view Accounts(accounts: List<Account>, on.close) {
  live columns = [
    data_table.column("syrup", "Syrup", sortable: false),
    count_column("poured", "Poured"),
    count_column("in_puddles", "In puddles"),
    count_column("in_ants", "In ants"),
    count_column("in_jars", "In jars"),
    count_column("digested", "Digested"),
  ]
  live table = data_table.table(accounts.map(line_of), line => line.syrup, @columns)

  <dialog.Dialog class="accounts" aria-label="Every drop" on.close={on.close()}>
    <h2 tabindex="-1" autofocus>"Every drop"</h2>
    <p class="muted">
      "In each row, the other four numbers add up to what was poured. That includes what the colony had eaten before you came."
    </p>
    <data_table.Table table={@table} label="Drops of each syrup"/>
    <footer><button on.click={on.close()}>"Close"</button></footer>
  </dialog.Dialog>
}

fn count_column(field: Str, label: Str) -> data_table.Column {
  data_table.column(field, label, sortable: false, numeric: true)
}
