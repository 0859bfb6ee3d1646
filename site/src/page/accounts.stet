// A table of where every drop has gone.
import fields
import extra/data_table
import widgets/dialog
import ../colony/census { Account }

data Line { syrup: Text, poured: Int, in_puddles: Int, in_ants: Int, in_jars: Int, digested: Int }
Line is fields.Fields

fn line_of(account: Account) -> Line {
  Account { dye, poured, in_puddles, in_ants, in_jars, digested } = account
  Line { syrup: dye.label, poured, in_puddles, in_ants, in_jars, digested }
}

pub view Accounts(accounts: List<Account>, on.close) {
  live columns = [
    data_table.column("syrup", "Syrup", sortable: false),
    count_column("poured", "Poured"),
    count_column("in_puddles", "In puddles"),
    count_column("in_ants", "In ants"),
    count_column("in_jars", "In jars"),
    count_column("digested", "Digested"),
  ]
  live table = data_table.table(accounts.map(line_of), line => line.syrup, @columns)

  <dialog.Dialog class="accounts" aria-label="Every drop" on.close={on.close()}>
    <h2>"Every drop"</h2>
    <p class="muted">
      "In each row, the other four numbers add up to what was poured. That includes what the colony had eaten before you came."
    </p>
    <data_table.Table table={@table} label="Drops of each syrup"/>
    <footer><button on.click={on.close()}>"Close"</button></footer>
  </dialog.Dialog>
}

fn count_column(field: Str, label: Str) -> data_table.Column {
  data_table.column(field, label, sortable: false, numeric: true)
}
