// A dialog that lists everyone, to read on a phone or to print.
import icons { Icon }
import extra/data_table { Query }
import widgets/dialog
import ./ancestry { Id }
import ./family { Family }
import ./roster
import ./session
import ./verdict { to_be }
import ./wording { capitalized, describe, whose }

pub view WhosWho(family: Family, viewer: Id) {
  live rows = roster.of(family, viewer)
  live columns = [
    column("name", "Who"),
    column("term", capitalized("{whose(family, viewer)}…")),
    column("in_return", capitalized("{describe(family, viewer)} {to_be(viewer)} their…")),
  ]

  // One page holds them all, so that every row is drawn.
  live table = data_table.table(@rows, row => "{row.person}", @columns, Query {
    page_size: family.people.size,
  })

  <dialog.Dialog class="whos-who" aria-labelledby="whos-who" on.close={session.close_list()}>
    <header>
      <h2 id="whos-who">"Who’s who"</h2>
      <button class="primary" on.click={Window.print()}><Icon name={icons.printer}/>"Print"</button>
      <button on.click={session.close_list()}>"Close"</button>
    </header>
    <data_table.Table table={@table} label="Relatives"/>
  </dialog.Dialog>
}

fn column(field: Str, label: Str) -> data_table.Column {
  data_table.column(field, label, sortable: false, cell_class: "wrap")
}
