// The treasurer's list of households.
import extra/data_table { DataTable }
import ../../src/households
import ./layout { Field, Shell }

view HouseholdsScreen() at "/households" in Shell {
  live listed = await Server.households.list()
  live columns = [data_table.column("name", "Household")]
  live table = data_table.table(@listed, it => it.id, @columns, default_sort: "name")

  <title>"Households"</title>
  <h1>"Households"</h1>
  <form
    on.submit={
      _ = await Server.households.add(form)
      form.reset()
    }
  >
    <Field label="Household name" name="name" required autocomplete="off"/>
    <button class="primary">"Add household"</button>
  </form>
  <DataTable table={@table} label="Households" empty="No households yet."/>
}
