// The maintainer's list of converters.
import fields
import icons
import extra/data_table
import ../icon_button { IconButton }
import ../rules/converter { Converter }
import ../rules/format { Pattern }
import ../rules/stock { stock_converters }
import ../workspace
import ./converter_form { ConverterForm }

data Row { name: Text, effect: Text, cost: Int }
Row is fields.Fields

fn row_for(converter: Converter) -> Row {
  Row {
    name: converter.name,
    effect: "{converter.takes.label()} → {converter.gives.label()}",
    cost: converter.cost,
  }
}

pub view ConverterList() {
  var editing: Converter? = none

  live converters = workspace.diagram.converters
  live columns = [
    data_table.column("name", "Converter", cell_class: "wrap"),
    data_table.column("cost", "Cost", width: 76),
    data_table.actions_column("Edit"),
  ]
  live table =
    data_table.table(@converters.map(row_for), row => row.name, @columns, is_paged: false)

  <div class="entries">
    <div class="spread">
      <span class="muted">"Proposed chains use only these."</span>
      <button class="primary" on.click={@editing = Converter("", 1, Pattern {}, Pattern {})}>
        "New converter"
      </button>
    </div>
    <data_table.Table
      table={@table}
      label="Converters"
      empty="You have no converters."
      cards={false}
      style.max-height="calc(100dvh - 11rem)"
    >
      view cell(row, field) {
        match field {
          "name" => <span class="converter">
            <strong>{row.name}</strong><small class="muted">{row.effect}</small>
          </span>
          "cost" => <span class="price">"{row.cost}"</span>
          else => <IconButton
            label="Edit {row.name}"
            icon={icons.pencil}
            on.click={@editing = @converters.first_where(it => it.name == row.name)}
          />
        }
      }
    </data_table.Table>
    if not stock_converters.all(it => @converters.has(it)) {
      <button on.click={workspace.restore_stock()}>"Restore the stock converters"</button>
    }
  </div>
  if @editing is some(converter) {
    <ConverterForm original={converter} on.close={@editing = none}/>
  }
}
