// The list of equipment and its settings.
import fields
import icons { Icon }
import extra/data_table { DataTable }
import ../../src/account
import ../../src/equipment
import ./layout { Shell }
import ./setting_form { SettingDialog }

data SettingRow { id: Text, equipment: Text, name: Text, values: Text }

SettingRow is fields.Fields

view EquipmentScreen() at "/equipment" in Shell {
  live me = await Server.account.me()
  live settings = await Server.equipment.list()
  live rows = @settings.map(it => SettingRow {
    id: it.id,
    equipment: it.equipment,
    name: it.name,
    values: it.scale.describe(),
  })

  live columns = [
    data_table.column("equipment", "Equipment"),
    data_table.column("name", "Setting"),
    data_table.column("values", "Values", sortable: false, cell_class: "wrap"),
  ]
  live table = data_table.table(@rows, row => row.id, @columns)
  var is_adding = false

  <title>"Equipment"</title>
  <header>
    <hgroup><h1>"Equipment"</h1><p>"The settings that an order can give a value to."</p></hgroup>
    if @me.duties.has(:give_orders) {
      <button class="primary" on.click={@is_adding = true}>
        <Icon name={icons.plus}/>"Add a setting"
      </button>
    }
  </header>
  <DataTable table={@table} label="Settings" empty="No equipment has been listed yet."/>
  if @is_adding {
    <SettingDialog listed={@settings} on.close={@is_adding = false}/>
  }
}
