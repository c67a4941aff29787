// The list of equipment and its settings.
import fields
import icons { Icon }
import extra/data_table { DataTable }
import widgets/dialog
import widgets/menus
import ../../share/setting { Naming, Setting }
import ../../src/account
import ../../src/equipment
import ./layout { Shell }
import ./setting_form { NewSettingDialog, RenameDialog, ScaleDialog }

data SettingRow { id: Text, equipment: Text, name: Text, values: Text }

SettingRow is fields.Fields

view EquipmentScreen() at "/equipment" in Shell {
  live me = await Server.account.me()
  live settings = await Server.equipment.list()
  live rows = @settings.map(it => SettingRow {
    id: it.id,
    equipment: it.equipment,
    name: it.name,
    values: it.scale.describe(),
  })

  live columns = [
    data_table.column("equipment", "Equipment"),
    data_table.column("name", "Setting"),
    data_table.column("values", "Values", sortable: false, cell_class: "wrap"),
    data_table.actions_column("Actions"),
  ]
  live table = data_table.table(@rows, row => row.id, @columns)
  var is_adding = false
  var editing_id: Text? = none
  var renaming: Naming? = none

  <title>"Equipment"</title>
  <header>
    <hgroup><h1>"Equipment"</h1><p>"The settings that an order can give a value to."</p></hgroup>
    if @me.duties.has(:give_orders) {
      <button class="primary" on.click={@is_adding = true}>
        <Icon name={icons.plus}/>"Add a setting"
      </button>
    }
  </header>
  <DataTable table={@table} label="Settings" empty="No equipment has been listed yet.">
    view cell(row, field) {
      if field != "actions" {
        {@table.cell_text(row, field)}
      } else if @me.duties.has(:give_orders)
          and @settings.first_where(it => it.id == row.id) is some(setting) {
        <SettingMenu
          setting={setting}
          on.edit={@editing_id = setting.id}
          on.rename={@renaming = value}
        />
      }
    }
  </DataTable>
  if @settings.first_where(it => it.id == @editing_id) is some(setting) {
    <ScaleDialog setting={setting} on.close={@editing_id = none}/>
  }
  if @renaming is some(opened) {
    <RenameDialog key={opened.id} opened={opened} listed={@settings} on.close={@renaming = none}/>
  }
  if @is_adding {
    <NewSettingDialog listed={@settings} on.close={@is_adding = false}/>
  }
}

view SettingMenu(setting: Setting, on.edit, on.rename: Naming) {
  action rename() {
    skip if running

    opened = await Server.equipment.naming(setting.id)
    await on.rename(opened)
  }

  action remove() {
    skip if running

    if await dialog.confirm(
      "Remove {setting.title()}?",
      accept: "Remove it",
      is_destructive: true,
    ) {
      await Server.equipment.remove(setting.id)
    }
  }

  <menus.Menu aria-label="Change {setting.title()}" class="ghost icon">
    view label() { <Icon name={icons.ellipsis}/> }
    <menus.MenuItem on.click={rename()}>"Rename…"</menus.MenuItem>
    <menus.MenuItem on.click={on.edit()}>"Change its values…"</menus.MenuItem>
    <menus.MenuItem on.click={remove()}>"Remove…"</menus.MenuItem>
  </menus.Menu>
}
