// The form that adds a setting to the list of equipment.
import text_search
import widgets/combobox
import widgets/dialog
import ../../share/setting { Setting }
import ../../src/equipment
import ./layout { Field }

pub view SettingDialog(listed: List<Setting>, on.close) {
  var has_positions = false

  <dialog.Dialog aria-label="New setting" on.close={on.close()}>
    // allow(unchecked-edit): This only adds. The saved names are just suggestions.
    <form
      on.submit={
        _ = await Server.equipment.add(form)
        on.close()
      }
    >
      <h2>"New setting"</h2>
      <EquipmentField listed={listed}/>
      <Field label="What is set" name="name" placeholder="Opening" required/>
      <fieldset class="row">
        <legend>"Its values are"</legend>
        <label>
          <input
            type="radio"
            name="scale"
            value="range"
            checked
            on.change={@has_positions = false}
          />
          "Numbers"
        </label>
        <label>
          <input type="radio" name="scale" value="positions" on.change={@has_positions = true}/>
          "Named positions"
        </label>
      </fieldset>
      if @has_positions { <PositionsField/> } else { <RangeFields/> }
      <footer>
        <button type="button" on.click={on.close()}>"Close"</button>
        <button class="primary">"Add"</button>
      </footer>
    </form>
  </dialog.Dialog>
}

view EquipmentField(listed: List<Setting>) {
  var typed = ""
  live names = Map.of(listed, it => (Text(it.equipment), true)).keys()

  <div>
    <label>
      "Name of equipment"
      <combobox.Combobox
        name="equipment"
        placeholder="Spillway gate 1"
        required
        text={@typed}
        options={@names.filter(name => text_search.contains(name, @typed))}
        on.input={@typed = value}
        on.pick={@typed = value}
      >
        view row(name) { {name} }
      </combobox.Combobox>
    </label>
  </div>
}

view RangeFields() {
  <div class="side-by-side">
    <Field label="Lowest" name="scale.range.low" value="0" inputmode="decimal" required/>
    <Field label="Highest" name="scale.range.high" inputmode="decimal" required/>
    <Field label="Unit" name="scale.range.unit" placeholder="%"/>
  </div>
}

view PositionsField() {
  var chosen: List<combobox.Option> = []

  <div>
    <combobox.MultiSelect
      aria-label="Positions"
      name="scale.positions"
      chosen={@chosen}
      options={some([])}
      allows_custom={true}
      on.change={@chosen = value}
    />
    <small class="muted">"Type each one, such as Open, and press Enter."</small>
  </div>
}
