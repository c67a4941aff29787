// The forms that add a setting to the list of equipment, rename one and change its values.
import calls { Seen }
import editing { Draft }
import text_search
import widgets/combobox
import widgets/dialog
import ../../share/setting { Naming, Scale, Setting }
import ../../src/equipment
import ./layout { Field }

pub view NewSettingDialog(listed: List<Setting>, on.close) {
  var scale = Draft<Scale>.blank()

  <dialog.Dialog aria-label="New setting" on.close={on.close()}>
    // allow(unchecked-edit): This only adds. The saved names are just suggestions.
    <form
      edits={edit @scale}
      key={1}
      on.submit={
        _ = await Server.equipment.add(form)
        on.close()
      }
    >
      <h2>"New setting"</h2>
      <EquipmentField name="equipment" listed={listed}/>
      <Field label="What is set" name="name" placeholder="Opening" required/>
      <ScaleFields scale={edit @scale}/>
      <footer>
        <button type="button" on.click={on.close()}>"Close"</button>
        <button class="primary">"Add"</button>
      </footer>
    </form>
  </dialog.Dialog>
}

// `opened` doesn't follow the list, so the dialog is still there to say why a save was stopped.
pub view RenameDialog(opened: Naming, listed: List<Setting>, on.close) {
  live full_name = opened.full_name()

  <dialog.Dialog aria-label="Rename a setting" on.close={on.close()}>
    <form
      key={opened.id}
      on.submit={
        // allow(unchecked-edit): No refresh changes `opened`.
        await Server.equipment.rename(Seen.of(opened), form)
        on.close()
      }
    >
      <hgroup>
        <h2>"Rename {@full_name.title()}"</h2>
        <p>"It keeps its values and its orders. No other setting is renamed."</p>
      </hgroup>
      <EquipmentField name="equipment" listed={listed} initial={@full_name.equipment}/>
      <Field label="What is set" name="name" value={@full_name.name} required/>
      <footer>
        <button type="button" on.click={on.close()}>"Close"</button>
        <button class="primary">"Save"</button>
      </footer>
    </form>
  </dialog.Dialog>
}

pub view ScaleDialog(setting: Setting, on.close) {
  var scale = Draft.of(setting.scale)

  <dialog.Dialog aria-label="Change its values" on.close={on.close()}>
    <form
      edits={edit @scale}
      key={setting.id}
      on.submit={
        await Server.equipment.change_scale(setting.id, form)
        on.close()
      }
    >
      <h2>{setting.title()}</h2>
      <ScaleFields scale={edit @scale}/>
      <footer>
        <button type="button" on.click={on.close()}>"Close"</button>
        <button class="primary">"Save"</button>
      </footer>
    </form>
  </dialog.Dialog>
}

view EquipmentField(listed: List<Setting>, name: HtmlName, initial: Text = "") {
  var typed = initial
  live names = Map.of(listed, it => (Text(it.equipment), true)).keys()

  <div>
    <label>
      "Name of equipment"
      <combobox.Combobox
        name={name}
        placeholder="Spillway gate 1"
        required
        text={@typed}
        options={@names.filter(name => text_search.contains(name, @typed))}
        on.input={@typed = value}
        on.pick={@typed = value}
      >
        view row(name) { {name} }
      </combobox.Combobox>
    </label>
  </div>
}

view ScaleFields(edit scale: Draft<Scale>) {
  <fieldset class="row">
    <legend>"Its values are"</legend>
    <label><input type="radio" value="range" checked={edit @scale}/>"Numbers"</label>
    <label><input type="radio" value="positions" checked={edit @scale}/>"Named positions"</label>
  </fieldset>
  if @scale.range.is_on() {
    <div class="side-by-side">
      <Field label="Lowest" value={edit @scale.range.low} inputmode="decimal" required/>
      <Field label="Highest" value={edit @scale.range.high} inputmode="decimal" required/>
      <Field label="Unit" value={edit @scale.range.unit}/>
    </div>
  }
  if @scale.positions.is_on() { <PositionsField scale={edit @scale}/> }
}

view PositionsField(edit scale: Draft<Scale>) {
  live chosen = @scale.positions.map(it => combobox.Option { value: it.text(), label: it.text() })

  fn choose(options: [combobox.Option]) {
    @scale.positions.clear()
    for option in options { editing.enter(edit @scale.positions.add(), option.label) }
  }

  <div form-part={edit @scale.positions}>
    <combobox.MultiSelect
      aria-label="Positions"
      chosen={@chosen}
      options={some([])}
      allows_custom={true}
      on.change={choose(value)}
    />
    <small class="muted">"Type each one, such as Open, and press Enter."</small>
  </div>
}
