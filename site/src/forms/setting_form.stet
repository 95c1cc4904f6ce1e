import unicode
import ../rules/register { Id, Register, Setting }
import ../store
import ../wording { spot_name, wont_fix_suffix }
import ./follow { Follow, FollowPicks }
import ./form_dialog { Choice, FormDialog, NameField, Picker, Removal, name_problem }

// A new setting starts out as switched on in the section `at`.
pub view SettingForm(register: Register, id: Id, at: Id?) {
  var name = register.setting(id)?.name else ""
  var places: List<Id> = if at is some(place) {
    [place]
  } else {
    register.setting(id)?.places else []
  }

  var barriers = register.barriers_for(id).map(barrier => barrier.id)

  live saved: Setting? = register.setting(id)
  live other_names =
    register.settings.filter(setting => setting.id != id).map(setting => setting.name)
  live place_problem: Text? = if not @places.any(place => register.has_section(place)) {
    "Choose where it's switched on."
  } else {
    none
  }

  if @saved is some(setting) {
    <Follow field={edit @name} saved={setting.name}/>
    <FollowPicks picks={edit @places} saved={setting.places}/>
    <FollowPicks picks={edit @barriers} saved={register.barriers_for(id).map(it => it.id)}/>
  }
  <FormDialog
    title={if @saved is none { "New setting" } else { "Edit setting" }}
    change={:put_setting(Setting { id, name: unicode.trim(@name), places: @places }, @barriers)}
    problem={name_problem(@name, "setting", others: @other_names) else @place_problem}
    removal={@saved.map(it => Removal {
      change: :remove_setting(id),
      message: "Deleted “{it.name}”.",
    })}
    on.save={store.change(value)}
  >
    <NameField name={edit @name} placeholder="Subtitles, hold instead of mash…"/>
    <Picker
      id="places"
      label="Switched on in"
      hint="It counts for a setup that can get through any one of these."
      choices={register.sections.map(section => Choice { id: section.id, label: section.name })}
      ids={edit @places}
    />
    <Picker
      id="barriers"
      label="Gets around"
      hint="It does nothing for a barrier that isn't listed here."
      choices={register.barriers.map(it => Choice {
        id: it.id,
        label: "{it.name} ({spot_name(register, it.spot)}){wont_fix_suffix(it)}",
      })}
      ids={edit @barriers}
    />
  </FormDialog>
}
