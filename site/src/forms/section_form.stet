import unicode
import ../rules/register { Id, Kind, Link, Register, Section }
import ../store
import ../viewing
import ../wording { listed, section_name, wont_fix_suffix }
import ./follow { Follow, FollowPicks }
import ./form_dialog { Choice, FormDialog, NameField, Picker, Removal, name_problem }

// A new section starts out as following `after`.
pub view SectionForm(register: Register, id: Id, after: Id?) {
  var name = register.section(id)?.name else ""
  var kind = register.section(id)?.kind else Kind.play
  var is_start = register.start == id or register.sections.is_empty()
  var entries: List<Id> = if after is some(earlier) { [earlier] } else { register.entries(id) }
  var exits = register.exits(id)

  live others = register.sections.filter(section => section.id != id)
  live choices = @others.map(section => Choice { id: section.id, label: section.name })
  live dropped = register.barriers.filter(barrier => {
    barrier.spot is :along(link) and is_disconnected(link, id, @entries, @exits)
  })

  if register.section(id) is some(section) {
    <Follow field={edit @name} saved={section.name}/>
    <Follow field={edit @kind} saved={section.kind}/>
    <Follow field={edit @is_start} saved={register.start == id}/>
    <FollowPicks picks={edit @entries} saved={register.entries(id)}/>
    <FollowPicks picks={edit @exits} saved={register.exits(id)}/>
  }
  <FormDialog
    title={if register.has_section(id) { "Edit section" } else { "New section" }}
    change={:put_section(
      Section { id, name: unicode.trim(@name), kind: @kind },
      @entries,
      @exits,
      @is_start,
    )}
    problem={name_problem(@name, "section", others: @others.map(section => section.name))}
    warning={
      if @dropped.is_empty() {
        none
      } else {
        "Saving also deletes the barriers on the connections that you've removed: {listed(@dropped.map(it => "“{it.name}”{wont_fix_suffix(it)}"))}."
      }
    }
    removal={register.section(id).map(section => removal_of(register, section))}
    on.save={
      store.change(value)
      viewing.choose_section(id)
    }
  >
    <NameField name={edit @name} placeholder="A level, a boss, a menu…"/>
    <label>
      "Kind"
      <select value={edit @kind}>
        for choice in Kind.all { <option value={choice.name}>{choice.label}</option> }
      </select>
    </label>
    <label>
      <input id="is-start" type="checkbox" checked={edit @is_start}/>
      if register.start is some(start) and start != id {
        "The game starts here, and not at {section_name(register, start)}"
      } else {
        "The game starts here"
      }
    </label>
    if not @others.is_empty() {
      <Picker
        id="entries"
        label="Reached from"
        hint="Any one of these is enough to get here."
        choices={@choices}
        ids={edit @entries}
      />
      <Picker
        id="exits"
        label="Leads to"
        hint="A connection goes one way."
        choices={@choices}
        ids={edit @exits}
      />
    }
  </FormDialog>
}

fn is_disconnected(link: Link, section: Id, entries: [Id], exits: [Id]) -> Bool {
  (link.to == section and not entries.has(link.from))
    or (link.from == section and not exits.has(link.to))
}

fn removal_of(register: Register, section: Section) -> Removal {
  lost = register.barriers.count(barrier => {
    barrier.spot.section() == section.id or (barrier.spot is :along(link) and link.to == section.id)
  })

  also = if lost > 0 { " and its {lost.with_noun("barrier", "barriers")}" } else { "" }
  Removal { change: :remove_section(section.id), message: "Deleted “{section.name}”{also}." }
}
