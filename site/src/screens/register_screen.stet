// Everything that has been recorded, as tables to search, add to and edit.
import fields
import icons { Icon }
import extra/data_table { Column, DataTable }
import widgets/tabs
import ../forms/editing { Subject }
import ../parts/duplicate_button { DuplicateButton }
import ../rules/register { Id, Register }
import ../store
import ./record_rows

table Tab  | label: Str    | noun: Str {
  barriers | "Barriers"    | "barrier"
  sections | "Sections"    | "section"
  settings | "Settings"    | "setting"
  setups   | "Play setups" | "setup"
}

fn Tab.size(self, register: Register) -> Int {
  match self {
    :barriers => register.barriers.size
    :sections => register.sections.size
    :settings => register.settings.size
    :setups => register.setups.size
  }
}

fn Tab.subject(self, id: Id) -> Subject {
  match self {
    :barriers => :barrier(id, none)
    :sections => :section(id, none)
    :settings => :setting(id, none)
    :setups => :setup(id)
  }
}

pub view RegisterScreen() {
  var tab = Tab.barriers

  register = store.register

  <div class="stack reading-width">
    <header class="screen-title">
      <hgroup>
        <h1>{register.game}</h1>
        <p>"Everything that has been recorded. Choose a row to edit it."</p>
      </hgroup>
      <button on.click={editing.open(:game)}><Icon name={icons.pencil}/>"Rename the game"</button>
    </header>
    <div class="panel stack">
      <tabs.Tabs
        id="records"
        aria-label="Records"
        items={Tab.all}
        selected={@tab}
        on.select={@tab = value}
      >
        view label(tab) { "{tab.label} ({tab.size(register)})" }
      </tabs.Tabs>
      <tabs.Panel id="records">
        match @tab {
          :barriers => <BarrierRecords register={register}/>
          :sections => <Records
            tab={:sections}
            rows={record_rows.section_rows(register)}
            columns={record_rows.section_columns}
            id={row => row.id}
          />
          :settings => <Records
            tab={:settings}
            rows={record_rows.setting_rows(register)}
            columns={record_rows.setting_columns}
            id={row => row.id}
          />
          :setups => <SetupRecords register={register}/>
        }
      </tabs.Panel>
    </div>
  </div>
}

view BarrierRecords(register: Register) {
  <Records
    tab={:barriers}
    rows={record_rows.barrier_rows(register)}
    columns={record_rows.barrier_columns}
    id={row => row.id}
  >
    view cell(row, field, text) {
      if field == "status_label" {
        <span class="badge {row.status.color}">{text}</span>
      } else {
        {text}
      }
    }
  </Records>
}

view SetupRecords(register: Register) {
  <Records
    tab={:setups}
    rows={record_rows.setup_rows(register)}
    columns={record_rows.setup_columns}
    id={row => row.id}
  >
    view cell(row, field, text) {
      if field == "actions" { <DuplicateButton id={row.id} name={row.name}/> } else { {text} }
    }
  </Records>
}

// A record's name opens its form. `cell` draws any other cell, from its row, its field and its
// text.
view Records<T: fields.Fields + Owned + Copy>(
  tab: Tab,
  rows: List<T>,
  columns: List<Column>,
  id: fn(T) -> Id,
  cell: view(T, Text, Text) = view(_row, _field, text) { {text} },
) {
  live table = data_table.table(rows, row => "{id(row)}", columns)

  <DataTable table={@table} label={tab.label} empty="No {tab.noun} has been recorded yet.">
    view cell(row, field) {
      text = @table.cell_text(row, field)
      if field == "name" {
        <button class="link row-link" on.click={editing.open(tab.subject(id(row)))}>{text}</button>
      } else {
        cell(row, field, text)
      }
    }
    view buttons() {
      <button class="primary" on.click={editing.open(tab.subject(editing.new_id()))}>
        <Icon name={icons.plus}/>"Add {tab.noun}"
      </button>
    }
  </DataTable>
}
