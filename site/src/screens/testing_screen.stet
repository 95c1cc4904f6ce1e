// What remains untested, as a list to work through and as a grid of every section and setup. This
// screen goes by the register itself, and never by a preview.
import fields
import extra/data_table { DataTable }
import widgets/tabs
import ../parts/tones { StandingLabel, Tone, ToneLabel, standing_tone }
import ../rules/coverage { Access, missing_tests }
import ../rules/progress { Standing, assess }
import ../rules/register { Id, Register, Section, Setup }
import ../store
import ../wording { section_name }

table Tab | label: Str {
  list    | "Still to test"
  grid    | "Every section and setup"
}

pub view TestingScreen() {
  var tab = Tab.list

  live total = store.register.sections.size * store.register.setups.size
  live done = store.register.setups.sum(setup => setup.tested.size)

  <div class="stack reading-width">
    <header class="screen-title">
      <hgroup>
        <h1>"What remains untested"</h1>
        <p>
          "A section is tested once someone has played it with a setup, and recorded every barrier in it and on its ways out."
        </p>
      </hgroup>
      <label class="coverage">
        "{@done} of {@total} tested" <progress value={@done} max={max(@total, 1)}></progress>
      </label>
    </header>
    <div class="panel stack">
      <tabs.Tabs
        id="testing"
        aria-label="Testing"
        items={Tab.all}
        selected={@tab}
        on.select={@tab = value}
      >
        view label(tab) { {tab.label} }
      </tabs.Tabs>
      <tabs.Panel id="testing">
        match @tab {
          :list => <MissingTestList register={store.register}/>
          :grid => <TestGrid register={store.register}/>
        }
      </tabs.Panel>
    </div>
  </div>
}

data MissingTestRow {
  setup_id: Id,
  section_id: Id,
  section: Text,
  setup: Text,
  access: Access,
  confirms: Int,
}

MissingTestRow is fields.Fields

const missing_test_columns = [
  data_table.column("section", "Section", cell_class: "wrap"),
  data_table.column("setup", "Setup", filter: true),
  data_table.column("access", "Access", options: Access.all.map(it => data_table.FilterOption {
    value: it.name,
    label: it.label,
  })),
  data_table.column("confirms", "Would make passable"),
  data_table.actions_column("Record", width: 136),
]

table access_tone(access: Access) -> Tone {
  :ready        => :unknown
  :later        => :maybe
  :out_of_reach => :dim
}

view MissingTestList(register: Register) {
  live rows = missing_tests(register).map(missing => MissingTestRow {
    setup_id: missing.setup,
    section_id: missing.section,
    section: section_name(register, missing.section),
    setup: register.setup(missing.setup)?.name
      else panic("a missing test names a setup of the register"),
    access: missing.access,
    confirms: missing.confirms,
  })

  live table =
    data_table.table(@rows, row => "{row.setup_id} {row.section_id}", missing_test_columns)

  fn record(row: MissingTestRow) {
    store.change_and_say(
      :set_tested(row.setup_id, row.section_id, true),
      "Marked “{row.section}” as tested with “{row.setup}”.",
    )
  }

  <DataTable table={@table} label="Still to test" empty="Nothing is left to test.">
    view cell(row, field) {
      match field {
        "access" => <ToneLabel tone={access_tone(row.access)} label={row.access.label}/>
        "confirms" => if row.access is :ready {
          "{row.confirms.with_noun("section", "sections")}"
        } else {
          "–"
        }
        "actions" => <button
          class="small"
          aria-label="Mark tested: {row.section}, {row.setup}"
          on.click={record(row)}
        >
          "Mark tested"
        </button>
        else => "{@table.cell_text(row, field)}"
      }
    }
  </DataTable>
}

data GridRow { id: Id, name: Text }
GridRow is fields.Fields

view TestGrid(register: Register) {
  live progress = Map.of(register.setups, setup => (setup.id, assess(register, setup)))
  live columns = [data_table.column("name", "Section", cell_class: "wrap")]
    + register.setups.map(setup => data_table.column("{setup.id}", setup.name, has_data: false))
  live rows = register.sections.map(section => GridRow { id: section.id, name: section.name })
  live table = data_table.table(@rows, row => "{row.id}", @columns)

  <DataTable
    class="pin-first ticks"
    table={@table}
    label="Every section and setup"
    empty="There are no sections yet."
  >
    view cell(row, field) {
      if field.to_int() is some(id) and register.setup(id) is some(setup) {
        standing = @progress.get(id)?.standing(register, row.id) else return
        <label class="result" data-tone={standing_tone(standing)}>
          <input
            type="checkbox"
            aria-label="{row.name} tested with {setup.name}"
            checked={setup.tested.has(row.id)}
            on.change={store.change(:set_tested(id, row.id, checked))}
          />
          <StandingLabel standing={standing}/>
        </label>
      } else {
        {row.name}
      }
    }
  </DataTable>
}
