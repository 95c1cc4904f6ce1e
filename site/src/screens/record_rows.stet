// The register's records as rows of text, for its tables.
import fields
import extra/data_table { Column, actions_column, column }
import ../rules/register { Barrier, Id, Register }
import ../wording { section_names, spot_name, wont_fix_suffix }

// `color` is the look's class for its badge.
pub table Status | label: Str  | color: Literal {
  open           | "Open"      | "danger"
  wont_fix       | "Won't fix" | "warning"
  fixed          | "Fixed"     | "success"
}

// The table sorts, searches and filters by `status_label`, since that's what people see.
pub data BarrierRow {
  id: Id,
  name: Text,
  spot: Text,
  demand: Text,
  settings: Text,
  status: Status,
  status_label: Text,
}

pub BarrierRow is fields.Fields

pub const barrier_columns: List<Column> = [
  column("name", "Barrier", cell_class: "wrap"),
  column("spot", "Where", cell_class: "wrap"),
  column("demand", "Demands", filter: true),
  column("settings", "Settings that get around it", cell_class: "wrap"),
  column("status_label", "Status", filter: true),
]

pub fn barrier_rows(register: Register) -> List<BarrierRow> {
  register.barriers.map(barrier => BarrierRow {
    id: barrier.id,
    name: barrier.name,
    spot: spot_name(register, barrier.spot),
    demand: barrier.demand.label,
    settings: joined(register.settings_for(barrier.id).map(setting => setting.name)),
    status: status_of(barrier),
    status_label: status_of(barrier).label,
  })
}

fn status_of(barrier: Barrier) -> Status {
  if barrier.is_fixed { :fixed } else if barrier.is_wont_fix { :wont_fix } else { :open }
}

pub data SectionRow { id: Id, name: Text, kind: Text, exits: Text, open_barriers: Int }
pub SectionRow is fields.Fields

pub const section_columns: List<Column> = [
  column("name", "Section", cell_class: "wrap"),
  column("kind", "Kind", filter: true),
  column("exits", "Leads to", cell_class: "wrap"),
  column("open_barriers", "Open barriers"),
]

pub fn section_rows(register: Register) -> List<SectionRow> {
  register.sections.map(section => SectionRow {
    id: section.id,
    name: section.name,
    kind: if register.start == section.id {
      "{section.kind.label} (start)"
    } else {
      "{section.kind.label}"
    },
    exits: joined(section_names(register, register.exits(section.id))),
    open_barriers: register.barriers.count(
      it => it.spot.section() == section.id and not it.is_fixed
    ),
  })
}

pub data SettingRow { id: Id, name: Text, places: Text, barriers: Text }
pub SettingRow is fields.Fields

pub const setting_columns: List<Column> = [
  column("name", "Setting", cell_class: "wrap"),
  column("places", "Switched on in", cell_class: "wrap"),
  column("barriers", "Gets around", cell_class: "wrap"),
]

pub fn setting_rows(register: Register) -> List<SettingRow> {
  register.settings.map(setting => SettingRow {
    id: setting.id,
    name: setting.name,
    places: joined(section_names(register, setting.places)),
    barriers: joined(register.barriers_for(setting.id).map(it => "{it.name}{wont_fix_suffix(it)}")),
  })
}

pub data SetupRow { id: Id, name: Text, limits: Text, tested: Int }
pub SetupRow is fields.Fields

pub const setup_columns: List<Column> = [
  column("name", "Play setup", cell_class: "wrap"),
  column("limits", "Has to do without", cell_class: "wrap"),
  column("tested", "Sections tested"),
  actions_column("Actions", width: 140),
]

pub fn setup_rows(register: Register) -> List<SetupRow> {
  register.setups.map(setup => SetupRow {
    id: setup.id,
    name: setup.name,
    limits: joined(setup.limits.map(demand => "{demand.label}")),
    tested: setup.tested.size,
  })
}

fn joined(names: [Text]) -> Text {
  if names.is_empty() { "–" } else { names.join(", ") }
}
