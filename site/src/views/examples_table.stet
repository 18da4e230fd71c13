// The table of examples, with the current conjecture picked out.
import fields
import icons { Icon }
import extra/data_table
import ../rules/answers { Answers }
import ../rules/cells { Row }
import ../rules/properties { Property, PropertySet }
import ../rules/queue { is_evidence }
import ../rules/wording { Role, label, role_in }
import ../session
import ./example_form { correct_example, enter_example }
import ./paste_form { enter_rows }
import ./property_form { change_property, enter_property }

// A row in the plain fields that data_table takes.
data Record { name: Text, note: Text, has: u16, lacks: u16, not_own: u16 }
Record is fields.Fields

fn record_of(row: Row) -> Record {
  Record {
    name: row.example.name,
    note: row.example.note,
    has: row.cells.has.bits,
    lacks: row.cells.lacks.bits,
    not_own: row.example.not_own.bits,
  }
}

// A property's column is known by the property's number.
fn property_of(field: Str) -> Property? { Property.of(try field.to_int()) }

fn role(property: Property) -> Role { role_in(session.current else return :plain, property) }

pub view ExamplesTable() {
  live rows = session.rows.map(record_of)
  live columns = [data_table.column("name", "Example")] + session.vocabulary.names.keys().map(
    property => data_table.column(
      "{property}",
      label(session.vocabulary, property),
      has_data: false,
    )
  )
  live table = data_table.table(@rows, row => row.name, @columns, is_paged: false)

  <section class="panel" aria-label="Examples">
    <header>
      <h2 class="eyebrow">{@rows.size.with_noun("example", "examples")}</h2>
      <div>
        <button class="ghost small" on.click={enter_example()}>
          <Icon name={icons.plus}/>"Add example"
        </button>
        <button class="ghost small" on.click={enter_rows()}>
          <Icon name={icons.clipboard_paste}/>"Paste rows"
        </button>
        <button class="ghost small" on.click={enter_property()}>
          <Icon name={icons.plus}/>"Add property"
        </button>
      </div>
    </header>
    <data_table.Table
      table={@table}
      label="Examples"
      empty="There are no examples yet."
      cards={false}
      class="examples pin-first"
    >
      view header(index, column) {
        if property_of(column.field) is some(property) {
          <th scope="col" class="property as-{role(property).name}">
            <button
              class="plain"
              aria-label="Change {column.label}"
              on.click={change_property(property)}
            >
              <span>{column.label}</span>
            </button>
          </th>
        } else {
          <data_table.Header table={@table} index={index} column={column}/>
        }
      }
      view cell(row, field) {
        if property_of(field) is some(property) {
          <Mark record={row} property={property}/>
        } else {
          <button
            class="plain example"
            aria-label="Correct {row.name}"
            data-tip={if row.note.is_empty() { none } else { some(row.note) }}
            on.click={correct_example(row.name)}
          >
            <span class="name math">{row.name}</span>
            <small class="muted">{row.note}</small>
          </button>
        }
      }
    </data_table.Table>
    if not @rows.is_empty() {
      <ul class="key" aria-label="Key to the cells">
        <li><i class="sample has"></i><i class="sample"></i>"its own yes and no"</li>
        <li>
          <i class="sample filled-in has"></i>
          <i class="sample filled-in"></i>
          "filled in by theorems"
        </li>
        <li><i class="sample unknown"></i>"unknown"</li>
      </ul>
      <small class="muted">
        "Click the name of an example or a property to change or remove it."
      </small>
    }
  </section>
}

view Mark(record: Record, property: Property) {
  cells = Answers {
    has: PropertySet { bits: record.has },
    lacks: PropertySet { bits: record.lacks },
  }

  answer = cells.choice(property)
  is_filled_in = answer is not none and PropertySet { bits: record.not_own }.has(property)

  <span
    class="mark as-{role(property).name}"
    class.has={answer == true}
    class.filled-in={is_filled_in}
    class.unknown={answer is none}
    class.evidence={session.current is some(statement) and is_evidence(cells, statement)}
  >
    <span class="sr-only">
      if answer is none { "unknown" } else if answer == true { "yes" } else { "no" }
      if is_filled_in { ", filled in" }
    </span>
  </span>
}
