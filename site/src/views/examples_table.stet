// The table of examples, with the current conjecture picked out.
import fields
import icons { Icon }
import extra/data_table
import ../rules/conjectures { Example }
import ../rules/doubt { examples_to_check, is_in_doubt }
import ../rules/logic { Statement }
import ../rules/properties { Property, PropertySet }
import ../rules/wording { Role, label, role_in }
import ../session
import ./doubts { Doubts }
import ./example_form { correct_example, enter_example }
import ./property_form { change_property, enter_property }

data Row { name: Text, note: Text, bits: u16, filled_in: u16 }
Row is fields.Fields

fn row_of(example: Example) -> Row {
  Row {
    name: example.name,
    note: example.note,
    bits: example.properties.bits,
    filled_in: example.filled_in.bits,
  }
}

fn example_of(row: Row) -> Example {
  Example {
    name: row.name,
    note: row.note,
    properties: PropertySet { bits: row.bits },
    filled_in: PropertySet { bits: row.filled_in },
  }
}

// A property's column is known by the property's number.
fn property_of(field: Str) -> Property? { Property.of(try field.to_int()) }

fn role(property: Property) -> Role { role_in(session.current else return :plain, property) }

pub view ExamplesTable() {
  live rows = session.exploration.examples.map(row_of)
  live columns = [data_table.column("name", "Example")] + session.vocabulary.names.keys().map(
    property => data_table.column(
      "{property}",
      label(session.vocabulary, property),
      has_data: false,
    )
  )
  live table = data_table.table(@rows, row => row.name, @columns, is_paged: false)
  live to_check = examples_to_check(session.facts.examples, session.facts.accepted)

  <section class="panel" aria-label="Examples">
    <header>
      <h2 class="eyebrow">{@rows.size.with_noun("example", "examples")}</h2>
      <div>
        <button class="ghost small" on.click={enter_example()}>
          <Icon name={icons.plus}/>"Add example"
        </button>
        <button class="ghost small" on.click={enter_property()}>
          <Icon name={icons.plus}/>"Add property"
        </button>
      </div>
    </header>
    <Doubts names={@to_check}/>
    <data_table.Table
      table={@table}
      label="Examples"
      empty="There are no examples yet."
      cards={false}
      class="examples pin-first"
    >
      view header(index, column) {
        if property_of(column.field) is some(property) {
          <th scope="col" class="property as-{role(property).name}">
            <button
              class="plain"
              aria-label="Change {column.label}"
              on.click={change_property(property)}
            >
              <span>{column.label}</span>
            </button>
          </th>
        } else {
          <data_table.Header table={@table} index={index} column={column}/>
        }
      }
      view cell(row, field) {
        if property_of(field) is some(property) {
          <Mark example={example_of(row)} property={property}/>
        } else {
          <button
            class="plain example"
            aria-label="Correct {row.name}"
            data-tip={if row.note.is_empty() { none } else { some(row.note) }}
            on.click={correct_example(example_of(row))}
          >
            <span class="name math">{row.name}</span>
            <small class="muted">{row.note}</small>
          </button>
        }
      }
    </data_table.Table>
    if not @rows.is_empty() {
      <small class="muted">
        "Click the name of an example or a property to change or remove it."
      </small>
    }
  </section>
}

view Mark(example: Example, property: Property) {
  properties = example.properties
  has = properties.has(property)
  is_evidence = session.current is some(statement) and properties.includes(statement.premises)
  is_doubted = is_in_doubt(example, session.facts.accepted, property)

  <span
    class="mark as-{role(property).name}"
    class.has={has}
    class.evidence={is_evidence}
    class.doubted={is_doubted}
    data-tip={if is_doubted { some("In doubt") } else { none }}
  >
    <span class="sr-only">
      if has { "yes" } else { "no" }
      if is_doubted { ", in doubt" }
    </span>
  </span>
}
