// Every part on the list, to put in the suitcase or take out a pack at a time.
import fields
import icons { Icon }
import extra/data_table { column }
import ../club
import ../forms/part_form { PartForm }
import ../rules/outlook
import ../rules/wishlist { Part, PartId }
import ../words { money, weight }

pub data Row {
  id: Int,
  name: Text,
  pack_size: Int,
  cents: Int,
  grams: Int,
  wanted: Int,
  spare: Int,
  packs: Int,
}

pub Row is fields.Fields

fn row_of(id: PartId, part: Part) -> Row {
  Row {
    id: Int(id),
    name: part.name,
    pack_size: part.pack_size,
    cents: part.cents,
    grams: part.grams,
    wanted: club.list.total_need(club.list.repairs.keys(), id),
    spare: club.current.spare_pieces(id),
    packs: club.current.packs_of(id),
  }
}

pub view Parts() {
  var editing: PartId? = none
  live rows = club.list.parts.map((id, part) => row_of(id, part))
  live columns = [
    column("name", "Part", cell_class: "wrap"),
    column("cents", "Price", searchable: false),
    column("grams", "Weight", searchable: false),
    column("wanted", "Wanted", cell_class: "wide-only", searchable: false),
    column("spare", "Spare", cell_class: "wide-only", searchable: false),
    column("packs", "Packs in case", searchable: false),
    data_table.actions_column("Edit"),
  ]
  live table = data_table.table(@rows, row => "{row.id}", @columns, default_sort: "name")
  live has_unused = not outlook.unused_parts(club.current).is_empty()

  <div class="stack">
    <div class="row">
      <data_table.Search table={@table}/>
      <button class="end" disabled={not @has_unused} on.click={club.take_out_unused()}>
        "Take out packs that finish nothing"
      </button>
    </div>
    <data_table.Table
      table={@table}
      label="Parts"
      empty="Parts appear here as members list their repairs."
    >
      view cell(row, field) {
        match field {
          "name" => <span>
            {row.name} if row.pack_size > 1 {
              <small class="muted">" · pack of {row.pack_size}"</small>
            }
          </span>
          "cents" => "{money(row.cents)}"
          "grams" => "{weight(row.grams)}"
          "packs" => <Stepper part={PartId(row.id)} name={row.name} packs={row.packs}/>
          "actions" => <button
            class="ghost icon small"
            aria-label="Edit {row.name}"
            on.click={@editing = PartId(row.id)}
          >
            <Icon name={icons.pencil}/>
          </button>
          else => "{@table.cell_text(row, field)}"
        }
      }
    </data_table.Table>
    if @table.page_count > 1 { <data_table.Footer table={@table}/> }
    <small class="muted">
      "Prices and weights are for a pack."
      <span class="wide-only">" Wanted and Spare count pieces."</span>
    </small>
  </div>
  if @editing is some(id) and club.list.parts.has(id) {
    <PartForm id={id} on.close={@editing = none}/>
  }
}

view Stepper(part: PartId, name: Str, packs: Int) {
  live most = club.list.packs_wanted(part)

  <span class="stepper">
    <button
      class="icon small"
      aria-label="Take out a pack of {name}"
      disabled={packs == 0}
      on.click={club.remove_pack(part)}
    >
      <Icon name={icons.minus}/>
    </button>
    <span class.muted={packs == 0}><b>"{packs}"</b>" of {@most}"</span>
    <button
      class="icon small"
      aria-label="Add a pack of {name}"
      disabled={packs >= @most}
      on.click={club.add_pack(part)}
    >
      <Icon name={icons.plus}/>
    </button>
  </span>
}
