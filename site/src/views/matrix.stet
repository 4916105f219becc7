// The house beer and every candidate, side by side, with the best first.
import icons { Icon }
import ../rules/appraisal { Appraisal, Candidate }
import ../rules/aroma
import ../rules/hops { Fact }
import ../rules/recipe { Addition, house_id }
import ../rules/scale { Criterion }
import ../rules/standings { Column }
import ../rules/units
import ../store
import ./blend_form { open_blend }
import ./cells
import ./colors { hue }
import ./figure { Figure, Known }
import ./lot_form { open_lot }
import ./radar { Radar }
import ./score { Score }

live columns = list_columns()

fn list_columns() -> List<Column> {
  house = store.bench.house() else return []
  [Column { id: house_id, entry: house }] + store.columns
}

pub view Matrix() {
  <div class="matrix" role="region" aria-label="Candidates side by side" tabindex="0">
    <table style.--count={@columns.size}>
      <thead>
        <tr>
          <td class="corner">"Aroma in the beer. The dashed line is the house beer."</td>
          for column in @columns { <Heading column={column}/> }
        </tr>
      </thead>
      <tbody class="weighed">
        <Row label="Score">
          view cell(entry) { <Score entry={entry}/> }
        </Row>
        for criterion in Criterion.all {
          <Row label={criterion.label}>
            view cell(entry) { <cells.Weighed entry={entry} criterion={criterion}/> }
          </Row>
        }
      </tbody>
      <tbody class="doses">
        <Divider label="Doses for one batch"/>
        for at, addition in store.marked_recipe.additions key at {
          <Row label={addition.label()}>
            view cell(entry) { <cells.Dose entry={entry} addition={addition}/> }
          </Row>
        }
        <Row label="Bitterness">
          view cell(entry) { <cells.Bitterness entry={entry}/> }
        </Row>
        <Row label="Dry-hop oil">
          view cell(entry) { <cells.DryHopOil entry={entry}/> }
        </Row>
      </tbody>
      <tbody class="facts">
        <Divider label="As offered"/>
        for fact in Fact.all {
          <Row label={fact.label}>
            view cell(entry) {
              for part in entry.candidate.parts key part.lot.id {
                <div><Known text={units.fact(part.lot, fact, store.marked_recipe.currency)}/></div>
              }
            }
          </Row>
        }
      </tbody>
    </table>
  </div>
}

view Row(label: Str, cell: view(Appraisal)) {
  <tr data-row={label}>
    <th scope="row">{label}</th>
    for column in @columns {
      <td
        class="tinted"
        class.house={column.id == house_id}
        class.winner={column.is_winner}
        style.--hue={hue(column.id)}
      >
        cell(column.entry)
      </td>
    }
  </tr>
}

view Divider(label: Str) {
  <tr class="divider"><th scope="rowgroup">{label}</th><td colspan={@columns.size}></td></tr>
}

view Heading(column: Column) {
  is_house = column.id == house_id

  <th
    scope="col"
    class="tinted"
    class.house={is_house}
    class.winner={column.is_winner}
    style.--hue={hue(column.id)}
  >
    <span class="rank">
      if column.rank is some(rank) {
        "No. {rank}"
      } else if is_house {
        "House"
      } else if column.can_be_ranked {
        "–"
      } else {
        "Not ranked"
      }
    </span>
    <span class="name">{column.entry.candidate.name}</span>
    if not is_house {
      <EditButton candidate={column.entry.candidate}/>
    }
    <Radar
      profile={column.entry.profile(store.marked_recipe)}
      house={aroma.house_profile(store.marked_recipe)}
      has_labels={is_house}
    />
  </th>
}

view EditButton(candidate: Candidate) {
  <button
    class="ghost icon small pencil"
    aria-label="Edit {candidate.name}"
    data-tip="Edit"
    on.click={
      if candidate.is_blend() { open_blend(candidate.id) } else { open_lot(candidate.parts[0].lot) }
    }
  >
    <Icon name={icons.pencil}/>
  </button>
}
