// The sum that accounts for every row. Its terms are the tabs of the review.
import widgets/tabs
import ../report/reasons { name_of }
import ../rules/outcome { Pile }
import ../state/current
import ../state/source
import ../state/spotlight

// With more rows than this, the tiles give way to a bar.
const max_tiles = 120

pub view Ledger(edit pile: Pile) {
  live tally = current.preview.tally()

  <section class="panel stack">
    <div class="sum">
      <tabs.Tabs
        id="piles"
        class="terms"
        aria-label="Rows by outcome"
        items={Pile.all}
        selected={@pile}
        on.select={@pile = value}
      >
        view label(term) {
          count = @tally.count(term)
          <span class="term {term.name}">
            <strong>{count.with_commas()}</strong>
            " {if count == 1 { term.one } else { term.many }}"
          </span>
        }
      </tabs.Tabs>
      pasted = source.sheet.rows.size
      <span class="term total">
        <strong>{pasted.with_commas()}</strong> " {if pasted == 1 { "row" } else { "rows" }} pasted"
      </span>
    </div>
    if source.sheet.rows.size <= max_tiles {
      <Tiles pile={edit @pile}/>
    } else {
      <div class="bar" aria-hidden="true">
        for share in Pile.all {
          if @tally.count(share) > 0 {
            <span class="{share.name}" style.flex-grow="{@tally.count(share)}"></span>
          }
        }
      </div>
    }
  </section>
}

// The tiles are a shortcut for the pointer. The keyboard reaches the same rows through the tabs.
view Tiles(edit pile: Pile) {
  fn show(row: Size) {
    @pile = current.preview.outcomes[row].pile()
    if @pile == :rejected { spotlight.go_to(row) }
  }

  <div class="tiles">
    for row, outcome in current.preview.outcomes key row {
      number = current.preview.sheet.rows[row].number
      <button
        class="plain tile {outcome.pile().name}"
        class.ready={current.is_ready(row)}
        tabindex="-1"
        title="{name_of(current.preview, row)}: {outcome.pile().one}"
        on.click={show(row)}
      >
        "{number}"
      </button>
    }
  </div>
}
