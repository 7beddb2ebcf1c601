// The third step, which shows what the import would do.
import widgets/tabs
import ../state/wizard
import ./accepted { AcceptedRows }
import ./ledger { Ledger }
import ./rejects { Rejects }
import ./steps { ActionBar, StepHeading }

pub view ReviewStep() {
  var pile = wizard.preview.tally().most_pressing()

  <StepHeading title="Here’s what would happen">
    "The directory doesn’t change until you import."
  </StepHeading>
  <Ledger pile={edit @pile}/>
  <tabs.Panel id="piles" class="stack pile-panel">
    if @pile == :rejected { <Rejects/> } else { <AcceptedRows key={@pile} pile={@pile}/> }
  </tabs.Panel>
  <ActionBar back={:columns}></ActionBar>
}
