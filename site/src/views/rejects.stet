// The rejected rows, in a group for each cause.
import icons { Icon }
import ../report/causes { Group, group_rejects }
import ../state/current
import ../state/spotlight
import ./reject_card { RejectCard }

const cards_at_a_time = 10

pub view Rejects() {
  live groups = group_rejects(current.preview.outcomes)

  for group in @groups { <CauseGroup group={group}/> }
  if @groups.is_empty() {
    <div class="panel all-clear">
      <Icon name={icons.party_popper}/>
      <h2>"No rejects"</h2>
      <p class="muted">"Every row goes through."</p>
    </div>
  }
}

view CauseGroup(group: Group) {
  var limit = cards_at_a_time

  end = min(@limit, group.rejects.size)
  shown = group.rejects[..end] + group.rejects[end..].filter(reject => spotlight.row == reject.row)
  hidden = group.rejects.size - shown.size

  <section class="panel cause">
    <header>
      <h2>
        "{group.cause.title} " <span class="badge danger">{group.rejects.size.with_commas()}</span>
      </h2>
      <p class="muted">{group.cause.advice}</p>
    </header>
    for reject in shown { <RejectCard reject={reject}/> }
    if hidden > 0 {
      <button class="ghost more" on.click={@limit += cards_at_a_time}>
        "Show more ({hidden.with_commas()} left)"
      </button>
    }
  </section>
}
