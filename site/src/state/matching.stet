// Her choices on Match.
import ../rules/settings { Role, Settings }
import ./current
import ./progress
import ./source
import ./ticking { drop_lapsed_ticks }

pub fn choose(chosen: Settings) {
  headers = source.sheet.headers
  progress.change(it => (it.headers, it.settings) = (headers, chosen))
  drop_lapsed_ticks()
}

pub fn assign(column: Size, role: Role) {
  var chosen = copy current.settings
  chosen.assign(column, role)
  choose(chosen)
}
