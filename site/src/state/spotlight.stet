// The rejected row that the administrator last asked to be taken to. It's drawn even if it's far
// down a long group.
import ./source

pub var row: Size? = none

pub fn go_to(wanted: Size) {
  @row = wanted
  Window.focus("row-{source.sheet.rows[wanted].number}")
}
