// Shows that saving the directory loses nothing. None of it runs.
part of saved

pub proof fn a_directory_comes_back_the_same(directory: Directory) {
  claim read_saved(write_saved(Saved { people: directory.people })) is some(found)
    and Directory.restore(found.people) is some(restored)
    and restored.people == directory.people
}

pub proof fn a_second_import_changes_nothing_after_a_reload(
  before: Directory,
  restored: Directory,
  sheet: Sheet,
  settings: Settings,
) {
  // A plan begins by looking up the managers, so supposing that this returns leaves nothing out.
  claim if Plan(before, sheet, settings) returns first
      and restored.people == first.after.people
      and Managers(restored, read_entries(restored, sheet, settings), settings.key) returns _
      and Plan(restored, sheet, settings) returns second {
    second.after.people == first.after.people and changes_nothing(second.outcomes)
  }

  if Plan(before, sheet, settings) returns first and restored.people == first.after.people {
    rows_read_the_same_afterward(first.outcomes, before, restored, sheet, settings)
    entries = read_entries(before, sheet, settings)
    if Managers(restored, entries, settings.key) returns _ {
      stays_settled(first.after, restored, entries, settings.key)
    }
  }
}

proof fn stays_settled(original: Directory, restored: Directory, entries: [Entry], key: Key) {
  require original.people == restored.people and is_settled(original, entries, key)
  require Managers(original, entries, key) returns _ and Managers(restored, entries, key) returns _
  claim is_settled(restored, entries, key)

  the_people_decide_everything(original, restored)
  the_people_decide_the_managers(original, restored, entries, key)
  managers = Managers(original, entries, key)
  prove every row in 0..entries.size {
    has_nothing_to_do(restored, managers, row, entries[row])
  } by {
    is_judged_alike(original, restored, managers, row, entries[row])
  }
}

proof fn is_judged_alike(
  original: Directory,
  restored: Directory,
  managers: Managers,
  row: Size,
  entry: Entry,
) {
  require original.answers_like(restored) and has_nothing_to_do(original, managers, row, entry)
  claim has_nothing_to_do(restored, managers, row, entry)
}
