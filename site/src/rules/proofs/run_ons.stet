// Shows when she's asked to confirm the run-on rows again. None of it runs.
part of run_ons

pub proof fn she_is_asked_just_about_new_or_changed_rows(seen: [RunOn], now: [RunOn]) {
  claim Confirmed(seen).leaves_out(now).is_empty() == every row in now {
    now.count(it => it.text == row.text) <= seen.count(it => it.text == row.text)
  }
}
