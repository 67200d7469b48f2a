import ../levels/samples { twin }

fn titled(title: Str) -> Draft { Draft(title, twin.plan) }

test "a burst of typing is one step, which ends at an edit, an Undo or leaving the field" {
  var steps = Steps()
  for before in ["a", "ab"] { steps.record_typing(titled(before)) }
  steps.record_edit(titled("abc"))
  for before in ["d", "de"] { steps.record_typing(titled(before)) }
  steps.end_typing()
  steps.record_typing(titled("f"))
  expect steps.take_back(titled("fg"))?.title == "f"
  steps.record_typing(titled("h"))
  for expected in ["h", "d", "abc", "a"] {
    expect steps.can_undo() and steps.take_back(titled("now"))?.title == expected
  }

  expect not steps.can_undo() and steps.take_back(titled("a")) is none
}
