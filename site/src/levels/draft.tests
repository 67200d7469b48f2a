import ./level { aim }
import ./samples { overlapping, ridgeless, twin }

test "the fewest turns become the par, and on a tie the first win stays" {
  var draft = Draft("First Slide", ridgeless.plan)
  expect draft.par() is none and draft.made() is none
  draft.record_win([aim(0, 78, 9)])
  expect draft.made()?.design == ridgeless
  for heading in [95, 92, 78] { draft.record_win([aim(0, heading, 9)]) }
  expect draft.made()?.design == Design { ..ridgeless, par: 1, hints: [aim(0, 95, 9)] }
}

test "launches that don't win, or are on an unsound layout, set no par" {
  var draft = Draft("Twin", twin.plan)
  draft.record_win([aim(0, 270, 9)])
  draft.rearrange(overlapping.plan)
  draft.record_win(twin.hints)
  expect draft.win == [] and draft.par() is none
}

test "a blank title keeps the win, but can't be saved" {
  var draft = Draft("Twin", twin.plan)
  draft.record_win(twin.hints)
  draft.retitle(" ")
  expect draft.par() == 1 and draft.made() is none
  draft.retitle("Twin")
  expect draft.made()?.design == twin
}

test "an edit loses the win even if those launches would still do, and Undo brings it back" {
  untitled = Draft("First Slide", twin.plan)
  var draft = copy untitled
  draft.retitle("Twin")
  draft.record_win(twin.hints)
  won = draft
  draft.rearrange(ridgeless.plan)
  expect draft.par() is none
  draft.go_back_to(won)
  expect draft.made()?.design == twin
  draft.go_back_to(untitled)
  expect draft.title == "First Slide" and draft.par() == 1
}
