fn spelled(a: Str, b: Str, c: Str) -> Text {
  """
    task a period=1ms run=1us priority={a}
    task b period=1ms run=1us priority={b}
    task c period=1ms run=1us priority={c}
    """
}

fn saved(text: Str, pairs: [(Size, Size)]) -> SavedText {
  SavedText(text, task_file.parse(text), pairs.map(((first, second)) => Swap { first, second }))
}

test "each swap exchanges the priorities that its tasks have by then" {
  edited = saved(spelled("1", "2", "3"), [(1, 2), (0, 1)])
  expect edited.text == spelled("3", "1", "2")
  expect edited.changes == [
    Change { task: 0, from: 1, to: 3 },
    Change { task: 1, from: 2, to: 1 },
    Change { task: 2, from: 3, to: 2 },
  ]
}

test "a task that gets its own priority back is left alone" {
  edited = saved(spelled("+01", "+02", "+03"), [(0, 1), (1, 2), (0, 2)])
  expect edited.text == spelled("+01", "3", "2")
  expect edited.changes.map(change => change.task) == [1, 2]
}

test "so is one that gets an equal priority from another task" {
  edited = saved(spelled("01", "02", "+1"), [(0, 1), (0, 2)])
  expect edited.text == spelled("01", "1", "2")
  expect edited.changes.map(change => change.task) == [1, 2]
}

test "with no swaps, the copy is exact" {
  text = spelled("+01", "-0", "3")
  expect saved(text, []).text == text and saved(text, []).changes.is_empty()
}
