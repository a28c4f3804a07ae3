test "items come out by priority and then by number, once for each push" {
  var waiting = Queue()
  for (item, priority) in [(3, 5), (2, -1), (1, 5), (3, 0)] { waiting.push(Size(item), priority) }

  expect List.filled_by(5, _ => waiting.pop()) == [2, 3, 1, 3, none]
}
