import tasks

test "a call is over the limit only if it's slow in every round" {
  var watch = Stopwatch<Text>()
  for (first, second) in [(9s, 7s), (1s, 8s)] {
    watch.begin_round()
    watch.time("slow once", () => { _ = tasks.sleep(first) })
    watch.time("always slow", () => { _ = tasks.sleep(second) })
  }

  expect watch.timings.map(timing => timing.best) == [1s, 7s]
  expect watch.first_over(5s) == 1 and watch.first_over(7s) is none
}
