import ./verdicts { Fault }

const bole = Neighbor("bole")

// Each event has a shorter id than the last, so that it doesn't cover the one in its slot.
fn id_of(number: Int) -> Text { "x".repeat(30 - number) }

test "the oldest kept events above a number are listed, however often the ring has gone round" {
  (size, count, at_most) = (each(1, 2, 5), each(0..12), each(1, 3, 1_000))
  var history = History(size, [bole])
  for number in 1..=count {
    history.record(number * 10ms, SessionId(id_of(number)), :silent)
  }

  kept = List.filled_by(count, i => i + 1).last_items(size).list()
  for after in 0..14 {
    listed = kept.filter(number => number > after).first_items(at_most).list()
    expect history.lines_after(after, at_most)
      == listed.map(number => "event {number} {number * 10} {id_of(number)} silent")
  }
}

test "every kind of event is kept whole, with the longest id, name and time" {
  name = Neighbor("n".repeat(each(1, 4, 64)))
  verdict: Verdict = each(:coverage, :bad_arrival, :blame(each(Fault.all), name))
  kinds: List<What> = [
    :called(verdict),
    :arrived(name, verdict),
    :reserved(name),
    :canceled(name),
    :no_show(name),
    :move(name),
    :released(name),
    :declined(name),
    :unanswered(name),
    :lost(verdict),
    :recovered(verdict),
    :judged(verdict),
    :silent,
  ]
  id = SessionId("x".repeat(64))
  latest = Duration.from_ms(Int.max_value())
  var history = History(kinds.size, [Neighbor("a"), name, Neighbor("z")])
  for what in kinds { history.record(latest, id, what) }
  expect history.lines_after(0, 1_000)
    == List.filled_by(kinds.size, i => "event {i + 1} {latest.ms()} {id} {describe(kinds[i])}")
}
