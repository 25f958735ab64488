// How a cell that's short of memory answers. The scripts in test/ use up real memory.
import tasks
import ../station { TestStation }

test "a cell that's short of memory takes on nothing new, and keeps its promises" {
  var station = TestStation()
  _ = station.ask("bole", "offer dawit")
  expect station.ask_when_short("bole", each("call hana", "offer hana")) == "refused out_of_memory"

  _ = tasks.sleep(3s)
  expect station.ask_when_short("bole", "offer dawit") == "reserved dawit 5000"
  _ = tasks.sleep(3s)
  expect station.ask("bole", "session dawit") == "expected dawit bole"
  expect station.ask_when_short("bole", "arrive dawit") == "serving dawit"
}

test "a cell that's short of memory still hears a phone, and finishes a handover" {
  var station = TestStation()
  _ = station.ask("bole", "call abebe")
  _ = tasks.sleep(40s)
  expect station.ask_when_short("bole", "report abebe 0 -100 bole=-97") == "stay abebe"
  _ = tasks.sleep(40s)
  expect station.ask("bole", "report abebe 250 -100 bole=-80") == "stay abebe"

  expect station.ask_when_short("bole", "report abebe 500 -100 bole=-80 piassa=-80") == "stay abebe"
  expect station.ask_when_short("bole", "report abebe 750 -100 bole=-80") == "move abebe bole"
  expect station.ask_when_short("bole", "confirm abebe") == "released abebe"
}

test "a phone that keeps reporting isn't lost while memory is short" {
  var station = TestStation()
  _ = station.ask("bole", "call abebe")
  for second in 0..=60 {
    _ = station.ask_when_short("bole", "report abebe {second * 1_000} -100 bole=-80")
    _ = tasks.sleep(1s)
  }

  expect station.ask("bole", "status").ends_with("lost=0")
}

test "separate spikes don't add up to a move while memory is short" {
  var station = TestStation()
  _ = station.ask("bole", "call abebe")
  _ = station.ask("bole", "report abebe 0 -100 bole=-80")
  for (ms, bole, piassa) in [
    (250, -120, -80),
    (500, -80, -120),
    (750, -120, -80),
    (1_000, -80, -120),
  ] {
    _ = station.ask_when_short("bole", "report abebe {ms} -100 bole={bole} piassa={piassa}")
  }

  expect station.ask("bole", "session abebe") == "serving abebe"
}
