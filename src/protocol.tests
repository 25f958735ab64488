test "a report is read with its time and levels" {
  levels = Map<Neighbor, Dbm>.of_pairs([(Neighbor("bole"), 0), (Neighbor("piassa"), -85)])
  expect parse_request("report abebe 1500 -200 bole=0 piassa=-85")
    == :report(SessionId("abebe"), Report { at: PhoneTime(1.5s), serving: -200, levels })
}

test "a line with a missing, extra or out-of-range word isn't a request" {
  line = each(
    "",
    "call",
    "call a b",
    "call a=b",
    "report a 0",
    "report a -1 -90",
    "report a 1000000000000001 -90",
    "report a 99999999999999999999 -90",
    "report a 0 -201",
    "report a 0 -90 bole",
    "report a 0 -90 =-80",
    "report a 0 -90 bole=1",
    "report a 0 -90 bole=-80 bole=-70",
    "clock 0",
    "advance",
    "advance -1",
    "advance +1",
    "advance 1.5",
    "advance 5s",
    "advance 1 2",
    "advance 100000000000001",
    "advance 99999999999999999999",
    "events",
    "events -1",
    "events x",
    "events 0 1",
    "events 1000000000000001",
    "capacity +4",
    "capacity x",
    "capacity 99999999999999999999",
  )
  expect parse_request(line) is none
}
