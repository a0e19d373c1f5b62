fn problem(text: Str) -> Text {
  _ = parse(text) catch e { return "{e.line_number else 0}: {e.reason}" }
  "none"
}

test "switches are numbered first, wherever they're declared" {
  branch = parse("host atm\ntable core Gi0/1 till edge  # a comment\r\n\n  switch edge\n")
  expect branch.devices.texts == ["core", "edge", "atm", "till"]
  expect branch.ports.texts == ["Gi0/1"]
  expect branch.evidence.inventory == Inventory { switch_count: 2, device_count: 4 }
  expect branch.evidence.entries
    == [Entry { switch: 0, port: 0, device: 3 }, Entry { switch: 0, port: 0, device: 1 }]
}

test problem {
  "\u{feff}table core 1"      => "none"
  ""                          => "0: there are no devices"
  "# nothing"                 => "0: there are no devices"
  "\nrouter a"                => "2: a line can't begin with router"
  "switch"                    => "1: expected switch NAME..."
  "host"                      => "1: expected host NAME..."
  "table core"                => "1: expected table SWITCH PORT ADDRESS..."
  "table core ? a"            => "1: a port can't be called ?"
  "host core\ntable core 1 a" => "1: core is a switch"
  "host a\u{1b}b"             => "1: a name can't have a control character"
}
