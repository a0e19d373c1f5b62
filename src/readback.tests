// Reads a printed map back into cables, as a person would, and checks it against the branch file's
// text. It calls none of the mapper's code.

// The port is empty for a host or a hub.
data End { name: Text, port: Text = "" }
data Cable { mark: Text = "", upper: End, lower: End }

// A device that's been drawn, and whether the line to its later siblings goes on past it.
data Open { name: Text, has_line: Bool }

// Follows the lines on the page. Each must be unbroken, and end at a corner.
fn drawn_cables(lines: [Str]) -> List<Cable> {
  var cables = List<Cable>(), path: List<Open> = [Open { name: lines[0].trim(), has_line: false }]
  for line in lines[1..] {
    var rest = line["certain  ".size..], depth = 1
    while not (rest.starts_with("├─") or rest.starts_with("└─")) {
      indent = if path[depth].has_line { "│     " } else { "      " }
      rest = rest.strip_prefix(indent) else panic("a line is broken, or goes on too far")
      depth += 1
    }

    // The line to this cable comes down from the last sibling, and any lines below that have ended.
    closed = path.split_off(depth)
    expect closed.is_empty() or (closed[0].has_line and not closed[1..].any(open => open.has_line))
    (before, some(after)) = rest["├─".size..].cut_text("── ") else panic("a cable has two ends")
    (port, name) = after.cut(' ')
    lower = if name is some(switch) and port != "(hub" {
      End { name: switch, port }
    } else {
      End { name: after }
    }

    upper = End { name: path[depth - 1].name, port: before.trim() }
    cables.push(Cable { mark: line.cut(' ').0, upper, lower })
    path.push(Open { name: lower.name, has_line: rest.starts_with("├─") })
  }

  expect not path.any(open => open.has_line)
  cables
}

fn End.text(self) -> Text {
  if @port.is_empty() { @name } else { "{@name} {@port}" }
}

// Returns the words that follow a keyword, for each of the file's lines that begins with it.
fn lines_of(file: Str, keyword: Str) -> List<List<Str>> {
  file.lines()
    .map(line => line.words().list())
    .filter(words => words.first() == keyword)
    .map(words => words[1..].list())
}

fn real_cables(file: Str, switches: Set<Text>) -> List<Cable> {
  lines_of(file, "cable").map(words => {
    upper = End { name: words[0], port: if switches.has(words[0]) { words[1] } else { "" } }
    rest = words[1 + Int(switches.has(words[0]))..]
    Cable { upper, lower: End { name: rest[0], port: rest.get(1) else "" } }
  })
}

// Returns the port by which the cables lead from a switch to each other name.
fn exits(cables: [Cable], switch: Str) -> Map<Text, Text> {
  var found = Map<Text, Text>(), count = -1
  while found.size > count {
    count = found.size
    for cable in cables.list() + cables.reversed() {
      for (near, far) in [(cable.upper, cable.lower), (cable.lower, cable.upper)] {
        if far.name == switch or found.has(far.name) { continue }
        found[far.name] = if near.name == switch {
          near.port
        } else {
          found.get(near.name) else continue
        }
      }
    }
  }

  found
}

// The file has to have a `switch` line for each switch, and no comments.
pub fn expect_true_drawing(file: Str, drawing: Str, list: Str) {
  (frames, picture) = if drawing.starts_with("Sent") {
    drawing.cut_text("\n\n")
  } else {
    ("", some(drawing))
  }

  cables = drawn_cables((picture else "").cut_text("\n\n").0.lines())
  expect cables.map(cable => "{cable.mark.pad_end(9)}{cable.upper.text()} -- {cable.lower.text()}")
    == list.lines().filter(line => line.contains(" -- ")).map(line => "{line}")

  switches = Set.of(lines_of(file, "switch").map(words => "{words[0]}"))
  hosts = lines_of(file, "host").map(words => "{words[0]}")
  senders = (frames.cut_text("from: ").1 else "").words().list()
  (real, tables) = (real_cables(file, switches), lines_of(file, "table"))
  for switch in switches {
    // The cables reach every device, with none to spare.
    drawn = exits(cables, switch)
    expect drawn.size == cables.size
    expect (switches.keys() + hosts).all(device => device == switch or drawn.has(device))
    for words in tables.filter(words => words[0] == switch) {
      expect words[2..].all(device => drawn.get(device) == words[1])
    }

    heard = exits(real, switch)
    expect senders.all(sender => drawn.get(sender) == heard.get(sender))
  }

  ports = cables
    .flat_map(cable => [cable.upper, cable.lower])
    .filter(end => end.port != "" and end.port != "?")
  expect Set.of(ports.map(end => end.text())).size == ports.size
}

fn names_after(output: Str, title: Str) -> List<Str> {
  output.lines().flat_map(line => (line.strip_prefix(title) else "").words().list())
}

// The same for `--keep-going`, which is only let off what its output names.
pub fn expect_nothing_dropped_silently(file: Str, drawing: Str, list: Str) {
  set_aside = names_after(drawing, "Set aside: ")
  left_off = names_after(drawing, "Left off the map: ")
  expect Set.of(set_aside.map(name => "{name}")).size == set_aside.size
  for line in list.lines().filter(line => line.contains(" -- ")) {
    expect not line.words().any(word => left_off.has(word))
  }

  var rest = ""
  for line in file.lines() {
    words = line.words().list()
    if words[0] == "host" and left_off.has(words[1]) { continue }
    for index, word in words {
      if not (words[0] == "table" and index >= 3 and set_aside.has(word)) { rest.add("{word} ") }
    }

    rest.push('\n')
  }

  paragraphs = drawing.split_text("\n\n").filter(paragraph => not paragraph.starts_with("No tree"))
  expect_true_drawing(rest, paragraphs.join("\n\n"), list)
}
