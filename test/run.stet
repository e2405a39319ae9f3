// Runs the built server on real sockets, with a code several times the size of a large city's.
import exec
import io
import json
import net
import settings
import tasks

const section_count = 20_000
const long_clause_count = 2_000

fn clause(number: Int, depth: Int) -> Text {
  "Pipe of kind {number} shall be buried at least {depth} inches below grade."
}

fn long_clauses() -> List<Text> {
  List.filled_by(long_clause_count, i => clause(i, 12)) + ["Exception: Sheds."]
}

// Each short section is renumbered in 2019, and amended under its new number in 2020.
fn write_files() {
  var sections: List<Text> = [`{"number": "long", "clauses": ` + json.encode(long_clauses()) + "}"]
  var amendments = List<Text>()
  for i in 0..section_count {
    sections.push("\{\"number\": \"{i}\", \"clauses\": [\"{clause(i, 12)}\"]}")
    amendments.push("""
      \{"ordinance": "20-{i}", "effective": "2020-01-01", "section": "P{i}",
       "change": \{"action": "replace", "target": "12 inches", "wording": "18 inches"}},
      \{"ordinance": "19-{i}", "effective": "2019-01-01", "section": "{i}",
       "change": \{"action": "renumber", "to": "P{i}"}}
      """)
  }

  io.save(
    "edition.json",
    "\{\"title\": \"Big\", \"effective\": \"2018-01-01\", \"sections\": [{sections.join(",")}]}",
  )
  io.save("amendments.json", "[{amendments.join(",")}]")
}

data Reply { header: Text, body: Text }

fn Reply.field(self, name: Str) -> Text {
  (@header.cut_text("\n{name}: ").1 else panic("no {name} in {@header}")).cut('\n').0
}

fn send(socket: net.Socket, request: Str, size: Size = 400) {
  if Udp.write(socket, "CITE {request}".pad_end(size)) is not :sent { panic("couldn't send") }
}

fn receive(socket: net.Socket) -> Reply {
  var bytes = List<u8>()
  if tasks.limit_waits(20s, () => Udp.receive(socket, edit bytes, 1200)) is not :ok(_, _) {
    panic("no reply")
  }

  (header, body) = (bytes.utf8() else panic("a reply isn't text")).cut_text("\n\n")
  Reply { header, body: body else panic("no body after {header}") }
}

fn connect(port: net.Port) -> net.Socket {
  :ok(socket) = Udp.connect("127.0.0.1", port) else panic("couldn't connect")
  socket
}

// Fetches every part of an answer, one at a time, as a handheld would.
fn fetch_parts(port: net.Port, number_and_date: Str) -> List<Reply> {
  socket = connect(port)
  send(socket, number_and_date)
  var parts: List<Reply> = [receive(socket)]
  while parts.last() is some(last) and last.field("part") != "{parts.size}/{parts.size}" {
    send(socket, "{number_and_date} {parts.size + 1} {last.field("digest")}")
    parts.push(receive(socket))
  }

  parts
}

fn check_many_handhelds(port: net.Port) {
  handhelds = List.filled_by(50, _ => connect(port))
  for (date, depth) in [("2019-12-31", 12), ("2020-01-01", 18)] {
    for i, socket in handhelds { send(socket, "{i * 400} {date}") }
    for i, socket in handhelds {
      reply = receive(socket)
      if reply.field("section") != "P{i * 400}"
          or not reply.body.starts_with(clause(i * 400, depth)) {
        panic("wrong answer: {reply.header} {reply.body}")
      }
    }
  }
}

fn check_long_section(port: net.Port) {
  wording = long_clauses().join("\n") + "\n"
  var text = ""
  for at, reply in fetch_parts(port, "long 2020-01-01") {
    text.add(reply.body)
    if not text.ends_with("\n") { panic("part {at + 1} ends inside a clause") }
    if (reply.field("exceptions-follow") == "yes") != (text.size < wording.size) {
      panic("part {at + 1} has the wrong warning")
    }
  }

  if text != "{wording}\nEdition: Big, in force from 2018-01-01\n" { panic("the parts don't join") }
}

// The long section has over 150 parts, and a request for all of them mustn't draw a flood.
fn check_all_of_long_section(port: net.Port) {
  socket = connect(port)
  for (size, count) in [(400, 1), (800, 2), (1200, 3)] {
    send(socket, "long 2020-01-01 ALL", size)
    replies = List.filled_by(count, _ => receive(socket))

    // If ALL drew any more, they'd arrive in place of these.
    for at, reply in replies {
      send(socket, "long 2020-01-01 {at + 1} {reply.field("digest")}")
      if receive(socket) != reply { panic("ALL in {size} bytes got the wrong parts") }
    }
  }
}

const edition_years = [2015, 2018, 2021, 2024]

// Each edition adds 1 to every number, and the city adds a clause to its first 2,000 sections.
fn write_editions() {
  var amendments = List<Text>()
  for shift, year in edition_years {
    sections = List.filled_by(5_000, i => {
      former = if shift == 0 { "" } else { "\"formerly\": \"{i + shift}\"," }
      "\{\"number\": \"{i + shift + 1}\", {former} \"clauses\": [\"Rule {i + 1} of {year}.\"]}"
    })

    io.save(
      "code-{year}.json",
      """
        \{"title": "Code {year}", "effective": "{year}-01-01", "sections": [{sections.join(",")}]}
        """,
    )
    for i in 0..2_000 {
      amendments.push("""
        \{"ordinance": "{year}-1", "effective": "{year}-06-01", "section": "{i + shift + 1}",
         "change": \{"action": "insert_clauses", "clauses": ["Local."]}}
        """)
    }
  }

  io.save("amendments.json", "[{amendments.join(",")}]")
}

fn check_followed_section(port: net.Port, number: Str) {
  parts = fetch_parts(port, "{number} 2025-01-01")
  text = parts.map(reply => reply.body).join("")
  if parts[0].field("section") != "4"
      or not text.starts_with("Rule 1 of 2024.\nLocal.\n\nEdition: Code 2024,")
      or text.count("LAPSED") != 3 {
    panic("wrong answer: {parts[0].header} {text}")
  }
}

// Each section is amended under its new number before it has that number, so each amendment fails.
fn write_early_amendments() {
  amendments = List.filled_by(section_count, i => """
    \{"ordinance": "19-{i}", "effective": "2019-01-01", "section": "P{i}",
     "change": \{"action": "delete_section"}},
    \{"ordinance": "20-{i}", "effective": "2020-01-01", "section": "{i}",
     "change": \{"action": "renumber", "to": "P{i}"}}
    """)
  io.save("amendments.json", "[{amendments.join(",")}]")
}

fn check_many_warnings(port: net.Port) {
  socket = connect(port)
  started = Clock.monotonic()
  for i in 0..section_count by 200 {
    for number in ["{i}", "P{i}"] {
      send(socket, "{number} 2020-01-01")
      reply = receive(socket)
      if reply.field("unapplied") != "1"
          or not reply.body.contains("no such section: delete section P{i}\n") {
        panic("wrong answer: {reply.header} {reply.body}")
      }
    }
  }

  if Clock.monotonic() - started > 10s { panic("200 answers took over 10 s") }
}

fn with_server(port: net.Port, editions: [Text], check: fn()) {
  program = Env.get("PROGRAM") else panic("PROGRAM isn't set")
  var arguments: List<Text> = ["--listen", "127.0.0.1:{port}", "--amendments", "amendments.json"]
  for edition in editions { arguments.extend(["--edition", edition]) }
  command = exec.any_program(program, arguments)
  :started(server) = exec.start(command, exec.Start { output: :pipe, error: :inherit })
    else panic("the server didn't start")
  if Exec.stream(server, :output)?.next() is none { panic("the server didn't start") }

  check()
  if exec.stop(server, :term, 10s) is not :exited(0) { panic("the server didn't stop cleanly") }
}

fn main() {
  port = settings.port("PORT") else panic("PORT isn't set")
  write_files()
  with_server(port, ["edition.json"], () => {
    check_many_handhelds(port)
    check_long_section(port)
    check_all_of_long_section(port)
  })

  write_early_amendments()
  with_server(port, ["edition.json"], () => check_many_warnings(port))

  write_editions()
  started = Clock.monotonic()
  with_server(port, edition_years.map(year => "code-{year}.json"), () => {
    if Clock.monotonic() - started > 10s { panic("four editions took over 10 s to start") }
    for number in ["1", "4"] { check_followed_section(port, number) }
  })
}
