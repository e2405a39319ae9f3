// Runs the built server on real sockets, with a code several times the size of a large city's.
import exec
import io
import json
import net
import settings
import tasks

const section_count = 20_000
const long_clause_count = 2_000

fn clause(number: Int, depth: Int) -> Text {
  "Pipe of kind {number} shall be buried at least {depth} inches below grade."
}

fn long_clauses() -> List<Text> {
  List.filled_by(long_clause_count, i => clause(i, 12)) + ["Exception: Sheds."]
}

// Each short section is renumbered in 2019, and amended under its new number in 2020.
fn write_files() {
  var sections: List<Text> = [`{"number": "long", "clauses": ` + json.encode(long_clauses()) + "}"]
  var amendments = List<Text>()
  for i in 0..section_count {
    sections.push("\{\"number\": \"{i}\", \"clauses\": [\"{clause(i, 12)}\"]}")
    amendments.push("""
      \{"ordinance": "20-{i}", "effective": "2020-01-01", "section": "P{i}",
       "change": \{"action": "replace", "target": "12 inches", "wording": "18 inches"}},
      \{"ordinance": "19-{i}", "effective": "2019-01-01", "section": "{i}",
       "change": \{"action": "renumber", "to": "P{i}"}}
      """)
  }

  io.save(
    "edition.json",
    "\{\"title\": \"Big\", \"effective\": \"2018-01-01\", \"sections\": [{sections.join(",")}]}",
  )
  io.save("amendments.json", "[{amendments.join(",")}]")
}

data Reply { header: Text, body: Text }

fn Reply.field(self, name: Str) -> Text {
  (@header.cut_text("\n{name}: ").1 else panic("no {name} in {@header}")).cut('\n').0
}

fn send(socket: net.Socket, request: Str) {
  if Udp.write(socket, "CITE {request}".pad_end(400)) is not :sent { panic("couldn't send") }
}

fn receive(socket: net.Socket) -> Reply {
  var bytes = List<u8>()
  if tasks.limit_waits(20s, () => Udp.receive(socket, edit bytes, 1200)) is not :ok(_, _) {
    panic("no reply")
  }

  (header, body) = (bytes.utf8() else panic("a reply isn't text")).cut_text("\n\n")
  Reply { header, body: body else panic("no body after {header}") }
}

fn connect(port: net.Port) -> net.Socket {
  :ok(socket) = Udp.connect("127.0.0.1", port) else panic("couldn't connect")
  socket
}

fn check_many_handhelds(port: net.Port) {
  handhelds = List.filled_by(50, _ => connect(port))
  for (date, depth) in [("2019-12-31", 12), ("2020-01-01", 18)] {
    for i, socket in handhelds { send(socket, "{i * 400} {date}") }
    for i, socket in handhelds {
      reply = receive(socket)
      if reply.field("section") != "P{i * 400}"
          or not reply.body.starts_with(clause(i * 400, depth)) {
        panic("wrong answer: {reply.header} {reply.body}")
      }
    }
  }
}

fn check_long_section(port: net.Port) {
  socket = connect(port)
  wording = long_clauses().join("\n") + "\n"
  var text = "", request = "long 2020-01-01"
  for part in 1..Int.max_value() {
    send(socket, request)
    reply = receive(socket)
    text.add(reply.body)
    if not text.ends_with("\n") { panic("part {part} ends inside a clause") }
    if (reply.field("exceptions-follow") == "yes") != (text.size < wording.size) {
      panic("part {part} has the wrong warning")
    }

    if reply.field("part") == "{part}/{part}" { break }
    request = "long 2020-01-01 {part + 1} {reply.field("digest")}"
  }

  if text != "{wording}\nEdition: Big, in force from 2018-01-01\n" { panic("the parts don't join") }
}

fn main() {
  program = Env.get("PROGRAM") else panic("PROGRAM isn't set")
  port = settings.port("PORT") else panic("PORT isn't set")
  write_files()
  command = exec.any_program(program, [
    "--listen",
    "127.0.0.1:{port}",
    "--edition",
    "edition.json",
    "--amendments",
    "amendments.json",
  ])
  :started(server) = exec.start(command, exec.Start { output: :pipe, error: :inherit })
    else panic("the server didn't start")
  if Exec.stream(server, :output)?.next() is none { panic("the server didn't start") }

  check_many_handhelds(port)
  check_long_section(port)
  if exec.stop(server, :term, 10s) is not :exited(0) { panic("the server didn't stop cleanly") }
}
