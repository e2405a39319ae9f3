// wording --listen HOST:PORT --edition FILE [--edition FILE ...] --amendments FILE
//
// A UDP server that tells an inspector the building code text that governs a permit. It reads its
// files once, and keeps nothing between requests, so a handheld that hears nothing just asks again.

import cli
import io
import net
import serving
import settings
import system
import tasks
import ./amendment { Amendment }
import ./answer
import ./code { Code }
import ./edition { Edition }
import ./protocol

type Files = List<cli.File> where it.size > 0

data Options is cli.Cli {
  listen: net.Address,   // where handhelds send their requests
  edition: Files,        // an edition of the code, as JSON
  amendments: cli.File,  // the city's amendments, as JSON
}

data Datagram { sender: net.Peer, bytes: List<u8> }

// Nothing else sends a datagram.
claim never uses Udp except [net.listen_udp, Udp.receive, Udp.reply, Udp.close]
claim never uses Udp.reply except [handle_datagram]

fn load_code(options: Options) -> Code {
  // The log is how the clerk hears of a failed amendment.
  claim if succeeds {
    every entry in result.history {
      if entry.problem is not none {
        Log.line(system.unquoted_line(answer.history_line(entry))) called
      }
    }
  }

  code = Code(
    options.edition.map(file => settings.json_file<Edition>(file.path())),
    settings.json_file<List<Amendment>>(options.amendments.path()),
  )
  for entry in code.history {
    if entry.problem is not none { Log.line(system.unquoted_line(answer.history_line(entry))) }
  }

  code
}

fn next_datagram(socket: net.Socket) -> tasks.Next<Datagram> {
  var bytes = List<u8>()
  match Udp.receive(socket, edit bytes, protocol.max_datagram_size) {
    :ok(_, sender) => :ok(Datagram { sender, bytes })
    :refused | :timed_out => :not_yet
    :closed | :canceled | :malformed => :done
  }
}

fn handle_datagram(socket: net.Socket, code: Code, datagram: Datagram) {
  // What's sent is the protocol's replies, once each, in order and to the sender, so its limit is
  // on all that a request can draw.
  claim before Udp.reply(_, to, bytes) {
    identical(to, datagram.sender)
      and protocol.replies_to(code, datagram.bytes).get(Udp.reply.calls.size) is some(text)
      and bytes == text.bytes
  }

  claim Udp.reply.calls.size == protocol.replies_to(code, datagram.bytes).size
  claim before Udp.reply(_, _, bytes) {
    Udp.reply.calls.sum(call => call.args.bytes.size) + bytes.size <= 3 * datagram.bytes.size
  }

  replies = protocol.replies_to(code, datagram.bytes)
  for at, reply in replies {
    invariant Udp.reply.calls.sum(call => call.args.bytes.size)
      == replies[..at].sum(sent => sent.size)

    prove replies[..at + 1].sum(sent => sent.size) <= replies.sum(sent => sent.size)

    // To the handheld, a reply that can't be sent is the same as one that's lost on the way.
    _ = Udp.reply(socket, datagram.sender, reply)
  }
}

// Returns true if it was canceled, and false if the socket failed.
fn serve(socket: net.Socket, code: Code) -> Bool {
  tasks.workers<Datagram>(
    limits: tasks.request_limits,
    () => next_datagram(socket),
    datagram => handle_datagram(socket, code, datagram),
  )
  tasks.is_canceled()
}

// The exit code is 2 for a bad option or file, and 1 for any other failure.
fn main() -> u8 {
  // A repeat would otherwise replace the first, and a whole file of amendments would be ignored.
  options = cli.read<Options>("wording", reject_repeats: true) catch e { return cli.report(e) }
  code = load_code(options) catch e { return io.report(2, "wording: {e}") }

  _serving = serving.begin()
  socket = net.listen_udp(options.listen.host, options.listen.port) catch e {
    return io.report(1, "wording: {e}")
  }

  Console.line("listening on {options.listen}")
  was_told_to_stop =
    tasks.cancel_when(() => serve(socket, code), () => { _ = Signal.wait_for_term() })
  if was_told_to_stop { 0 } else { io.report(1, "wording: the socket failed") }
}
