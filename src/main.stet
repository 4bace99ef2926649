// A UDP time server that answers with the earliest and the latest that the time could be.
import cli
import net
import serving
import settings
import tasks
import ./answers
import ./config { Config }
import ./grammar
import ./keeping { Book, Links }
import ./polling { Board, Samples }
import ./protocol

// The claims on `handle_datagram` see every datagram that's sent, as there's no other way to send.
claim never uses Udp except [Udp.listen, Udp.receive, Udp.reply]
claim never uses Udp.reply except [handle_datagram]

claim never uses Samples.record except [polling.poll_clock]

// Links change only while a datagram is answered.
claim never uses Links except [answers.answer]
claim never uses answers.answer except [handle_datagram]

// Requests are answered, and clocks are polled, by the config that was read from the file.
claim before handle_datagram(_, config, _) { is_from_file(config) }
claim before polling.poll_clock(config, _, _) { is_from_file(config) }

spec fn is_from_file(config: Config) -> Bool {
  any settings.json_file<Config>(_, _) returned stated { stated == config }
}

data Options is cli.Cli {
  listen: net.Address,  // where to receive requests
  config: cli.File,     // a JSON file with the limits and the clocks
}

data Datagram { sender: net.Peer, bytes: List<u8> }

data SocketFailed {}

fn next_datagram(socket: net.Socket) -> tasks.Next<Datagram> {
  claim if result is :ok(datagram) {
    any Udp.receive(_, bytes, _) returned :ok(_, sender) {
      datagram.sender == sender and datagram.bytes == bytes
    }
  }

  var bytes = List<u8>()
  match Udp.receive(socket, edit bytes, protocol.max_request_size) {
    :ok(_, sender) => :ok(Datagram { sender, bytes })
    :refused | :timed_out => :not_yet
    :closed | :canceled | :malformed => :done
  }
}

fn handle_datagram(socket: net.Socket, config: Config, datagram: Datagram) {
  // A datagram brings its sender at most one reply, of at most three times its size.
  claim Udp.reply.calls.size <= 1
  claim before Udp.reply(_, to, bytes) {
    to == datagram.sender and bytes.size <= 3 * datagram.bytes.size
  }

  // Every request gets a reply, and nothing else does. No reply is a request, so none is answered.
  claim (Udp.reply.calls.size == 1) == grammar.is_request(datagram.bytes)
  claim before Udp.reply(_, _, bytes) { not grammar.is_request(bytes) }

  // The bytes that are sent carry the request's own ID, and the answer to its own question.
  claim before Udp.reply(_, _, bytes) {
    any answers.answer(question, _, _, _) returned answer {
      grammar.asks(datagram.bytes, question)
        and bytes == grammar.reply_for(datagram.bytes.word_list()[0], datagram.bytes.size, answer)
    }
  }

  // A request that's padded to 400 bytes, or to 1,200 for `names`, always gets the answer itself.
  claim before Udp.reply(_, _, bytes) {
    any answers.answer(question, _, _, _) returned answer {
      datagram.bytes.size < (if question is :names { 1200 } else { 400 })
        or bytes == grammar.line_for(datagram.bytes.word_list()[0], answer)
    }
  }

  // That answer comes from the server's config, and from samples and a tick that were just read.
  claim before answers.answer(_, stated, samples, now) {
    stated == config
      and last Samples.latest returned latest
      and latest == samples
      and last polling.current_tick returned tick
      and tick == now
  }

  // Answering can change the links, so it's done once, and only for the datagram's own question.
  claim answers.answer.calls.size <= 1
  claim before answers.answer(question, _, _, _) { grammar.asks(datagram.bytes, question) }

  claim before polling.current_tick() { Samples.latest returned _ }

  request = protocol.parse_request(datagram.bytes) else return

  // The tick is read second, so that no sample can be newer than it.
  samples = Samples.latest()
  answer = answers.answer(request.question, config, samples, polling.current_tick())

  proof grammar.reply_is_no_request(request.id, request.size, answer)
  proof grammar.padding_is_enough(request.id, answer)

  // A reply that can't be sent is like one that the network lost: the caller asks again.
  _ = Udp.reply(socket, datagram.sender, request.reply(answer))
}

// Answers requests until it's canceled.
fn serve(socket: net.Socket, config: Config) {
  tasks.workers<Datagram>(
    limits: tasks.request_limits,
    () => next_datagram(socket),
    datagram => handle_datagram(socket, config, datagram),
  )
  if not tasks.is_canceled() { fail SocketFailed {} }
}

// The exit code is 0 after SIGTERM, 2 for a bad option or config, and 1 for any other failure.
fn main() {
  options = cli.read<Options>("honest-time")
  config = settings.json_file<Config>(options.config.path())
  _serving = serving.begin()
  socket = net.listen_udp(options.listen.host, options.listen.port)
  port = LocalPort.of_socket(socket) else fail SocketFailed {}
  Console.line("listening on {options.listen.line_with_port(port)}")
  with Samples = Board.new(config.clocks.size), Links = Book.new() {
    tasks.cancel_when(
      () => {
        _ = tasks.all(() => serve(socket, config), () => polling.poll_clocks(config))
      },
      () => { _ = Signal.wait_for_term() },
    )
  }
}
