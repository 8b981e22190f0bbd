import cli
import io
import net
import serving
import system
import ./rate_book
import ./server

// Prices the meal penalties in the wrap reports that coordinators send.
data Options {
  rate_book: cli.File,
  listen: net.Address,  // where coordinators connect
}

Options is cli.Cli { rate_book as "RATE_BOOK" }

fn main() -> u8 {
  options = cli.read<Options>("meal-penalties") catch e { return cli.report(e) }
  contents = io.read(options.rate_book.path()) catch e {
    return io.report(2, "meal-penalties: {e}")
  }

  book = rate_book.open(contents) catch e {
    return io.report(2, "meal-penalties: bad rate book: {system.unquoted_line(e.message)}")
  }

  _serving = serving.begin()  // From here on, a log that isn't being read holds nobody up.
  listener = net.listen(options.listen.host, options.listen.port)
  port = net.LocalPort.of_conn(listener) else Int(options.listen.port)
  Console.line("listening on {options.listen.line_with_port(port)}")
  server.serve(listener, book)
  0
}
