// Serves all the coordinators' connections in one event loop.

import conns { Conns }
import net
import tasks
import ./payroll
import ./rate_book { RateBook }
import ./session { Session }

const limits: conns.Limits = conns.Limits {
  max_unsent_bytes: 64 << 10,
  max_connections: 128,
  idle_timeout: 10m,
  write_timeout: 1m,
}

type Coordinator {
  session: Session = Session.new(),
  next_answer: Text? = none,  // It waits here while the connection's buffer is full.
  is_finished: Bool = false,
}

type Server {
  connections: Conns<Int> = Conns.new(limits),
  coordinators: Map<Int, Coordinator> = Map(),
  next_id: Int = 0,
}

pub fn serve(listener: net.Conn, book: RateBook) {
  var server = Server {}
  while not tasks.is_canceled() {
    server.connections.wait_and_accept([listener.id()])
    while server.connections.next() is some(event) { server.handle(event, book) }
  }
}

fn Server.handle(edit self, take event: conns.Event<Int>, book: RateBook) {
  match take event {
    :accepted(connection, _) => {
      if @connections.add(@next_id, connection) { @coordinators[@next_id] = Coordinator {} }
      @next_id += 1
    }
    :data(id, bytes) => {
      @coordinators[id].session.receive(bytes)
      @coordinators[id].answer_reports(edit @connections, id, book)
    }
    :read_closed(id) => {
      @coordinators[id].session.end_input()
      @coordinators[id].answer_reports(edit @connections, id, book)
    }
    :writable(id) => @coordinators[id].answer_reports(edit @connections, id, book)
    :closed(id, _) => _ = @coordinators.swap_remove(id)
  }
}

// Answers the reports that have arrived, in order. A coordinator who isn't reading the answers
// isn't read from either, so neither can pile up.
fn Coordinator.answer_reports(edit self, edit connections: Conns<Int>, id: Int, book: RateBook) {
  loop {
    if @next_answer is some(answer) {
      match connections.send(id, answer) {
        :queued => @next_answer = none
        :full => return connections.pause(id, true)
        :closed => return
      }

      connections.pause(id, false)
    }

    if @is_finished { return connections.close(id) }
    event = @session.next() else return
    match event {
      :report(wrap_report) => @next_answer = payroll.answer(wrap_report, book)
      :broken(reason) => {
        @next_answer = payroll.refusal(reason)
        @is_finished = true
      }
      :finished => @is_finished = true
    }
  }
}
