// Handles one connection: it reads each line, carries it out, and sends the reply.
import net
import server/listener
import ./protocol { Request }
import ./refusal { Refusal }
import ./replies
import ./shire { Shire }
import ./state { database }

const max_line_size = 512

// An operator may grade for a good while between two reports.
pub const options: listener.Options = listener.Options {
  idle_timeout: 1h,
  request_read_timeout: 5m,
  shutdown_timeout: 4s,
}

pub fn handle_connection(edit connection: listener.Connection, map: Shire) {
  loop {
    connection.mark_idle()  // A shutdown doesn't wait for a connection that is between requests.
    line = connection.read_line(max_line_size)
    reply = respond(protocol.parse(line), map) catch refusal {
      // The client may be speaking another protocol, so its later lines mustn't run as commands.
      if refusal is :not_a_command { return connection.send("ERR {refusal.message()}\n") }
      "ERR {refusal.message()}"
    }

    connection.send("{reply}\n")
  }
}

fn respond(request: Request, map: Shire) -> Text {
  match request {
    :select(name) => {
      road = map.road(name) else fail Refusal.unknown_road(name)
      replies.road_conditions(road, database.state().survey(road))
    }
  }
}

pub fn send_goodbye(socket: net.Conn, reason: listener.EndReason) {
  match reason {
    :full => _ = Net.write(socket, "ERR busy The desk is busy. Call again soon.\n")
    :too_long => _ = Net.write(socket, "ERR too-long That line is too long. Hanging up.\n")
    :draining | :idle | :stopped(_) | :closed | :aborted => {}
  }
}
