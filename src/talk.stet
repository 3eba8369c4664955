// Handles one connection: it reads each line, carries it out, and sends the reply. A change is
// confirmed only once it's on disk.
import cores
import error
import net
import server/listener
import server/rules
import server/saved_state
import ./desk { Offer, Opening, Receipt, SavedReport }
import ./planning
import ./protocol { Request }
import ./refusal { Refusal }
import ./repairs { Goal }
import ./replies
import ./shire { Shire }
import ./state { database }
import ./units { Name }
import ./roads { Road }

const max_line_size = 512

// An operator may grade for a good while between two reports.
pub const options: listener.Options = listener.Options {
  idle_timeout: 1h,
  request_read_timeout: 5m,
  shutdown_timeout: 4s,
  files_per_connection: 0,
  // The listener counts on this to work out how many calls fit. A call holds a reply, its latest
  // `next` list and a road's survey for `undo`. At the desk's limits, those may add up to more.
  memory_per_connection: 512 << 10,
}

// What the desk remembers during one call. `offers` has the repairs of its latest `next` list.
type Call {
  road: Name? = none,
  latest_report: SavedReport? = none,
  offers: List<Offer> = [],
  is_over: Bool = false,
}

pub fn handle_connection(edit connection: listener.Connection, map: Shire) {
  var call = Call {}
  connection.send("{replies.greeting}\n")
  while not call.is_over {
    connection.mark_idle()  // A shutdown doesn't wait for a connection that is between requests.
    line = connection.read_line(max_line_size)
    if line.trim().is_empty() { continue }
    reply = call.respond(protocol.parse(line), map) catch e {
      match e {
        Refusal(refusal) => "ERR {refusal.message()}"
        error.Error(failure) => {
          Log.line("can't save a change: {failure}")
          return connection.send("ERR down That may not have been saved. Call back and check.\n")
        }
      }
    }

    connection.send("{reply}\n")
  }
}

fn Call.respond(edit self, request: Request, map: Shire) -> Text {
  // Only these requests edit the saved data, and they get their `OK` only once the store has said
  // that it's on disk.
  claim if not request.is_change() { saved_state.Database.change never called }
  claim if succeeds and request.is_change() { saved_state.Database.change returned _ }

  // Each is passed on as it came, for the road that's selected.
  claim before desk.report(_, _, road, report) {
    request == :report(report) and old @road == road.name
  }

  claim before desk.undo(_, _, opening) {
    request is :undo and old @latest_report == SavedReport.opening(opening)
  }

  claim before desk.take_stretch(_, _, road, extent, grader) {
    request == :take_stretch(extent, grader) and old @road == road.name
  }

  claim before desk.take_repair(_, _, offer, grader) {
    request is :take_repair(number, name)
      and name == grader
      and (old @offers).get(number - 1) == offer
  }

  claim before state.State.drop_job(_, job) { request == :drop(job) }

  // A report is undone only once, and no refusal or other command takes its place.
  claim if succeeds and request is :undo {
    @latest_report == SavedReport.undone
  } else if fails or request is not :report(_) {
    @latest_report == old @latest_report
  }

  // A line that isn't a command ends the call exactly if there's nothing to undo. No other request
  // does, apart from `quit`.
  claim @is_over == match request {
    :not_a_command => old @latest_report is not some(:opening(_))
    :quit => true
    else => old @is_over
  }

  // Only what may be a try at `road` changes the selection, and it never leaves another road
  // selected.
  claim if request is :select(name) {
    if @road is some(selected) { succeeds and selected == name } else { fails }
  } else if request is :unclear_road | :not_a_command {
    fails and @road is none
  } else {
    @road == old @road
  }

  match request {
    :roads => replies.road_list(map, database.state().surveys(map))
    :select(name) => {
      // If this is refused, the reports that follow mustn't land on the road before.
      @road = none
      road = map.road(name) else fail Refusal.unknown_road
      @road = road.name
      replies.road_conditions(road, database.state().survey(road))
    }
    :unclear_road => {
      @road = none
      fail Refusal.unclear_road
    }
    :report(report) => {
      road = @selected_road(map)
      Receipt { reply, saved } =
        database.change(rules.no_caller(), (state, _) => desk.report(edit state, map, road, report))
      if saved is not none { @latest_report = saved }
      reply
    }
    :undo => {
      opening = @opening_to_undo()
      reply = database.change(rules.no_caller(), (state, _) => desk.undo(edit state, map, opening))
      @latest_report = :undone
      reply
    }
    :take_repair(number, grader) => {
      offer = @offers.get(number - 1) else fail Refusal.unknown_repair
      database.change(
        rules.no_caller(),
        (state, _) => desk.take_repair(edit state, map, offer, grader),
      )
    }
    :take_stretch(extent, grader) => {
      road = @selected_road(map)
      database.change(rules.no_caller(), (state, _) => {
        desk.take_stretch(edit state, map, road, extent, grader)
      })
    }
    :drop(job) => {
      database.change(rules.no_caller(), (state, _) => state.drop_job(job))
      "OK dropped job {job}"
    }
    :access => desk.list_access(database.state(), map)
    :next(goal) => @list_repairs(map, goal)
    :jobs(goal) => desk.list_jobs(database.state(), map, goal)
    :help => replies.help
    :quit => {
      @is_over = true
      "OK Hooroo."
    }
    :not_a_command => {
      // The client may be speaking another protocol, or have mistyped `road`, so its later lines
      // mustn't land on the road before. But hanging up would forfeit an `undo`.
      @road = none
      @is_over = @latest_report is not some(:opening(_))
      fail Refusal.not_a_command(@is_over)
    }
  }
}

fn Call.list_repairs(edit self, map: Shire, goal: Goal) -> Text fails Refusal {
  (surveys, booked, revision) = {
    saved = database.state()
    (saved.surveys(map), saved.bookings_by_road(map), saved.revision)
  }

  // On a large map this takes a while, and other operators shouldn't have to wait for it.
  advice = cores.compute(() => planning.advise(map, surveys, booked, goal)) else fail Refusal.busy
  @offers = advice.repairs.map(repair => Offer { sites: repair.sites, revision })
  replies.repair_list(map, advice, goal)
}

fn Call.selected_road(self, map: Shire) -> read Road fails Refusal {
  name = @road else fail Refusal.no_road
  map.road(name) else panic("a selected road is on the map")
}

fn Call.opening_to_undo(self) -> read Opening fails Refusal {
  latest = @latest_report else fail Refusal.no_report
  match latest {
    :opening(opening) => opening
    :damage => fail Refusal.not_an_opening
    :undone => fail Refusal.already_undone
  }
}

pub fn send_goodbye(socket: net.Conn, reason: listener.EndReason) {
  match reason {
    :full => _ = Net.write(socket, "ERR {Refusal.busy.message()}\n")
    :too_long => _ = Net.write(socket, "ERR too-long That line is too long. Hanging up.\n")
    :draining | :idle | :stopped(_) | :closed | :aborted => {}
  }
}
