// What the tests of the whole server share.
import server/scenarios { write_bytes }
import ../alarms
import ../bench { Action, Bench }
import ../controller
import ../mattress

with scenarios

// ---- Talking to the server ----

// Sends lines on the named connection, which stays open, and returns the lines that come back.
pub fn send(connection: Str, lines: Str) -> Text {
  write_bytes(connection, "{lines}\n", 1s).bytes().utf8_lossy().trim_suffix("\n")
}

// A 70 kg dummy on an alternating mattress, at 1200 seconds.
pub fn settle() {
  expect send("a", "START\nWAIT 600\nWEIGHT 70\nWAIT 600") == "OK\nOK\nOK\nOK"
}

// ---- Reading a listing ----

// One line of a listing, which is a name and then fields such as `estimate=29.4`.
pub data Row { name: Text, line: Text }

pub fn rows(report: Str) -> List<Row> {
  send("a", report).lines()[1..].map(line => Row { name: line.cut(' ').0, line })
}

pub fn row(report: Str, name: Str) -> Row {
  rows(report).first_where(listed => listed.name == name) else panic("{report} has no {name}")
}

pub fn Row.field(self, key: Str) -> Text {
  word = @line.words().first_where(word => word.starts_with("{key}="))
    else panic("there's no {key} in {@line}")
  word.trim_prefix("{key}=")
}

pub fn Row.number(self, key: Str) -> F64 {
  @field(key).to_float() else panic("the {key} in {@line} isn't a number")
}

// ---- Sessions that are played on both the server and a bench ----

pub fn line_for(action: Action) -> Text {
  match action {
    :weight(weight) => "WEIGHT {weight}"
    :backrest(angle) => "BACKREST {angle}"
    :power(is_on) => if is_on { "POWER on" } else { "POWER off" }
    :puncture(group, hole) => "PUNCTURE {group.name} {hole}"
    :patch(group) => "PATCH {group.name}"
    :press(command) => command.name.upper_ascii()
    :acknowledge(alarm) => "ACK {alarm.name}"
    :acknowledge_all => "ACK all"
  }
}

pub fn reply_to(edit model: Bench, action: Action) -> Text {
  model.act(action) catch e {
    return match e {
      controller.Refusal(refusal) => "ERR {refusal.name}"
      mattress.TooManyHoles(_) => "ERR too_many_holes"
      alarms.NoAlarm(_) => "ERR no_alarm"
    }
  }

  "OK"
}

// A wait may span three of the server's batches.
pub type Seconds = Int where 0 <= it <= 1300
pub type Session = List<(Action, Seconds)> where it.size <= 12
