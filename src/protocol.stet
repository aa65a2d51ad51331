// Parses a line into a request. Capitals don't matter.

import ./alarms { Alarm }
import ./bench { Action }
import ./controller { Command }
import ./dummy { Degrees, Kilograms }
import ./layout { Group }
import ./mattress { Hole }
import ./report { Report }

// One WAIT or WATCH covers at most a day.
pub type WaitSeconds = Int where 0 <= it <= 86_400

pub type Request = act(Action) | show(Report) | wait(WaitSeconds) | watch(WaitSeconds)

// A web request is an unknown command whose last word begins with HTTP/.
pub type BadLine = unknown_command | web_request | usage(Text)

pub fn parse(line: [u8]) -> Request fails BadLine {
  text = line.utf8_lossy().lower_ascii()
  words = text.words().list()
  command = words.first() else fail BadLine.unknown_command
  arguments = words[1..]

  // An emergency isn't refused over what follows the word.
  if command == "cpr" { return :act(:press(:cpr)) }

  if Report.from_name(command) is some(report) {
    return without_arguments(arguments, :show(report))
  }

  if Command.from_name(command) is some(button) {
    return without_arguments(arguments, :act(:press(button)))
  }

  match command {
    "wait" => :wait(parse_wait(arguments) else fail BadLine.usage("WAIT 0..86400"))
    "watch" => :watch(parse_wait(arguments) else fail BadLine.usage("WATCH 0..86400"))
    "weight" => :act(:weight(parse_weight(arguments) else fail BadLine.usage("WEIGHT 0..250")))
    "backrest" => :act(:backrest(parse_angle(arguments) else fail BadLine.usage("BACKREST 0..70")))
    "power" => :act(:power(parse_switch(arguments) else fail BadLine.usage("POWER on|off")))
    "puncture" => :act(parse_puncture(arguments) else fail BadLine.usage("PUNCTURE group 1..1000"))
    "ack" => :act(parse_ack(arguments) else fail BadLine.usage("ACK alarm|all"))
    // HTTP has a PATCH too, which names a path and not a group.
    "patch" if arguments is [path, _] and path.has('/') and ends_as_http(words) => {
      fail BadLine.web_request
    }
    "patch" => :act(parse_patch(arguments) else fail BadLine.usage("PATCH group"))
    _ if ends_as_http(words) => fail BadLine.web_request
    else => fail BadLine.unknown_command
  }
}

pub fn is_cpr(line: [u8]) -> Bool {
  request = parse(line) catch _ { return false }
  request is :act(:press(:cpr))
}

fn ends_as_http(words: [Str]) -> Bool { words.last() is some(word) and word.starts_with("http/") }

// Every STUN message has this at byte 4, or at byte 6 if its length is sent first.
const stun_cookie = 0x2112_A442

// Whether a connection's first bytes are a TLS ClientHello or a STUN message. A web page can have
// a browser send either one, with lines of the page's choosing inside.
pub fn is_browser_handshake(opening: [u8]) -> Bool {
  opening is [0x16, 3, _, _, _, 1, ..]
    or opening.be32(4) == stun_cookie
    or opening.be32(6) == stun_cookie
}

fn without_arguments(arguments: [Str], take request: Request) -> Request fails BadLine {
  if not arguments.is_empty() { fail BadLine.usage("no arguments") }
  request
}

fn parse_wait(arguments: [Str]) -> WaitSeconds? { WaitSeconds.of(try one_number(arguments)) }

fn parse_weight(arguments: [Str]) -> Kilograms? { Kilograms.of(try one_number(arguments)) }

fn parse_angle(arguments: [Str]) -> Degrees? { Degrees.of(try one_number(arguments)) }

fn parse_switch(arguments: [Str]) -> Bool? {
  match arguments {
    ["on"] => true
    ["off"] => false
    else => none
  }
}

fn parse_puncture(arguments: [Str]) -> Action? {
  [group, size] = arguments else return none
  :puncture(try Group.from_name(group), try Hole.of(try size.to_int()))
}

fn parse_patch(arguments: [Str]) -> Action? {
  [group] = arguments else return none
  :patch(try Group.from_name(group))
}

fn parse_ack(arguments: [Str]) -> Action? {
  [name] = arguments else return none
  if name == "all" { :acknowledge_all } else { :acknowledge(try Alarm.from_name(name)) }
}

fn one_number(arguments: [Str]) -> Int? {
  [word] = arguments else return none
  word.to_int()
}
