// What the command should print for a day, as lines with one space between words. It shares no code
// with printout.stet or account.stet.
import ./calling_list { Branch }
import ./club { Club, Id }
import ./exchange { Call }
import ./hours { Minute, format_time }
import ./network { Day }
import ./samples { hours_text, notice_at }
import ./scenario { Scenario }

// Everyone in the branch but its head, in the roster's order.
fn others_in(club: Club, branch: Branch) -> Text {
  var names = List<Text>()
  for id, member in club.members {
    if branch.names.has(id) and id != branch.head { names.push(member.name) }
  }

  names.join(", ")
}

fn describe(club: Club, call: Call) -> Text {
  subject = match call.purpose {
    :report => "report"
    :direct => "direct"
    :chase => "chase"
    else => "notice"
  }

  outcome: Text = match (call.outcome, call.purpose) {
    (:took_list, :list(branch)) => {
      "confirmed, to report by {format_time(branch.due)} on {others_in(club, branch)}"
    }
    (:confirmed, :list(_)) => "confirmed, but can't take a list"
    (:confirmed, :news) => "confirmed"
    (:reported, :report | :direct) => "delivered"
    (:collected, :chase) => "collected"
    (:outdated, _) => "is told that there's a newer notice"
    (:no_answer, _) => "no answer"
    (:cut_off, _) => "cut off"
    else => panic("the outcome doesn't fit the call")
  }

  "{club.name(call.caller)} -> {club.name(call.callee)} {subject} {call.notice} {outcome}"
}

fn events_at(club: Club, day: Day, now: Minute) -> List<Text> {
  reclaims = day.reclaims.filter(reclaim => reclaim.at == now).map(reclaim => {
    (lender, head) = (club.name(reclaim.by), club.name(reclaim.branch.head))
    "{lender} no report takes back {others_in(club, reclaim.branch)} from {head}"
  })

  calls = day.exchange.calls.filter(call => call.start == now).map(call => describe(club, call))
  (reclaims + calls).map(event => "{format_time(now)} {event}")
}

fn reason_for(scenario: Scenario, day: Day, id: Id) -> Text {
  (club, latest) = (scenario.club, scenario.notices.size)
  var reason = "nobody has their number", confirmed = List<Size>(), misses = 0
  for other, member in club.members {
    if other != id and member.knows.has(id) { reason = "wasn't called" }
  }

  var confirmed_to: Id? = none
  for call in day.exchange.calls {
    if call.callee != id or call.purpose is :report | :direct | :chase { continue }
    is_confirmed = call.outcome is :confirmed | :took_list
    if call.notice < latest {
      reason = "wasn't called with notice {latest}"
      if is_confirmed { confirmed.push(call.notice) }
    } else if is_confirmed {
      confirmed_to = call.caller
    } else {
      misses += 1
    }
  }

  if confirmed_to is some(caller) {
    return "confirmed to {club.name(caller)}, but that never got back"
  }

  for meeting in scenario.meetings {
    if meeting.member == id { confirmed.push(notice_at(scenario, meeting.at)) }
  }

  older = if confirmed.max() is some(notice) { ", and last confirmed notice {notice}" } else { "" }
  match misses {
    0 => reason + older
    1 => "no confirmation in 1 call{older}"
    else => "no confirmation in {misses} calls{older}"
  }
}

pub fn plain_output(scenario: Scenario, day: Day) -> List<Text> {
  club = scenario.club
  var lines: List<Text> = ["Notices"]
  for index, notice in scenario.notices {
    lines.push("{index + 1} {format_time(notice.issued_at)} {notice.text}")
  }

  var schedule = List<Text>(), told = List<Text>(), to_reach = List<Text>()
  for now in 0..=1440 { schedule += events_at(club, day, now) }
  for id, member in club.members {
    if id == club.secretary { continue }
    if day.exchange.phones[club.secretary].notes.confirmations.get(id) is some(mark) {
      to: Text = if mark.is_in_person {
        "{club.name(club.secretary)} in person"
      } else {
        club.name(mark.caller)
      }

      told.push("{member.name} confirmed to {to} at {format_time(mark.at)}")
    } else {
      to_reach.push("{member.name} {hours_text(member.hours)} {reason_for(scenario, day, id)}")
    }
  }

  lines
    + section("Call schedule", schedule)
    + section(
      "Told of notice {scenario.notices.size}: {told.size} of {told.size + to_reach.size}",
      told,
    )
    + section("{club.name(club.secretary)} must still reach: {to_reach.size}", to_reach)
}

fn section(title: Text, rows: List<Text>) -> List<Text> {
  ["", title] + if rows.is_empty() { ["(none)"] } else { rows }
}
