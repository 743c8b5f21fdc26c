// The text that the command prints.
import printf
import unicode
import ./account { Account }
import ./club { Club, Id }
import ./exchange { Call }
import ./hours { Minute, format_time }
import ./network { Day }
import ./notes { NoticeNumber }
import ./phone { Purpose }
import ./scenario { Notice }

fn names_text(club: Club, names: Set<Id>, head: Id) -> Text {
  names.keys().filter(id => id != head).sorted().map(id => club.name(id)).join(", ")
}

table subject_of(purpose: Purpose) -> Str {
  :news or :list(_) => "notice"
  :report           => "report"
  :direct           => "direct"
  :chase            => "chase"
}

fn outcome_text(club: Club, call: Call) -> Text {
  match call.outcome {
    :confirmed | :took_list => match call.purpose {
      :list(branch) if call.outcome is :took_list => {
        "confirmed, to report by {format_time(branch.due)} on {names_text(club, branch.names, branch.head)}"
      }
      :list(_) => "confirmed, but can't take a list"
      else => "confirmed"
    }
    :reported => "delivered"
    :collected => "collected"
    :outdated => "is told that there's a newer notice"
    :no_answer => "no answer"
    :cut_off => "cut off"
  }
}

fn schedule(day: Day) -> Text {
  club = day.exchange.club
  var rows = List<(Minute, List<Text>)>()
  for reclaim in day.reclaims {
    head = club.name(reclaim.branch.head)
    names = names_text(club, reclaim.branch.names, reclaim.branch.head)
    rows.push((reclaim.at, [club.name(reclaim.by), "no report", "takes back {names} from {head}"]))
  }

  for call in day.exchange.calls {
    subject = "{subject_of(call.purpose)} {call.notice}"
    rows.push(
      (
        call.start,
        ["{club.name(call.caller)} -> {club.name(call.callee)}", subject, outcome_text(club, call)],
      )
    )
  }

  rows.sort_by_int(row => row.0)
  indented(rows.map(((time, cells)) => [format_time(time)] + cells))
}

// Says why someone is still on the list, from the calls that tried to tell them. This comes from
// the schedule, so it can be more than the secretary knows. `in_person` is the last notice that
// they confirmed in person, or 0.
fn explanation(
  club: Club,
  tries: [Call],
  in_person: NoticeNumber,
  latest: NoticeNumber,
  is_known: Bool,
) -> Text {
  confirmed = tries.last_where(call => call.outcome is :confirmed | :took_list)
  if confirmed is some(call) and call.notice == latest {
    return "confirmed to {club.name(call.caller)}, but that never got back"
  }

  missed = tries.count(call => call.notice == latest)
  reason = if missed > 0 {
    "no confirmation in {missed.with_noun("call", "calls")}"
  } else if not tries.is_empty() {
    "wasn't called with notice {latest}"
  } else if is_known {
    "wasn't called"
  } else {
    "nobody has their number"
  }

  older = max(confirmed?.notice else 0, in_person)
  if older > 0 { "{reason}, and last confirmed notice {older}" } else { reason }
}

fn still_to_reach(day: Day, account: Account, latest: NoticeNumber) -> Text {
  club = day.exchange.club
  var tries = List.filled(club.members.size, List<Call>()), known = Set<Id>()
  for call in day.exchange.calls {
    if call.purpose.gives_news() { tries[call.callee].push(call) }
  }

  for id, member in club.members { known.extend(member.knows.filter(other => other != id)) }
  last_in_person = Map.of(day.exchange.in_person, met => (met.mark.member, met.mark.notice))
  indented(account.to_reach.map(id => {
    member = club.members[id]
    hours = "{format_time(member.hours.from)}-{format_time(member.hours.to)}"
    in_person = last_in_person.get(id) else 0
    [member.name, hours, explanation(club, tries[id], in_person, latest, known.has(id))]
  }))
}

fn indented(rows: [List<Text>]) -> Text {
  if rows.is_empty() { return "  (none)\n" }
  unicode.format_table(rows.map(row => [""] + row), [])
}

pub fn render(notices: [Notice], day: Day, account: Account) -> Text {
  club = day.exchange.club
  latest = notices.size
  var text = "Notices\n"
  text += indented(List.filled_by(latest, at => [
    "{at + 1}",
    format_time(notices[at].issued_at),
    notices[at].text.replace("\t", " "),
  ]))
  text += "\nCall schedule\n{schedule(day)}"
  text += "\nTold of notice {latest}: {account.told.size} of {club.members.size - 1}\n"
  text += indented(account.told.map(mark => {
    how = if mark.is_in_person { " in person" } else { "" }
    given = "confirmed to {club.name(mark.caller)}{how} at {format_time(mark.at)}"
    [club.name(mark.member), given]
  }))

  secretary = printf.replace_control_chars(club.name(club.secretary))
  text
    + "\n{secretary} must still reach: {account.to_reach.size}\n{still_to_reach(day, account, latest)}"
}
