// Clubs and days for the tests.
import random
import ./club { Club, Id, Member }
import ./faults { Odds }
import ./hours { Hours, Minute, format_time }
import ./scenario { Absence, Meeting, Notice, Scenario }

// Member i knows those in `knows[i]`. All have the same limit, and take calls from 10:00 to 20:00.
// The secretary is member 0.
pub fn club_of(knows: [List<Size>], limit: Size = 9) -> Club {
  hours = Hours { from: 600, to: 1200 }
  members =
    List.filled_by(knows.size, id => Member { name: "m{id}", hours, limit, knows: knows[id] })
  Club { members, secretary: 0 }
}

// Sets the limits of the first few members.
pub fn with_limits(take club: Club, limits: [Size]) -> Club {
  for id, limit in limits { club.members[id].limit = limit }
  club
}

// A day with a notice at each of these times.
pub fn scenario_of(club: Club, notice_times: [Minute] = [600]) -> Scenario {
  Scenario { club, notices: notice_times.map(issued_at => Notice { issued_at, text: "Moved." }) }
}

pub fn with_absence(take scenario: Scenario, member: Id, from: Minute, to: Minute) -> Scenario {
  scenario.absences.push(Absence { member, hours: Hours { from, to } })
  scenario
}

pub fn with_meeting(take scenario: Scenario, member: Id, at: Minute) -> Scenario {
  scenario.meetings.push(Meeting { member, at })
  scenario
}

pub type ClubSize = Int where 1 <= it <= 30
type Chance = Int where 0 <= it <= 40

// Each member knows up to four numbers, which may include their own.
pub fn random_numbers(edit rng: random.Rng, size: ClubSize) -> List<List<Id>> {
  everyone = List.filled_by(size, id => Id(id))
  List.filled_by(size, _ => rng.sample(everyone, rng.between(1, 4)))
}

// A club in which each number but the secretary's is known to just one member.
pub fn random_tree(edit rng: random.Rng, size: ClubSize) -> Club {
  var club = club_of(List.filled(size, List<Id>()))
  for id in 1..size { club.members[rng.below(id / 2 + 1)].knows.push(id) }
  club
}

fn random_scenario(seed: Int, size: ClubSize) -> Scenario {
  var rng = random.new(seed)
  var club = club_of(random_numbers(edit rng, size))
  club.secretary = rng.below(size)
  for edit member in club.members {
    member.limit = rng.below(12)
    if rng.chance(0.4) {
      member.hours = Hours { from: rng.between(590, 680), to: rng.between(681, 800) }
    }
  }

  var notices = List<Notice>(), issued_at = 590
  for _ in 0..rng.between(1, 3) {
    issued_at += rng.between(1, 40)
    notices.push(Notice { issued_at, text: "Moved to room {issued_at}." })
  }

  absences = List.filled_by(rng.below(size), _ => {
    from = rng.between(590, 700)
    Absence { member: rng.below(size), hours: Hours { from, to: from + rng.between(1, 200) } }
  })

  Scenario { club, notices, absences }
}

type MeetingCount = Int where 1 <= it <= 30

// They're in no order. Some are in the minute of a notice, and some are with the same member.
fn random_meetings(seed: Int, scenario: Scenario, count: MeetingCount) -> List<Meeting> {
  var rng = random.new(~seed)
  meetings = List.filled_by(count, _ => {
    notice = scenario.notices[rng.below(scenario.notices.size)]
    delay = if rng.chance(0.1) {
      0
    } else {
      rng.below(if rng.chance(0.5) { 20 } else { 150 })
    }

    Meeting { member: rng.below(scenario.club.members.size), at: notice.issued_at + delay }
  })

  meetings.filter(meeting => meeting.member != scenario.club.secretary)
}

// Moves a time on so far that the last notice may be at midnight, where it's cut off.
fn late_time(time: Minute) -> Minute { min(time + 730, 1440) }

fn late_hours(hours: Hours) -> Hours {
  Hours { from: late_time(hours.from), to: late_time(hours.to) }
}

fn late_at_night(take scenario: Scenario) -> Scenario {
  for edit member in scenario.club.members { member.hours = late_hours(member.hours) }
  for edit notice in scenario.notices { notice.issued_at = late_time(notice.issued_at) }
  for edit absence in scenario.absences { absence.hours = late_hours(absence.hours) }
  for edit meeting in scenario.meetings { meeting.at = late_time(meeting.at) }
  scenario
}

// What a test takes as its parameter, to be run on random days.
pub data RandomDay {
  seed: Int,
  size: ClubSize,
  no_answer: Chance,
  cut_off: Chance,
  go_silent: Chance?,
  is_late: Bool,
  meetings: MeetingCount? = none,
}

pub fn RandomDay.scenario(self) -> Scenario {
  var scenario = random_scenario(@seed, @size)
  if @meetings is some(count) { scenario.meetings = random_meetings(@seed, scenario, count) }
  if @is_late { late_at_night(scenario) } else { scenario }
}

pub fn RandomDay.odds(self) -> Odds {
  Odds { no_answer: @no_answer, cut_off: @cut_off, go_silent: @go_silent else 0, seed: @seed }
}

// The number of the notice that's the latest at this time.
pub fn notice_at(scenario: Scenario, time: Minute) -> Size {
  scenario.notices.count(notice => notice.issued_at <= time)
}

pub fn hours_text(hours: Hours) -> Text { "{format_time(hours.from)}-{format_time(hours.to)}" }

// The file that describes this scenario.
pub fn file_of(scenario: Scenario) -> Text {
  club = scenario.club
  var text = "secretary {club.name(club.secretary)}\n"
  for member in club.members {
    known = member.knows.map(id => club.name(id)).join(" ")
    text += "member {member.name} {hours_text(member.hours)} limit {member.limit} knows {known}\n"
  }

  for notice in scenario.notices {
    text += "notice {format_time(notice.issued_at)} {notice.text}\n"
  }

  for absence in scenario.absences {
    text += "away {club.name(absence.member)} {hours_text(absence.hours)}\n"
  }

  for meeting in scenario.meetings {
    text += "told {club.name(meeting.member)} {format_time(meeting.at)}\n"
  }

  text
}
