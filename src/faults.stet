// What goes wrong in the simulated network: the absences in the scenario, and bad luck.
import random
import ./club { Id }
import ./exchange { Connection }
import ./hours { Hours, Minute, end_of_day }
import ./scenario { Absence, Scenario }

pub type Percent = Int where 0 <= it <= 100

pub data Odds {
  no_answer: Percent = 0,
  cut_off: Percent = 0,
  go_silent: Percent = 0,
  seed: Int = 1,
}

// Someone who goes silent does it within this many minutes, so they may make a few calls first.
const silent_within = 10

pub type Faults {
  odds: Odds,
  rng: random.Rng,
  away: List<List<Hours>>,
  pub readonly silences: List<Absence> = [],
}

pub fn Faults.new(scenario: Scenario, odds: Odds) -> Faults {
  var away = List.filled(scenario.club.members.size, List<Hours>())
  for absence in scenario.absences { away[absence.member].push(absence.hours) }
  Faults { odds, rng: random.new(odds.seed), away }
}

fn Faults.happens(edit self, chance: Percent) -> Bool { @rng.below(100) < chance }

// Someone who is away until 24:00 doesn't come back for the day's last turn.
pub fn Faults.is_away(self, id: Id, now: Minute) -> Bool {
  @away[id].any(hours => hours.covers(now, min(now + 1, end_of_day)))
}

pub fn Faults.connection_to(edit self, id: Id, now: Minute) -> Connection {
  if @is_away(id, now) or @happens(@odds.no_answer) { return :no_answer }
  if @happens(@odds.cut_off) { :cut_off } else { :clear }
}

pub fn Faults.after_taking_list(edit self, id: Id, now: Minute) {
  if not @happens(@odds.go_silent) { return }
  hours = Hours { from: now + @rng.below(silent_within), to: end_of_day }
  @away[id].push(hours)
  @silences.push(Absence { member: id, hours })
}
