// The secretary's account of who was reached, drawn up from her own notes.
import ./club { Id }
import ./exchange { Exchange, was_carried, was_given }
import ./notes { Confirmation }

pub data Account { told: List<Confirmation>, to_reach: List<Id> }

pub fn draw_up(exchange: Exchange) -> Account {
  spec roster = exchange.club
  spec hers = exchange.phones[roster.secretary].notes

  // Nobody is marked as told unless they confirmed the latest notice, in person or in a call on the
  // schedule.
  claim every mark in result.told {
    mark.notice == exchange.latest and was_given(mark, exchange.calls, exchange.in_person)
  }

  // Everyone but the secretary appears exactly once.
  claim every id in 0..roster.members.size {
    result.told.count(mark => mark.member == id) + result.to_reach.count(other => other == id)
      == if id == roster.secretary { 0 } else { 1 }
  }

  // Those who are told are just those whom she told in person, or whose confirmation the schedule
  // carries back to her.
  claim every mark in result.told {
    was_carried(mark.member, exchange.latest, roster.secretary, exchange.calls, exchange.in_person)
  }

  claim every id in result.to_reach {
    not was_carried(id, exchange.latest, roster.secretary, exchange.calls, exchange.in_person)
  }

  // They're also just those whose confirmation she holds.
  claim every mark in result.told { hers.holds(mark) }
  claim every id in result.to_reach { not hers.is_told(id) }

  club = exchange.club
  notes = exchange.phones[club.secretary].notes
  var told = List<Confirmation>(), to_reach = List<Id>()
  for id in 0..club.members.size {
    invariant every seen: Int {
      told.count(mark => mark.member == seen) + to_reach.count(other => other == seen)
        == if 0 <= seen < id and seen != club.secretary { 1 } else { 0 }
    }

    if id == club.secretary { continue }
    if notes.confirmations.get(id) is some(mark) { told.push(mark) } else { to_reach.push(id) }
  }

  Account { told, to_reach }
}
