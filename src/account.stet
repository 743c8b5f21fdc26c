// The secretary's account of who was reached, drawn up from her own notes.
import ./club { Club, Id }
import ./notes { Confirmation, Notes, NoticeNumber }

pub data Account { told: List<Confirmation>, to_reach: List<Id> }

pub fn draw_up(club: Club, notes: Notes, latest: NoticeNumber) -> Account {
  // Everyone but the secretary appears exactly once.
  claim every id in 0..club.members.size {
    result.told.count(mark => mark.member == id) + result.to_reach.count(other => other == id)
      == if id == club.secretary { 0 } else { 1 }
  }

  // Those who are told are just those whose confirmation of the latest notice she holds.
  claim every mark in result.told {
    mark.notice == latest and notes.confirmations.get(mark.member) == mark
  }

  claim every id in result.to_reach { not (notes.notice == latest and notes.is_told(id)) }

  var told = List<Confirmation>(), to_reach = List<Id>()
  for id in 0..club.members.size {
    invariant every seen: Int {
      told.count(mark => mark.member == seen) + to_reach.count(other => other == seen)
        == if 0 <= seen < id and seen != club.secretary { 1 } else { 0 }
    }

    if id == club.secretary { continue }
    if notes.confirmations.get(id) is some(mark) and mark.notice == latest {
      told.push(mark)
    } else {
      to_reach.push(id)
    }
  }

  Account { told, to_reach }
}
