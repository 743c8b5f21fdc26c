// Clubs for the tests.
import ./club { Club, Member }
import ./hours { Hours }

// Member i knows those in `knows[i]`. All have the same limit, and take calls from 10:00 to 20:00.
// The secretary is member 0.
pub fn club_of(knows: [List<Size>], limit: Size = 9) -> Club {
  hours = Hours { from: 600, to: 1200 }
  members =
    List.filled_by(knows.size, id => Member { name: "m{id}", hours, limit, knows: knows[id] })
  Club { members, secretary: 0 }
}
