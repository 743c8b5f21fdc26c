# The Riverside service club, on the evening before its pancake breakfast.
secretary Ann

member Ann 17:00-21:30 limit 8 knows Bob Cat Dev
member Bob 17:00-21:00 limit 6 knows Eve Fay Gus
member Cat 17:00-21:30 limit 6 knows Eve Hal Ivy
member Dev 17:30-21:30 limit 6 knows Ivy Jo Cat
member Eve 17:00-21:00 limit 5 knows Fay Gus
member Fay 17:00-20:00 limit 2 knows Bob
member Gus 17:00-21:00 limit 0
member Hal 19:00-21:00 limit 3 knows Ann
member Ivy 17:00-21:30 limit 4 knows Jo Kim Hal
member Jo  17:00-21:00 limit 3 knows Kim
member Kim 17:00-21:00 limit 3 knows Dev
member Lou 17:00-21:00 limit 3 knows Ann  # Lou is new, and nobody has his number yet.

notice 18:00 Tomorrow's breakfast has moved to the fire hall.

away Bob 18:02-24:00  # Bob takes a list, and then goes out.
away Kim 17:00-24:00
