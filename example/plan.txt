# When the comic updates. Each `post` line holds until the next one begins.
post mon thu from 2026-12-07
post mon wed fri from 2027-03-01
break 2026-12-24

# How fast I draw, and where I've got to.
draw 3 pages every 10 days
work mon tue wed thu fri
away 2027-01-25 to 2027-01-29
finished 13 1/2 pages by 2027-01-07

chapter 11 pages: The Lighthouse
  spread 5-6
break 1 update
chapter 10 pages: Salt and Static
  spread 9-10
chapter 6 pages: Low Tide

special 2026-12-31 finished: Guest strip
special 2027-02-14: Valentine's card
