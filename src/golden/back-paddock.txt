Back Paddock: PLAN FAILS
Wind from NW 25 km/h, margin 10 min.

Burnt: 9 ha, 0 houses.
The fire is contained.
With no plan it burns 17 ha, 2 houses.

A (Grader) is cleared from minute 8 to 20, with 7 min to spare. Its retreat has 7 min to spare at 6,4, which lacks the margin.

B (Rakehoes) is never finished: it needs until minute 36, and the fire is at 5,3 by minute 16.

C (Grader) is cleared from minute 26 to 28, and the fire never reaches it. The fire never reaches its retreat.
