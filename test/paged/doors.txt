                                                               1

                             — 1 —

A gate.

Turn to 2.
2

                             — 2 —

Six doors.

  * Door A ........................................... turn to 3
  * Door B ........................................... turn to 3
  * Door C ........................................... turn to 3
  * Door D ........................................... turn to 3
  * Door E ........................................... turn to 3
  * Door F ........................................... turn to 3
3

                             — 3 —

A yard.

                            THE END
