                                                             1–2

                             — 1 —

Market.

  * Buy a yam ........................................ turn to 3
  * Walk on .......................................... turn to 7


                             — 2 —

You eat.

                            THE END
3–4

                             — 3 —

Road.

  * Take the bus ..................................... turn to 9
  * Take the canoe ................................... turn to 8


                             — 4 —

Bus.

Turn to 6.
                                                               5

                             — 5 —

Canoe.

  * Paddle ........................................... turn to 6
  * Stand up ........................................ turn to 10
6–7

                             — 6 —

You go hungry.

                            THE END


                             — 7 —

Road.

  * Take the bus ..................................... turn to 4
  * Take the canoe ................................... turn to 5
                                                             8–9

                             — 8 —

Canoe.

  * Paddle ........................................... turn to 2
  * Stand up ........................................ turn to 10


                             — 9 —

Bus.

Turn to 2.
10

                             — 10 —

Lagoon.

                            THE END
