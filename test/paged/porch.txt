                                                               1

                             — 1 —

The rain has not stopped since morning, and the gutters of
Surulere are running like rivers. Your aunt has gone to the
market with the only umbrella.

The radio says that the bridge is closed. The neighbours say
that the radio always says so. You count your coins twice, and
1

they come to the same both times.

Somebody has to take the letter, and there is nobody else in the
house.

  * Run for the bus .................................. turn to 2
  * Stay in .......................................... turn to 3
2

                             — 2 —

The conductor pulls you aboard.

                            THE END
                                                               3

                             — 3 —

You sleep until the rain stops.

                            THE END
