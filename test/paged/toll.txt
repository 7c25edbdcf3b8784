                            The Toll
                                                             1–2

                             — 1 —

The guard holds out his hand.

  * Pay him .......................................... turn to 3
  * Wait ............................................. turn to 1


                             — 2 —

You are home.

                            THE END
3

                             — 3 —

The gate swings open.

Turn to 2.
