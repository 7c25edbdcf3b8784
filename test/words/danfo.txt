                             — 1 —

Danfo don full.

  * Beg the conductor make e shift
    small ................................ abeg waka go number 2
  * Wait make another danfo come
    reach ................................ abeg waka go number 1


                             — 2 —

Go-slow no gree move.

Abeg waka go number 3.


                             — 3 —

You don reach house.

                          E don finish


