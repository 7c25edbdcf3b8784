                   The Last Ferry to Ikorodu
                                                             1–4

                             — 1 —

Your aunt presses an envelope into your hand, and two coins
after it. "For your uncle in Ikorodu. Tonight, Adaeze, and
sealed. Bọ́lá will walk you to the jetty."

Bọ́lá is already out in the road, pretending not to listen.

  * Tell Bọ́lá what you are carrying ................. turn to 13
  * Tuck the envelope away and say nothing .......... turn to 19
  * Open it behind the rice sacks .................... turn to 5


                             — 2 —

The ferry's engine is already coughing. "One coin," says the boy
at the rope.

  * Pay him .......................................... turn to 9
  * Look at Bọ́lá .................................... turn to 17
  * Let the ferry go ................................ turn to 10


                             — 3 —

You walk back through the generators' roar. Your aunt is waiting
up, and you have no excuse ready.

                            THE END


                             — 4 —

The go-slow stretches all the way to the Marina. A woman is
selling ẹ̀wà àgọ̀yìn from a pot on her head, and an okada rider
slaps his seat at you. Bọ́lá takes your arm to cross. You have
4–8

one coin.

  * Pay the rider ................................... turn to 25
  * Walk ............................................ turn to 24


                             — 5 —

It is the deed to your mother's land, with a space left for a
buyer's name. When you look up, Bọ́lá is watching you.

  * "It's my mother's. Help me." .................... turn to 18
  * "You saw nothing." .............................. turn to 29


                             — 6 —

The ferry's engine is already coughing. "One coin," says the boy
at the rope.

  * Pay him ......................................... turn to 14
  * Look at Bọ́lá .................................... turn to 20
  * Let the ferry go ................................. turn to 3


                             — 7 —

The ferry's engine is already coughing. "One coin," says the boy
at the rope.

  * Pay him ......................................... turn to 14
  * Let the ferry go ................................. turn to 3


                             — 8 —

You reach the jetty in time to see the ferry's lamp shrink on
                                                            8–12

the water.

Turn to 3.


                             — 9 —

Your uncle holds the envelope up to the lantern. He sees the
torn flap. "So you know."

"I know," you say, "and I have come to tell you that it is not
for sale."

                            THE END


                             — 10 —

You walk back through the generators' roar. The deed stays under
your mattress, where nobody can sign it.

                            THE END


                             — 11 —

You reach the jetty in time to see the ferry's lamp shrink on
the water.

Turn to 20.


                             — 12 —

The ferry's engine is already coughing. "One coin," says the boy
12–15

at the rope. Your pocket is empty.

  * Look at Bọ́lá .................................... turn to 20
  * Let the ferry go ................................. turn to 3


                             — 13 —

The go-slow stretches all the way to the Marina. A woman is
selling ẹ̀wà àgọ̀yìn from a pot on her head, and an okada rider
slaps his seat at you. Bọ́lá takes your arm to cross. You have 2
coins.

  * Buy beans for Bọ́lá .............................. turn to 28
  * Pay the rider .................................... turn to 6
  * Walk ............................................ turn to 11


                             — 14 —

Your uncle holds the envelope up to the lantern. He thanks you,
and gives you a mat for the night. It will be a year before you
learn what you carried.

                            THE END


                             — 15 —

The ferry's engine is already coughing. "One coin," says the boy
at the rope.

  * Pay him .......................................... turn to 9
  * Let the ferry go ................................ turn to 10
                                                           16–19

                             — 16 —

The go-slow stretches all the way to the Marina. A woman is
selling ẹ̀wà àgọ̀yìn from a pot on her head, and an okada rider
slaps his seat at you. You have one coin.

  * Pay the rider ................................... turn to 21
  * Walk ............................................ turn to 27


                             — 17 —

Bọ́lá whistles through two fingers, and her brother's canoe
slides out from under the boards. "For her, no charge," she
says.

Turn to 9.


                             — 18 —

The go-slow stretches all the way to the Marina. A woman is
selling ẹ̀wà àgọ̀yìn from a pot on her head, and an okada rider
slaps his seat at you. Bọ́lá takes your arm to cross. You have 2
coins.

  * Buy beans for Bọ́lá .............................. turn to 26
  * Pay the rider .................................... turn to 2
  * Walk ............................................ turn to 24


                             — 19 —

The go-slow stretches all the way to the Marina. A woman is
selling ẹ̀wà àgọ̀yìn from a pot on her head, and an okada rider
19–23

slaps his seat at you. You have 2 coins.

  * Buy beans for Bọ́lá .............................. turn to 28
  * Pay the rider .................................... turn to 7
  * Walk ............................................. turn to 8


                             — 20 —

Bọ́lá whistles through two fingers, and her brother's canoe
slides out from under the boards. "For her, no charge," she
says.

Turn to 14.


                             — 21 —

The ferry's engine is already coughing. "One coin," says the boy
at the rope. Your pocket is empty.

  * Let the ferry go ................................ turn to 10


                             — 22 —

The go-slow stretches all the way to the Marina. A woman is
selling ẹ̀wà àgọ̀yìn from a pot on her head, and an okada rider
slaps his seat at you. Bọ́lá takes your arm to cross. You have
one coin.

  * Pay the rider ................................... turn to 12
  * Walk ............................................ turn to 11


                             — 23 —

She eats without a word, and then holds out the last piece of
                                                           23–27

bread.

Turn to 16.


                             — 24 —

You reach the jetty in time to see the ferry's lamp shrink on
the water.

Turn to 17.


                             — 25 —

The ferry's engine is already coughing. "One coin," says the boy
at the rope. Your pocket is empty.

  * Look at Bọ́lá .................................... turn to 17
  * Let the ferry go ................................ turn to 10


                             — 26 —

She eats without a word, and then holds out the last piece of
bread.

Turn to 4.


                             — 27 —

You reach the jetty in time to see the ferry's lamp shrink on
the water.

Turn to 10.
28–29

                             — 28 —

She eats without a word, and then holds out the last piece of
bread.

Turn to 22.


                             — 29 —

The go-slow stretches all the way to the Marina. A woman is
selling ẹ̀wà àgọ̀yìn from a pot on her head, and an okada rider
slaps his seat at you. You have 2 coins.

  * Buy beans for Bọ́lá .............................. turn to 23
  * Pay the rider ................................... turn to 15
  * Walk ............................................ turn to 27
