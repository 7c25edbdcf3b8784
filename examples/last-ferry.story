title: The Last Ferry to Ikorodu

variable trust: low, fair, high (starts at fair)
variable coins: 0, 1, 2 (starts at 2)
variable opened: no, yes
variable ẹ̀wà: no, yes

== stall
Your aunt presses an envelope into your hand, and two coins after it.
"For your uncle in Ikorodu. Tonight, Adaeze, and sealed. Bọ́lá will
walk you to the jetty."

Bọ́lá is already out in the road, pretending not to listen.

* Tell Bọ́lá what you are carrying -> road
    raise trust
* Tuck the envelope away and say nothing -> road
* Open it behind the rice sacks -> sacks
    set opened to yes

== sacks
It is the deed to your mother's land, with a space left for a buyer's
name. When you look up, Bọ́lá is watching you.

* "It's my mother's. Help me." -> road
    raise trust
* "You saw nothing." -> road
    lower trust

== road
The go-slow stretches all the way to the Marina. A woman is selling
ẹ̀wà àgọ̀yìn from a pot on her head, and an okada rider slaps his seat
at you.
{if trust is high}Bọ́lá takes your arm to cross.{end}
You have {if coins is 1}one coin{else}{coins} coins{end}.

* Buy beans for Bọ́lá -> beans
    only if not ẹ̀wà
    set ẹ̀wà to yes
    lower coins
    raise trust if trust is not high
* Pay the rider -> jetty
    lower coins
* Walk -> late

== beans
She eats without a word, and then holds out the last piece of bread.

-> road

== jetty
The ferry's engine is already coughing. "One coin," says the boy at the
rope. {if coins is 0}Your pocket is empty.{end}

* Pay him -> uncle
    only if coins is at least 1
* Look at Bọ́lá -> canoe
    only if trust is high
* Let the ferry go -> home

== late
You reach the jetty in time to see the ferry's lamp shrink on the water.

-> canoe
    only if trust is high
-> home
    only if trust is not high

== canoe
Bọ́lá whistles through two fingers, and her brother's canoe slides out
from under the boards. "For her, no charge," she says.

-> uncle

== uncle
Your uncle holds the envelope up to the lantern.
{if opened}
He sees the torn flap. "So you know."

"I know," you say, "and I have come to tell you that it is not for sale."
{else}
He thanks you, and gives you a mat for the night. It will be a year
before you learn what you carried.
{end}

== home
You walk back through the generators' roar.
{if opened}The deed stays under your mattress, where nobody can sign it.
{else}Your aunt is waiting up, and you have no excuse ready.{end}
