title: The Toll
variable coins: 0, 1, 2 (starts at 1)
variable wet: no, yes

// The story starts in its first scene. This line is a comment.
== bridge
The guard holds out his hand. {if wet}You drip on his boots.{end}

* Pay him -> town
    only if coins is at least 1
    lower coins
* Dive for coins -> bridge
    raise coins if not wet
    set wet to yes

== town
You arrive with {if coins is 0}nothing{else}{coins} coin{end}.
