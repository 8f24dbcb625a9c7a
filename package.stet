stet 56 sha384:658c0ceddce032c2ec93ad0d6c2df790ca35b82e3f3ce2910de0543e517042ed50e513aa28f6096ac7d51be6bb79e9c1

// The sites that the page may load from or send to. It checks each address against this as it runs (stet doc NEEDS, Pages).
limits site
  may connect to self

  // The page mustn't give him away. So no view may make a voyage of its own, or any part of one,
  // each of which takes a seeded generator.
  only site/src/rules/, site/src/state/game may use site/src/rules/voyage.Voyage.new
  only site/src/rules/ may use random

  // Outside the rules, only the code that runs after the search may call his methods.
  only site/src/rules/, site/src/scene/culprit, site/src/state/replay may use site/src/rules/stowaway.stet

  // A made-up link would show whether he could have been caught in some room, and cost no key.
  only site/src/state/links may use site/src/state/game.judge_link

  // A view makes a move only through player.stet, and changes voyage only through address.stet.
  only site/src/state/player, site/src/state/links may use site/src/state/game.make
  only site/src/state/address may use site/src/state/game.change_voyage

ui site/
