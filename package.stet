stet 56 sha384:658c0ceddce032c2ec93ad0d6c2df790ca35b82e3f3ce2910de0543e517042ed50e513aa28f6096ac7d51be6bb79e9c1

// The sites that the page may load from or send to. It checks each address against this as it runs (stet doc NEEDS, Pages).
limits site
  may connect to self

  // Nothing else may work out the deal, or peek on the player's behalf.
  only site/src/rules/luggage may use site/src/rules/deal.Deal.bags
  only site/src/game, site/src/rules/demo may use site/src/rules/station.Station.peek
  only site/src/game may use site/src/rules/demo.take_turn
  only site/src/controls may use site/src/game.peek

  // A copy of the station that was run to its end would give up every bag.
  only site/src/game, site/src/rules/demo may use site/src/rules/station.Station.advance
  only site/src/montage/endings may use site/src/rules/station.Station.unpacked

ui site/
