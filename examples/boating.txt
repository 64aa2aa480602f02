# A small English-French boating glossary.

anchor [nautical]
  1 [noun] a heavy hook that holds a boat in place: {ancre}
    1.1 [dated] the ~ is aweigh, it has left the bottom: l'ancre est {dérapée}
    1.2 sea ~, a drag that keeps the <bow^1 #1> to the waves: {ancre flottante}
    * weigh ~ [verb, -noun]: to haul up the <#1>: {lever l'ancre}
    * ~ light: a white lamp shown at night: {feu de mouillage}
  2 [verb] to lie to an ~: {mouiller}; compare <moor #1>
  + ~age: a place to lie in shelter: {mouillage}

bow^1 [nautical]
  1 the front of a boat: {proue}, {avant}; the opposite of <stern>
  2 [rowing] the rower nearest the <#1>: {brigadier}
  + ~line: a <knot #1> that makes a fixed loop: {nœud de chaise}

bow^2: a <knot #1> with two loops: {nœud}, {rosette}

heav|e [nautical, verb]: to haul: {haler}
  * ~ to
    1 to stop by ~ing the <bow^1 #1> into the wind: {mettre en panne}
    2 [storm] to ride out a gale, as in <~ to #1>: {capeyer}

knot
  1 [ropework] a fastening tied in a line: {nœud}
  2 [navigation] one nautical mile an hour: {nœud}

light [nautical]: a lamp: {feu}

moor [nautical]
  1 to make a boat fast: {amarrer}
  + ~ing
    1 a place to keep a boat: {mouillage}
      * ~ buoy: the float that marks a ~: {coffre}
    2 [usually ~s] the lines that hold it there: {amarres}

navigat|e
  1 to ~ by the stars: {naviguer}
  2 [formal] to ~ a strait, to pass through it: {franchir}
  + ~ion: celestial ~: {~} astronomique
  + ~or: {navigateur}, {navigatrice}

sheet [nautical]
  1 [noun] a rope that trims a sail: {écoute}
    * main~: the <#1> of the mainsail: {grande écoute}
    * ~ home [verb, -noun]: to haul a ~ tight: {border}
  2 [dated] a sail
  * three ~s to the wind [informal, -nautical]: {ivre}

stern [nautical]: the back of a boat: {poupe}, {arrière}
  * ~ light: a white lamp that shows aft: {feu de poupe}
