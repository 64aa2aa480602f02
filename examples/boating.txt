# A small English-French boating glossary.

anchor [nautical]
  1 [noun] a heavy hook that holds a boat in place: {ancre}
    1.1 [dated] the ~ is aweigh, it has left the bottom: l'ancre est {dérapée}
    1.2 sea ~, a drag that keeps the <bow^1 #1> to the waves: {ancre flottante}
  2 [verb] to lie to an ~: {mouiller}; compare <moor #1>
  + ~age: a place to lie in shelter: {mouillage}

bow^1 [nautical]
  1 the front of a boat: {proue}, {avant}; the opposite of <stern>
  2 [rowing] the rower nearest the <#1>: {brigadier}
  + ~line: a <knot #1> that makes a fixed loop: {nœud de chaise}

bow^2: a <knot #1> with two loops: {nœud}, {rosette}

knot
  1 [ropework] a fastening tied in a line: {nœud}
  2 [navigation] one nautical mile an hour: {nœud}

moor [nautical]
  1 to make a boat fast: {amarrer}
  + ~ing
    1 a place to keep a boat: {mouillage}
    2 [usually ~s] the lines that hold it there: {amarres}

navigat|e
  1 to ~ by the stars: {naviguer}
  2 [formal] to ~ a strait, to pass through it: {franchir}
  + ~ion: celestial ~: {~} astronomique
  + ~or: {navigateur}, {navigatrice}

stern [nautical]: the back of a boat: {poupe}, {arrière}
